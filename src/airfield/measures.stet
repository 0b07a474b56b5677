// Measures the wind at a sensor or a runway. Each measure is as of a `time`, which is in the past
// when a review asks how things stood as last known.
part of airfield

// A wind of this much at one sensor rules out a dead calm at another.
const windy: Knots = 5

// `age` is how long ago the newest sample was taken, and `oldest` is the same for the oldest.
pub data Evidence {
  summary: Summary,
  recent_headwind: Velocity,  // the mean of the samples that are no older than `stale`
  samples: Int,
  age: Duration,
  oldest: Duration,
}

// A closed runway still reports its wind.
pub type WindOutlook = Outlook where it is not :closed

fn Airfield.health(self, name: Str, time: MonotonicTime) -> Health {
  @sensors.get(name)?.health(time, @config.seconds) else :missing
}

fn Airfield.samples_in_window(self, name: Str, time: MonotonicTime) -> List<Sample> {
  claim result == in_window(self, name, time)
  claim if @sensors.get(name) is some(sensor) {
    every sample in sensor.samples {
      if time - sample.taken <= @config.seconds.window { result.has(sample) }
    }
  }

  @sensors.get(name)?.samples_in_window(time, @config.seconds) else []
}

// The mean alone won't do, since it stays up for most of a window after the wind has dropped.
fn Airfield.is_windy(self, name: Str, time: MonotonicTime) -> Bool {
  claim result == has_wind(self, name, time)

  sensor = @sensors.get(name) else return false
  @health(name, time) is :ok
    and sensor.latest.wind.speed >= windy
    and wind.mean_speed(@samples_in_window(name, time).map(sample => sample.wind)) >= windy
}

fn Airfield.has_working_sensor(self, runway: Runway, time: MonotonicTime) -> Bool {
  runway.sensors.any(name => @health(name, time) is :ok)
}

// One working sensor is enough. What the others measured in the window still counts, so that a
// gust isn't forgotten when the sensor that saw it falls silent.
fn Airfield.evidence(self, runway: Runway, time: MonotonicTime) -> Evidence? {
  claim (result is not none) == is_observed(self, runway, time)
  claim if result is some(evidence) {
    evidence.describes(samples_for(self, runway, time), runway.heading, time)
  }

  claim is_true(@outlook(runway, result), self, runway, time)
  claim if result is some(evidence) {
    stays_within(
      self, runway, evidence.summary.peak_crosswind, evidence.summary.peak_tailwind, time,
    )
  }

  if not @has_working_sensor(runway, time) { return none }
  evidence = Evidence.of(@pooled_samples(runway, time), runway.heading, @config.seconds.stale, time)
  proof peaks_show_what_is_safe(self, runway, evidence.summary, time)
  proof peaks_show_what_is_unsafe(self, runway, evidence.summary, time)
  evidence
}

fn Airfield.pooled_samples(self, runway: Runway, time: MonotonicTime) -> List<Sample> {
  claim result == samples_for(self, runway, time)
  claim if runway.sensors.any(name => @health(name, time) is :ok) {
    any sample in result { time - sample.taken <= @config.seconds.stale }
  }

  claim every name in runway.sensors {
    if @sensors.get(name) is some(sensor) {
      every sample in sensor.samples {
        if time - sample.taken <= @config.seconds.window { result.has(sample) }
      }
    }
  }

  runway.sensors.flat_map(name => @samples_in_window(name, time))
}

fn Evidence.of(
  samples: [Sample],
  heading: Degrees,
  stale: Duration,
  time: MonotonicTime,
) -> Evidence {
  proved require samples.any(sample => time - sample.taken <= stale)
  claim result.describes(samples, heading, time)
  claim result.recent_headwind.units
    == wind.headwind_tenths(winds_within(samples, stale, time), heading)
  claim every sample in samples {
    wind.is_within(
      sample.wind, heading, result.summary.peak_crosswind, result.summary.peak_tailwind,
    )
  }

  ages = samples.map(sample => sample.age(time))
  Evidence {
    summary: wind.summarize(samples.map(sample => sample.wind), heading),
    recent_headwind: wind.mean_headwind(recent_winds(samples, stale, time), heading),
    samples: samples.size,
    age: ages.min() else panic("there's a sample"),
    oldest: ages.max() else panic("there's a sample"),
  }
}

fn recent_winds(samples: [Sample], stale: Duration, time: MonotonicTime) -> List<Wind> {
  samples.filter(sample => time - sample.taken <= stale).map(sample => sample.wind)
}

// The limits apply to gusts, and not just to the mean.
fn Airfield.outlook(self, runway: Runway, evidence: Evidence?) -> WindOutlook {
  Evidence { summary, recent_headwind, .. } = evidence else return :unknown
  (crosswind, tailwind) = @limits_for(runway)
  if summary.peak_crosswind > crosswind or summary.peak_tailwind > tailwind {
    return :beyond_limits(recent_headwind)
  }

  :usable(summary.headwind, recent_headwind)
}

// The most crosswind and tailwind that the runway's surface allows.
fn Airfield.limits_for(self, runway: Runway) -> (Knots, Knots) {
  claim result == (crosswind_limit(self, runway), tailwind_limit(self, runway))

  knots = @config.knots
  if not @orders.wet.has(runway.name) { return (knots.max_crosswind, knots.max_tailwind) }
  (some(crosswind), some(tailwind)) =
    (knots.wet_crosswind, knots.wet_tailwind) else panic("the orders fit the config")
  (crosswind, tailwind)
}
