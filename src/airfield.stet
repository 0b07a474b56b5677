// All that the server knows, and the reports that it makes from that.
must not panic

part airfield/reports, airfield/samples, airfield/terms, airfield/tower

import ./advisor { Advice, Advisor, Outlook, Preference, Reluctance, View }
import ./compass { Degrees }
import ./config { Config, Name, Runway }
import ./orders { Number, Order, Orders, Verdict }
import ./sensor { Health, Sample, Sensor }
import ./wind { Knots, Summary, Velocity, Wind }

// A wind of this much at one sensor rules out a dead calm at another.
const windy: Knots = 5

pub type Airfield {
  pub readonly config: Config,
  pub readonly orders: Orders,
  sensors: Map<Text, Sensor> = Map(),  // those that have sent a sample
  advisor: Advisor,
  reviewed: MonotonicTime = MonotonicTime.distant_past(),
  windy_sensors: List<Text> = [],  // as of that review, since finding them reads every sample
}
  claim @advisor.better_since.size == @config.runways.size
  claim @advisor.reluctance.margin == @config.knots.change_margin
  claim @advisor.reluctance.hold == @config.seconds.hold
  claim @orders.fit(@config)

  // A closed runway is never the chosen one.
  claim if @advisor.chosen is some(chosen) { not @orders.closed.has(@config.runways[chosen].name) }

// `orders` are those from before a restart.
pub fn Airfield.new(config: Config, orders: Orders) -> Airfield {
  proved require orders.fit(config)
  claim result.config == config and result.sensors.is_empty() and identical(result.orders, orders)
  claim chosen_name(result) == orders.in_use
  claim every since in result.advisor.better_since { since is none }

  reluctance = Reluctance { margin: config.knots.change_margin, hold: config.seconds.hold }
  var advisor = Advisor(config.runways.size, reluctance)
  if orders.in_use is some(name) { advisor.choose(config.find_runway(name)) }
  Airfield { config, orders, advisor }
}

// `age` is how long ago the newest sample was taken, and `oldest` is the same for the oldest.
pub data Evidence {
  summary: Summary,
  recent_headwind: Velocity,  // the mean of the samples that are no older than `stale`
  samples: Int,
  age: Duration,
  oldest: Duration,
}

// A closed runway still reports its wind.
pub type WindOutlook = Outlook where it is not :closed

// Nobody watched the wind during a sleep, so no runway is known to have stayed better. The caller's
// later times include the sleep.
pub fn Airfield.wake(edit self, sleep: Duration) {
  claim @config == old @config and identical(@orders, old @orders)
  claim @advisor.chosen == old @advisor.chosen
  claim every since in @advisor.better_since { since is none }

  // The sensors hold what they held, but none of them is working after a long sleep.
  claim every name: Text {
    @sensors.get(name)?.samples == (old @sensors).get(name)?.samples
  }

  claim if sleep > @config.seconds.stale {
    every _, sensor in @sensors { sensor.is_cut_off }
  } else {
    identical(@sensors, old @sensors)
  }

  @advisor.restart_holds()
  if sleep > @config.seconds.stale {
    for _, edit sensor in @sensors { sensor.cut_off() }
  }
}

fn Airfield.review(edit self, now: MonotonicTime) -> Advice<Int> {
  claim identical(@sensors, old @sensors) and @config == old @config
  claim identical(@orders, old @orders)
  claim if result is :use(chosen) {
    is_observed(self, @config.runways[chosen], now) and is_safe(self, @config.runways[chosen], now)
  }

  claim has_reviewed(old self, self, now)
  claim if result is :use(chosen) {
    @advisor.chosen == chosen
  } else {
    not is_usable(old self, @advisor.chosen, now, :present)
  }

  claim (result is :no_runway) == every runway in @config.runways {
    if is_open(old self, runway) {
      is_observed(old self, runway, now) and not is_safe(old self, runway, now)
    }
  }

  claim (result is :wait) == is_waiting(old self, @advisor.chosen, now)
  claim if is_all_observed(old self, now) { result is not :unavailable }

  // While the chosen runway's wind is known, the tower is never sent to one with less recent
  // headwind, unless that one has been better for the hold.
  claim if runway_at(old self, old @advisor.chosen) is some(left)
      and @advisor.chosen is some(taken) {
    if is_observed(old self, left, now) and not has_lasted(old self, taken, now) {
      recent_tenths(old self, @config.runways[taken], now) >= recent_tenths(old self, left, now)
    }
  }

  // Nor is it taken off a usable runway before the hold, or off the calm-wind one in light wind.
  claim if is_usable(old self, old @advisor.chosen, now, :present)
      and @advisor.chosen != old @advisor.chosen {
    not is_preferred(old self, old @advisor.chosen, now, :present)
      and @advisor.chosen is some(taken)
      and (old @advisor.better_since)[taken] is some(since)
      and now - since >= @config.seconds.hold
  }

  // The recent wind still gives a reason for such a change: it favors the new runway, or is light.
  claim if is_usable(old self, old @advisor.chosen, now, :present)
      and @advisor.chosen != old @advisor.chosen {
    runway_at(old self, old @advisor.chosen) is some(left)
      and runway_at(old self, @advisor.chosen) is some(taken)
      and (recent_tenths(old self, taken, now) - recent_tenths(old self, left, now)
          >= @config.knots.change_margin.units
        or (@config.calm_runway == taken.name and is_recently_light(old self, taken, now)))
  }

  view = @view(@outlooks(now), now, :present)
  last_known = @last_known(view, now)
  spec outlooks = view.outlooks
  proof advisor_ranks_alike(self, view, now, :present)
  proof advisor_ranks_alike(self, last_known, now, :last_known)
  prove is_all_observed(self, now) == not outlooks.has(:unknown)
  @reviewed = now
  @windy_sensors = @sensors.keys().filter(name => @is_windy(name, now))
  prove every name: Text { @windy_sensors.has(name) == has_wind(old self, name, now) }
  advice = @advisor.review(view, last_known, now)
  prove if @advisor.chosen is none { not has_any_lasted(old self, now) }
  prove if @advisor.chosen == old @advisor.chosen {
    every position in 0..outlooks.size { not is_due(old self, position, now) }
  } by {
    cases outlooks.get(@advisor.chosen else -1) else :unknown
  }

  prove is_fair_review(old self, @advisor, now)
  advice
}

// A review goes by the present, but it also asks how things stood when each sensor that's awaited
// was last `ok`.
type Basis = present | last_known

fn Airfield.last_known(self, present: View, now: MonotonicTime) -> View {
  proved require shows(present, self, now, :present)
  claim shows(result, self, now, :last_known) and result.fills_in(present)

  if @sensors.all((_, sensor) => sensor.awaited_since(now, @config.seconds) is none) {
    prove every name: Text { sensor_as_of(self, name, now, :last_known) == now }
    prove every runway in @config.runways { as_of(self, runway, now, :last_known) == now }
    return present
  }

  outlooks = List.filled_by(@config.runways.size, position => {
    @last_known_outlook(@config.runways[position], present.outlooks[position], now)
  })

  @view(outlooks, now, :last_known)
}

fn Airfield.last_known_outlook(
  self,
  runway: Runway,
  present: Outlook,
  now: MonotonicTime,
) -> Outlook {
  claim present is :unknown or result == present
  claim if is_true(present, self, runway, now) {
    is_true(result, self, runway, as_of(self, runway, now, :last_known))
  }

  if present is not :unknown { return present }
  @outlook(runway, @evidence(runway, @runway_time(runway, now, :last_known)))
}

fn Airfield.view(self, take outlooks: List<Outlook>, now: MonotonicTime, basis: Basis) -> View {
  proved require are_true(outlooks, self, now, basis)
  claim shows(result, self, now, basis) and result.outlooks == old outlooks

  calm = @preferred(now, basis) else return View { outlooks, preference: none }
  runway = @config.runways[calm]
  is_recent_light = @has_light_recent_wind(runway, @runway_time(runway, now, basis))
  View { outlooks, preference: Preference { runway: calm, is_recent_light } }
}

// The time as of which a sensor is judged.
fn Airfield.sensor_time(self, name: Str, now: MonotonicTime, basis: Basis) -> MonotonicTime {
  claim result == sensor_as_of(self, name, now, basis)

  if basis is :present { return now }
  @sensors.get(name)?.awaited_since(now, @config.seconds) else now
}

// The time as of which a runway is judged.
fn Airfield.runway_time(self, runway: Runway, now: MonotonicTime, basis: Basis) -> MonotonicTime {
  claim result == as_of(self, runway, now, basis)

  if basis is :present { return now }
  working = runway.sensors.filter(name => @health(name, @sensor_time(name, now, basis)) is :ok)
  working.map(name => @sensor_time(name, now, basis)).max() else now
}

// The calm-wind runway, if the wind is light.
fn Airfield.preferred(self, now: MonotonicTime, basis: Basis) -> Int? {
  claim if result is some(position) { is_preferred(self, position, now, basis) }
  claim every position in 0..@config.runways.size {
    if is_preferred(self, position, now, basis) { result == position }
  }

  position = try @config.find_runway(try @config.calm_runway)
  runway = @config.runways[position]
  evidence = try @evidence(runway, @runway_time(runway, now, basis))
  is_light = evidence.summary.speed < @config.knots.light_wind
  if is_light and not @has_doubtful_cups(runway, now, basis) { position } else { none }
}

fn Airfield.has_light_recent_wind(self, runway: Runway, now: MonotonicTime) -> Bool {
  proved require is_observed(self, runway, now)
  claim result == is_recently_light(self, runway, now)

  recent = recent_winds(@pooled_samples(runway, now), @config.seconds.stale, now)
  wind.mean_speed(recent) < @config.knots.light_wind
}

// Cups that are seized at 0 take a while to be found stuck, and until then they look like a calm.
fn Airfield.has_doubtful_cups(self, runway: Runway, now: MonotonicTime, basis: Basis) -> Bool {
  claim result == may_be_seized(self, runway, now, basis)

  reads_zero = runway.sensors.any(name => {
    @health(name, @sensor_time(name, now, basis)) is :ok
      and @sensors.get(name)?.latest.wind.speed == 0
  })

  reads_zero and @sensors.any((name, _) => @is_windy(name, @sensor_time(name, now, basis)))
}

fn Airfield.outlooks(self, now: MonotonicTime) -> List<Outlook> {
  claim result.size == @config.runways.size
  claim are_true(result, self, now, :present)

  @config.runways.map(runway => {
    if @orders.closed.has(runway.name) { return Outlook.closed }
    @outlook(runway, @evidence(runway, now))
  })
}

// The mean alone won't do, since it stays up for most of a window after the wind has dropped.
fn Airfield.is_windy(self, name: Str, now: MonotonicTime) -> Bool {
  claim result == has_wind(self, name, now)

  sensor = @sensors.get(name) else return false
  @health(name, now) is :ok
    and sensor.latest.wind.speed >= windy
    and wind.mean_speed(@samples_in_window(name, now).map(sample => sample.wind)) >= windy
}

// The limits apply to gusts, and not just to the mean.
fn Airfield.outlook(self, runway: Runway, evidence: Evidence?) -> WindOutlook {
  Evidence { summary, recent_headwind, .. } = evidence else return :unknown
  (crosswind, tailwind) = @limits_for(runway)
  if summary.peak_crosswind > crosswind or summary.peak_tailwind > tailwind {
    return :beyond_limits(recent_headwind)
  }

  :usable(summary.headwind, recent_headwind)
}

// The most crosswind and tailwind that the runway's surface allows.
fn Airfield.limits_for(self, runway: Runway) -> (Knots, Knots) {
  claim result == (crosswind_limit(self, runway), tailwind_limit(self, runway))

  knots = @config.knots
  if not @orders.wet.has(runway.name) { return (knots.max_crosswind, knots.max_tailwind) }
  (some(crosswind), some(tailwind)) =
    (knots.wet_crosswind, knots.wet_tailwind) else panic("the orders fit the config")
  (crosswind, tailwind)
}

fn Airfield.health(self, name: Str, now: MonotonicTime) -> Health {
  @sensors.get(name)?.health(now, @config.seconds) else :missing
}

// One working sensor is enough. What the others measured in the window still counts, so that a
// gust isn't forgotten when the sensor that saw it falls silent.
fn Airfield.evidence(self, runway: Runway, now: MonotonicTime) -> Evidence? {
  claim (result is not none) == runway.sensors.any(name => @health(name, now) is :ok)
  claim (result is not none) == is_observed(self, runway, now)
  claim if result is some(evidence) {
    evidence.describes(samples_for(self, runway, now), runway.heading, now)
  }

  claim is_true(@outlook(runway, result), self, runway, now)
  claim if result is some(evidence) {
    is_observed(self, runway, now)
      and stays_within(
        self, runway, evidence.summary.peak_crosswind, evidence.summary.peak_tailwind, now,
      )
  }

  if not runway.sensors.any(name => @health(name, now) is :ok) { return none }
  evidence = Evidence.of(@pooled_samples(runway, now), runway.heading, @config.seconds.stale, now)
  proof peaks_show_what_is_safe(self, runway, evidence.summary, now)
  proof peaks_show_what_is_unsafe(self, runway, evidence.summary, now)
  evidence
}

fn Airfield.pooled_samples(self, runway: Runway, now: MonotonicTime) -> List<Sample> {
  claim result == samples_for(self, runway, now)
  claim if runway.sensors.any(name => @health(name, now) is :ok) {
    any sample in result { now - sample.taken <= @config.seconds.stale }
  }

  claim every name in runway.sensors {
    if @sensors.get(name) is some(sensor) {
      every sample in sensor.samples {
        if now - sample.taken <= @config.seconds.window { result.has(sample) }
      }
    }
  }

  runway.sensors.flat_map(name => @samples_in_window(name, now))
}

fn Evidence.of(
  samples: [Sample],
  heading: Degrees,
  stale: Duration,
  now: MonotonicTime,
) -> Evidence {
  proved require samples.any(sample => now - sample.taken <= stale)
  claim result.describes(samples, heading, now)
  claim result.recent_headwind.units
    == wind.headwind_tenths(winds_within(samples, stale, now), heading)
  claim every sample in samples {
    wind.is_within(
      sample.wind, heading, result.summary.peak_crosswind, result.summary.peak_tailwind,
    )
  }

  ages = samples.map(sample => sample.age(now))
  Evidence {
    summary: wind.summarize(samples.map(sample => sample.wind), heading),
    recent_headwind: wind.mean_headwind(recent_winds(samples, stale, now), heading),
    samples: samples.size,
    age: ages.min() else panic("there's a sample"),
    oldest: ages.max() else panic("there's a sample"),
  }
}

fn recent_winds(samples: [Sample], stale: Duration, now: MonotonicTime) -> List<Wind> {
  samples.filter(sample => now - sample.taken <= stale).map(sample => sample.wind)
}

fn Airfield.samples_in_window(self, name: Str, now: MonotonicTime) -> List<Sample> {
  claim result == in_window(self, name, now)
  claim if @sensors.get(name) is some(sensor) {
    every sample in sensor.samples {
      if now - sample.taken <= @config.seconds.window { result.has(sample) }
    }
  }

  @sensors.get(name)?.samples_in_window(now, @config.seconds) else []
}
