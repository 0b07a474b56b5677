// One instrument: its recent samples, and whether they can be relied on.
import ./config { Timing }
import ./wind { Wind }

// How far a sensor's clock may be ahead of ours.
const max_clock_lead = 1s

// This weeds out repeated datagrams, and bounds how many samples a window holds.
const min_spacing = 100ms

// The time is on the steady clock, so setting the date can't make an old sample look fresh.
pub data Sample { taken: MonotonicTime, wind: Wind }

pub type Refusal = too_old | in_future | too_soon
pub type Health = ok | warming_up | stale | missing

// `age` is the server's time less the time that the sensor gave.
pub fn Sample.dated(wind: Wind, age: Duration, now: MonotonicTime, timing: Timing) -> Sample {
  if age > timing.stale { fail Refusal.too_old }
  if age < -max_clock_lead { fail Refusal.in_future }
  Sample { taken: now - age, wind }
}

// A sample from a clock that's a little ahead is new.
pub fn Sample.age(self, now: MonotonicTime) -> Duration { max(now - @taken, 0s) }

pub type Sensor {
  pub readonly samples: List<Sample>,
  pub readonly latest: Sample,
  reporting_since: MonotonicTime,  // the first sample after the latest silence
}

pub fn Sensor.new(first: Sample) -> Sensor {
  Sensor { samples: [first], latest: first, reporting_since: first.taken }
}

pub fn Sensor.record(edit self, sample: Sample, now: MonotonicTime, timing: Timing) {
  gap = sample.taken - @latest.taken
  if gap < min_spacing { fail Refusal.too_soon }
  if gap > timing.stale { @reporting_since = sample.taken }
  @samples = @recent_samples(now, timing) + [sample]
  @latest = sample
}

pub fn Sensor.recent_samples(self, now: MonotonicTime, timing: Timing) -> List<Sample> {
  @samples.filter(sample => sample.age(now) <= timing.window)
}

pub fn Sensor.health(self, now: MonotonicTime, timing: Timing) -> Health {
  if @latest.age(now) > timing.stale { return :stale }
  if @latest.taken - @reporting_since < timing.warm_up { return :warming_up }
  :ok
}
