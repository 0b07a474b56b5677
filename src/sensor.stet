// One instrument: its recent samples, and whether they can be relied on.
import ./config { Timing }
import ./wind { Knots, Wind }

// How far a sensor's clock may be ahead of ours.
const max_clock_lead = 1s

// This weeds out repeated datagrams, and bounds how many samples a window holds.
const min_spacing = 100ms

// In lighter air than this, a healthy vane may rest.
const moves_a_vane: Knots = 3

// The time is on the steady clock, so setting the date can't make an old sample look fresh.
pub data Sample { taken: MonotonicTime, wind: Wind }

pub type Refusal = too_old | in_future | too_soon
pub type Health = ok | warming_up | stuck | stale | missing

// `age` is the server's time less the time that the sensor gave.
pub fn Sample.dated(wind: Wind, age: Duration, now: MonotonicTime, timing: Timing) -> Sample {
  if age > timing.stale { fail Refusal.too_old }
  if age < -max_clock_lead { fail Refusal.in_future }
  Sample { taken: now - age, wind }
}

// A sample from a clock that's a little ahead is new.
pub fn Sample.age(self, time: MonotonicTime) -> Duration { max(time - @taken, 0s) }

// The vane, which gives the direction, or the cups, which give the speed. Either can jam by itself.
// Once a part is stuck, it stays so until it moves, whatever the weather does.
type Part = still_for(Duration) | stuck

// `should_move` is false when the weather could explain why the part is still. That time doesn't
// count, but it doesn't clear the part either, or each lull in a gusty wind would hide a jam.
fn Part.next(self, has_moved: Bool, should_move: Bool, elapsed: Duration, timing: Timing) -> Part {
  if has_moved { return :still_for(0s) }
  :still_for(time) = self else return :stuck
  if not should_move { return self }
  if time + elapsed >= timing.stuck { :stuck } else { :still_for(time + elapsed) }
}

pub type Sensor {
  pub readonly samples: List<Sample>,
  pub readonly latest: Sample,
  reporting_since: MonotonicTime,  // the first sample since it was last silent or stuck
  vane: Part,
  cups: Part,

  // The machine has slept for longer than `stale` since the latest sample came. That sample's age
  // may not show it, if the sensor's clock is ahead.
  pub readonly is_cut_off: Bool = false,
}
  // Nothing that a stuck sensor measured is kept.
  claim if @vane is :stuck or @cups is :stuck { @samples.is_empty() } else { @samples.has(@latest) }

// It holds just that sample, and its warm-up and its time to stick both start there.
pub spec fn Sensor.is_new(self, first: Sample) -> Bool {
  @samples == [first]
    and @reporting_since == first.taken
    and @vane == :still_for(0s)
    and @cups == @vane
    and not @is_cut_off
}

pub fn Sensor.new(first: Sample) -> Sensor {
  claim result.is_new(first)

  Sensor {
    samples: [first],
    latest: first,
    reporting_since: first.taken,
    vane: :still_for(0s),
    cups: :still_for(0s),
  }
}

// A part is stuck just when it hasn't moved, and either it was stuck already, or its time with no
// excuse now adds up to `limit`. Only a move starts that time again.
spec fn Part.follows(
  self,
  before: Part,
  has_moved: Bool,
  has_excuse: Bool,
  elapsed: Duration,
  limit: Duration,
) -> Bool {
  match self {
    :stuck => not has_moved
      and if before is :still_for(earlier) { not has_excuse and earlier + elapsed >= limit }
    :still_for(time) => if has_moved {
      time == 0s
    } else if has_excuse {
      self == before
    } else {
      before is :still_for(earlier) and time == earlier + elapsed and time < limit
    }
  }
}

// This is what becomes of `before` when it takes the sample that's now the latest.
pub spec fn Sensor.follows(self, before: Sensor, is_windy_elsewhere: Bool, timing: Timing) -> Bool {
  Sample { taken, wind } = @latest
  has_turned = (wind.direction - before.latest.wind.direction) % 360 != 0
  has_changed_speed = wind.speed != before.latest.wind.speed
  may_be_calm = wind.speed == 0 and not is_windy_elsewhere
  elapsed = min(taken - before.latest.taken, timing.stale)
  was_out = before.is_stuck() or before.is_cut_off or taken - before.latest.taken > timing.stale
  @vane.follows(before.vane, has_turned, has_excuse: wind.speed < 3, elapsed, timing.stuck)
    and @cups.follows(
      before.cups,
      has_changed_speed,
      has_excuse: may_be_calm,
      elapsed,
      timing.stuck,
    )
    and @reporting_since == if was_out { taken } else { before.reporting_since }
    and not @is_cut_off
}

// It isn't stuck, has measured the wind lately, and has warmed up.
pub spec fn Sensor.is_working(self, time: MonotonicTime, timing: Timing) -> Bool {
  not @is_stuck()
    and not @is_cut_off
    and time - @latest.taken <= timing.stale
    and @latest.taken - @reporting_since >= timing.warm_up
}

// Cups that stay at 0 may be in a dead calm, so they're only suspect if `is_windy_elsewhere`.
pub fn Sensor.record(
  edit self,
  sample: Sample,
  is_windy_elsewhere: Bool,
  now: MonotonicTime,
  timing: Timing,
) {
  claim fails == (sample.taken - old @latest.taken < 100ms)
  claim if fails { self == old self } else { @latest == sample }

  // A sample is kept until it leaves the window, unless the sensor sticks.
  claim if succeeds and not @is_stuck() {
    @samples == (old self).samples_in_window(now, timing) + [sample]
  }

  claim if succeeds { @follows(old self, is_windy_elsewhere, timing) }

  // A sensor that follows the wind is never set aside.
  spec last = old @latest.wind
  claim if succeeds and sample.wind.speed != last.speed {
    if sample.wind.direction % 360 != last.direction % 360 { not @is_stuck() }
  }

  // Repeating a reading never frees a stuck sensor, and one sample never makes one `ok` again.
  claim if (old self).is_stuck() and sample.wind == last { @is_stuck() }
  claim if succeeds and (old self).is_stuck() { not @is_working(now, timing) }

  gap = sample.taken - @latest.taken
  if gap < min_spacing { fail Refusal.too_soon }
  if gap > timing.stale or @is_cut_off or @is_stuck() { @reporting_since = sample.taken }

  // Nothing is known of the parts once the sensor is stale, so the rest of a silence doesn't count.
  elapsed = min(gap, timing.stale)
  Wind { direction, speed } = sample.wind
  vane = @vane.next(
    has_moved: direction % 360 != @latest.wind.direction % 360,
    should_move: speed >= moves_a_vane,
    elapsed,
    timing,
  )
  cups = @cups.next(
    has_moved: speed != @latest.wind.speed,
    should_move: speed > 0 or is_windy_elsewhere,
    elapsed,
    timing,
  )

  // Dropping the frozen samples keeps them out of the average when the sensor recovers.
  if vane is :stuck or cups is :stuck {
    @samples.clear()
  } else {
    @samples.retain(earlier => earlier.age(now) <= timing.window)
    @samples.push(sample)
  }

  @latest = sample
  @vane = vane
  @cups = cups
  @is_cut_off = false
}

// It was working until it went stale, and a sample that's in time could still be on its way. Such
// a sample is taken up to `stale` after the latest, and is accepted for `stale` after that.
pub spec fn Sensor.is_awaited(self, now: MonotonicTime, timing: Timing) -> Bool {
  @is_working(@latest.taken, timing) and timing.stale < now - @latest.taken <= timing.stale * 2
}

// If it's awaited, returns the last moment at which it was `ok`.
pub fn Sensor.awaited_since(self, now: MonotonicTime, timing: Timing) -> MonotonicTime? {
  claim result == if @is_awaited(now, timing) { @latest.taken + timing.stale } else { none }

  last_ok = @latest.taken + timing.stale
  is_awaited = 0s < now - last_ok <= timing.stale and @health(last_ok, timing) is :ok
  if is_awaited { last_ok } else { none }
}

pub fn Sensor.cut_off(edit self) { @is_cut_off = true }

pub fn Sensor.is_stuck(self) -> Bool { @vane is :stuck or @cups is :stuck }

pub fn Sensor.samples_in_window(self, time: MonotonicTime, timing: Timing) -> List<Sample> {
  @samples.filter(sample => sample.age(time) <= timing.window)
}

pub fn Sensor.health(self, time: MonotonicTime, timing: Timing) -> Health {
  claim (result is :ok) == @is_working(time, timing)
  claim (result is :stale) == (time - @latest.taken > timing.stale or @is_cut_off)
  claim (result is :stuck) == (@is_stuck() and result is not :stale)
  claim result is not :missing

  if @latest.age(time) > timing.stale or @is_cut_off { return :stale }
  if @is_stuck() { return :stuck }
  if @latest.taken - @reporting_since < timing.warm_up { return :warming_up }
  :ok
}
