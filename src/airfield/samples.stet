// Records the sensors' samples.
part of airfield

// Samples prompt a review of the advice at most this often. A poll or an order always does.
const review_interval = 500ms

pub type Outcome = accepted | unknown_sensor | refused(sensor.Refusal)

// Records a wind that was measured `age` ago.
pub fn Airfield.record(
  edit self,
  name: Str,
  wind: Wind,
  age: Duration,
  now: MonotonicTime,
) -> Outcome {
  claim terminates

  // A sample is refused only for the reasons in the protocol, and then it counts for nothing.
  claim (result is :accepted) == is_acceptable(old self, name, age, now)
  claim if result is not :accepted { identical(@sensors, old @sensors) }
  claim @config == old @config and identical(@orders, old @orders)

  // An accepted wind is held under the time when it was measured, unless its sensor is stuck.
  claim if result is :accepted {
    @sensors.get(name) is some(sensor)
      and sensor.latest == Sample { taken: now - age, wind }
      and (sensor.is_stuck() or sensor.samples.has(sensor.latest))
  }

  // No sensor loses a sample from the window, unless it sticks.
  claim every other, before in old @sensors {
    @sensors.get(other) is some(after) and every sample in before.samples {
      if now - sample.taken <= @config.seconds.window {
        after.is_stuck() or after.samples.has(sample)
      }
    }
  }

  // No sensor gains any other sample. This one is judged by the config's times, and its cups may
  // rest at 0 unless another sensor had wind at the latest review.
  claim every other: Text {
    other == name or @sensors.get(other) == (old @sensors).get(other)
  }

  claim if result is :accepted and @sensors.get(name) is some(after) {
    match (old @sensors).get(name) {
      none => after.is_new(after.latest)
      some(before) => after.follows(
        before,
        was_windy_elsewhere(old self, name, now),
        @config.seconds,
      ) and (after.is_stuck() or after.samples == in_window(old self, name, now) + [after.latest])
    }
  }

  // A sample only changes the advice by a review before it's added, or one after, and isn't
  // accepted if one is overdue.
  claim any earlier: Airfield {
    earlier.config == @config
      and identical(earlier.orders, @orders)
      and has_reviewed_or_not(old self, earlier, now)
      and has_reviewed_or_not(Airfield { ..earlier, sensors: @sensors }, self, now)
  }

  claim if result is :accepted { now - @reviewed < 500ms }

  if not @config.has_sensor(name) { return :unknown_sensor }
  timing = @config.seconds
  sample = Sample.dated(wind, age, now, timing) catch refusal { return :refused(refusal) }

  // This comes before the sample is added, so that a silence that it ends is seen, and doesn't
  // count toward a change of runway.
  if now - @reviewed >= review_interval { _ = @review(now) }

  was_stale = @health(name, now) is :stale
  rules_out_calm = is_windy_elsewhere(name, @windy_sensors)
  if edit @sensors.get(name) is some(known) {
    known.record(sample, rules_out_calm, now, timing) catch refusal { return :refused(refusal) }
  } else {
    @sensors[name] = Sensor.new(sample)
  }

  if was_stale and @ends_outage(name, now) { _ = @review(now) }
  :accepted
}

// Whether a stale sensor's new sample has made a runway's wind known again, or has come too late
// for a runway's hold. A late sensor may be stale again by the next review, so one is due at once.
fn Airfield.ends_outage(self, name: Str, now: MonotonicTime) -> Bool {
  is_back = @health(name, now) is :ok
  for position, runway in @config.runways {
    is_needed = runway.sensors.any(sensor => sensor == name)
      and runway.sensors.all(sensor => sensor == name or @health(sensor, now) is not :ok)
    if is_needed and (is_back or @advisor.better_since[position] is not none) { return true }
  }

  false
}
