const timing = Timing {}

fn at(seconds: Int) -> MonotonicTime { MonotonicTime.distant_past() + 24h + 1s * seconds }

// A wind that changes every second, as a real one does.
fn lively(second: Int) -> Wind {
  Wind { direction: 270 + second % 3, speed: if second % 2 == 0 { 10 } else { 11 } }
}

// Records a sample for each second after the latest, up to and including `last`.
fn Sensor.run(edit self, last: Int, wind_at: fn(Int) -> Wind, is_windy: Bool = false) {
  for second in (@latest.taken - at(0)).seconds() + 1..=last {
    @hear(second, wind_at(second), is_windy)
  }
}

fn Sensor.hear(edit self, second: Int, wind: Wind, is_windy: Bool = false) {
  @record(Sample { taken: at(second), wind }, is_windy, at(second), timing)
}

fn running(last: Int, wind_at: fn(Int) -> Wind) -> Sensor {
  var sensor = Sensor.new(Sample { taken: at(0), wind: wind_at(0) })
  sensor.run(last, wind_at)
  sensor
}

test "a sensor warms up for 10 seconds, and is stale after 15 of silence" {
  expect running(9, lively).health(at(9), timing) == :warming_up
  expect running(9, lively).health(at(20), timing) == :warming_up
  sensor = running(10, lively)
  expect sensor.health(at(10), timing) == :ok
  expect sensor.health(at(25), timing) == :ok
  expect sensor.health(at(25) + 1ms, timing) == :stale
}

test "after a silence it warms up again, and keeps what it measured before" {
  var sensor = running(10, lively)
  sensor.hear(26, lively(26))
  expect sensor.health(at(26), timing) == :warming_up and sensor.samples.size == 12
  sensor.run(36, lively)
  expect sensor.health(at(36), timing) == :ok
}

test "a sensor that's cut off is stale, and warms up again however new its latest sample looks" {
  var sensor = running(10, lively)
  sensor.cut_off()
  expect sensor.health(at(10), timing) == :stale
  sensor.run(20, lively)
  expect sensor.health(at(20), timing) == :warming_up and sensor.samples.size == 21
  sensor.run(21, lively)
  expect sensor.health(at(21), timing) == :ok
}

test "samples leave the window after two minutes" {
  sensor = running(500, lively)
  expect sensor.samples.size == 121 and sensor.samples[0].taken == at(380)
  expect sensor.samples_in_window(at(620), timing).size == 1
  expect sensor.samples_in_window(at(621), timing).is_empty()
}

test "a repeated or overtaken sample changes nothing" {
  var sensor = running(10, lively)
  sample = Sample { taken: each(at(9), at(10), at(10) + 99ms), wind: lively(0) }
  expect sensor.record(sample, false, at(11), timing) fails :too_soon
  expect sensor == running(10, lively)
}

test "a sample is dated by when it was taken, and not by when it came" {
  expect Sample.dated(lively(0), 15s, at(20), timing).taken == at(5)
  expect Sample.dated(lively(0), -1s, at(20), timing).age(at(20)) == 0s
  expect Sample.dated(lively(0), 15001ms, at(20), timing) fails :too_old
  expect Sample.dated(lively(0), -1001ms, at(20), timing) fails :in_future
}

fn jammed_vane(second: Int) -> Wind { Wind { ..lively(second), direction: 180 } }

fn jammed_cups(second: Int) -> Wind { Wind { ..lively(second), speed: 7 } }

fn still_air(_second: Int) -> Wind { Wind { direction: 0, speed: 0 } }

test "either part is stuck after two minutes without moving" {
  expect running(119, jammed_vane).health(at(119), timing) == :ok
  expect running(120, jammed_vane).health(at(120), timing) == :stuck
  expect running(119, jammed_cups).health(at(119), timing) == :ok
  expect running(120, jammed_cups).health(at(120), timing) == :stuck
}

test "0 and 360 are the same direction to a vane" {
  sensor = running(120, second => Wind { ..lively(second), direction: second % 2 * 360 })
  expect sensor.is_stuck()
}

test "a vane may rest in light air, but a lull doesn't free one that's stuck" {
  var sensor =
    running(600, second => Wind { direction: 180, speed: if second % 2 == 0 { 2 } else { 2.9 } })
  expect not sensor.is_stuck()
  sensor.run(720, jammed_vane)
  sensor.hear(721, Wind { direction: 180, speed: 1 })
  expect sensor.is_stuck()
}

test "cups at 0 are stuck only if it's windy elsewhere, and then stay so" {
  var sensor = running(600, still_air)
  sensor.run(719, still_air, is_windy: true)
  expect not sensor.is_stuck()
  sensor.run(720, still_air, is_windy: true)
  sensor.run(900, still_air)
  expect sensor.is_stuck()
}

test "a sensor that moves again warms up, without its frozen samples" {
  var sensor = running(130, jammed_vane)
  sensor.run(140, lively)
  expect sensor.health(at(140), timing) == :warming_up
  sensor.run(141, lively)
  expect sensor.health(at(141), timing) == :ok
  expect sensor.samples.map(sample => sample.wind) == List.filled_by(11, i => lively(131 + i))
}

// A spell of wind, or else of air so light that a part may rest.
data Spell { seconds: SpellLength, is_windy: Bool }
type SpellLength = Int where 1 <= it <= 100
type Spells = List<Spell> where it.size <= 8

test "a part that never moves is stuck after two minutes of wind, however that's broken up" (
  is_vane: Bool,
  spells: Spells,
) {
  var sensor = running(0, still_air), second = 0, windy_seconds = 0
  for Spell { seconds, is_windy } in spells {
    base: Knots = if is_windy { 3 } else { 1 }
    second += seconds
    if is_vane {
      sensor.run(second, i => Wind { direction: 0, speed: base + Knots.units(i % 2) })
    } else {
      sensor.run(second, i => Wind { ..lively(i), speed: 0 }, is_windy)
    }

    if is_windy { windy_seconds += seconds }
    expect sensor.is_stuck() == (windy_seconds >= 120)
  }
}

type Pause = Int where 1 <= it <= 3600

// A sample stands for 15 seconds at most, so two minutes take eight repeats.
test "however long its pauses, a sensor isn't stuck before its eighth repeat" (
  wind: Wind,
  pauses: [Pause; 7],
) {
  var sensor = running(0, _ => wind), second = 0
  for pause in pauses {
    second += pause
    sensor.hear(second, wind, is_windy: true)
    expect not sensor.is_stuck() and sensor.samples.has(sensor.latest)
  }
}

test "a frozen sensor is stuck even if it keeps dropping out" (pauses: [Pause; 8]) {
  var sensor = running(0, jammed_vane), second = 0
  for pause in pauses {
    second += 15 + pause
    sensor.hear(second, jammed_vane(second))
  }

  expect sensor.is_stuck()
}

// The model keeps every sample with the weather elsewhere, and looks back through them.
data Heard { second: Int, wind: Wind, is_windy: Bool }

// A part is stuck if its reading hasn't changed in a total of `stuck` when it should have.
fn is_frozen(
  heard: [Heard],
  limits: Timing,
  reading: fn(Wind) -> Int,
  should_move: fn(Heard) -> Bool,
) -> Bool {
  latest = heard.last() else return false
  var total = 0s
  for i in reverse 1..heard.size {
    if reading(heard[i - 1].wind) != reading(latest.wind) { break }
    pause = 1s * (heard[i].second - heard[i - 1].second)
    if should_move(heard[i]) { total += min(pause, limits.stale) }
  }

  total >= limits.stuck
}

fn was_stuck(heard: [Heard], limits: Timing) -> Bool {
  is_frozen(heard, limits, wind => wind.direction % 360, one => one.wind.speed >= 3)
    or is_frozen(heard, limits, wind => wind.speed.units, one => one.wind.speed > 0 or one.is_windy)
}

// It has warmed up if it has sent samples for that long, with no silence and without sticking.
fn model_health(heard: [Heard], second: Int, limits: Timing) -> Health {
  last = heard.size - 1
  if 1s * (second - heard[last].second) > limits.stale { return :stale }
  for i in reverse 0..heard.size {
    if was_stuck(heard[..i + 1], limits) {
      return if i == last { :stuck } else { :warming_up }
    }

    if 1s * (heard[last].second - heard[i].second) >= limits.warm_up { return :ok }
    if i > 0 and 1s * (heard[i].second - heard[i - 1].second) > limits.stale { break }
  }

  :warming_up
}

// The samples in the window, of those that came after it was last stuck.
fn model_samples(heard: [Heard], second: Int, limits: Timing) -> List<Sample> {
  var samples = List<Sample>()
  for i, one in heard {
    if 1s * (second - one.second) <= limits.window {
      samples.push(Sample { taken: at(one.second), wind: one.wind })
    }

    if was_stuck(heard[..i + 1], limits) { samples.clear() }
  }

  samples
}

// There are few readings and short times, so that repeats and exact limits are common.
table Reading | wind: Wind {
  still       | Wind { direction: 0, speed: 0 }
  light       | Wind { direction: 360, speed: 2.9 }
  moderate    | Wind { direction: 0, speed: 3 }
  veered      | Wind { direction: 1, speed: 3 }
  strong      | Wind { direction: 1, speed: 20 }
}

type Seconds = Int where 1 <= it <= 4
type Steps = List<(Seconds, Reading, Bool)> where it.size <= 16

test "a sensor agrees with a model that remembers everything" (
  times: [Seconds; 4],
  first: Reading,
  steps: Steps,
) {
  [stale, extra, warm_up, stuck] = times
  brisk = Timing {
    window: 1s * (stale + extra),
    stale: 1s * stale,
    warm_up: 1s * warm_up,
    stuck: 1s * stuck,
  }

  var sensor = Sensor.new(Sample { taken: at(0), wind: first.wind }), second = 0
  var heard: List<Heard> = [Heard { second, wind: first.wind, is_windy: false }]
  for (pause, reading, is_windy) in steps {
    second += pause
    sensor.record(Sample { taken: at(second), wind: reading.wind }, is_windy, at(second), brisk)
    heard.push(Heard { second, wind: reading.wind, is_windy })
    for later in second..second + 6 {
      expect sensor.health(at(later), brisk) == model_health(heard, later, brisk)
      expect sensor.samples_in_window(at(later), brisk) == model_samples(heard, later, brisk)
    }
  }
}
