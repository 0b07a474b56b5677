fn blowing(direction: Degrees, speed: Speed) -> Wind { Wind { direction, speed } }

test "winds either side of north average to north" {
  expect mean_direction([blowing(350, 10), blowing(10, 10)]) == :from(360)
  expect mean_direction([blowing(359, 10), blowing(0, 10), blowing(1, 10)]) == :from(360)
  expect mean_direction([blowing(340, 10), blowing(10, 10)]) == :from(355)
  expect mean_direction([blowing(350, 10), blowing(30, 10)]) == :from(10)
}

type Offset = Int where -55 <= it <= 55
type Breeze = Speed where it >= 1

test "winds within an arc average to a direction inside it" (
  center: Degrees,
  first: (Offset, Breeze),
  others: List<(Offset, Breeze)>,
) {
  readings = others + [first]
  winds = readings.map(((offset, speed)) => blowing((center + offset).floor_mod(360), speed))
  :from(direction) = mean_direction(winds) else panic("these winds have a direction")
  found = (direction - center + 180).floor_mod(360) - 180
  expect readings.any(((offset, _)) => offset <= found)
  expect readings.any(((offset, _)) => offset >= found)
}

test "a strong wind outweighs a light one, and a still vane counts for nothing" {
  expect mean_direction([blowing(360, 20), blowing(90, 2)]) == :from(6)
  expect mean_direction([blowing(180, 0), blowing(20, 5)]) == :from(20)
}

test "winds that cancel are variable, and not calm" {
  summary = summarize([blowing(90, 12), blowing(270, 12)], 360)
  expect summary.direction == :variable and summary.speed == 12
  expect summary.crosswind == 0 and summary.peak_crosswind == 12
  expect mean_direction([blowing(90, 0), blowing(270, 0.9)]) == :calm
  expect mean_direction([blowing(90, 0), blowing(270, 1)]) == :from(270)
}

test "the wind is variable only if over half of it cancels out" {
  expect mean_direction([blowing(90, 30), blowing(270, 10)]) == :from(90)
  expect mean_direction([blowing(90, 30), blowing(270, 10.1)]) == :variable
}

test "a gust is 5 knots or more above the mean" {
  expect summarize([blowing(90, 10), blowing(90, 20)], 90).gust == 20
  expect summarize([blowing(90, 10), blowing(90, 19.8)], 90).gust is none
}

test "components have a sign for each side" {
  right = summarize([blowing(300, 20)], 270)
  expect (right.headwind, right.crosswind, right.peak_tailwind) == (17.3, 10, 0)
  left = summarize([blowing(300, 20)], 90)
  expect (left.headwind, left.crosswind, left.peak_crosswind) == (-17.3, -10, 10)
  expect left.peak_tailwind == 17.4
}

fn float(knots: Knots) -> F64 { F64(knots.units) / 10.0 }

test "a summary matches floating point" (first: Wind, others: List<Wind>, heading: Degrees) {
  winds = others + [first]
  summary = summarize(winds, heading)
  var speed = 0.0, head = 0.0, cross = 0.0, worst_cross = 0.0, worst_tail = 0.0
  for wind in winds {
    knots = float(wind.speed)
    angle = F64(wind.direction - heading).to_radians()
    speed += knots
    head += knots * angle.cos()
    cross += knots * angle.sin()
    worst_cross = max(worst_cross, (knots * angle.sin()).abs())
    worst_tail = max(worst_tail, -knots * angle.cos())
  }

  // The table of sines adds up to 0.00125 knots to the rounding.
  count = F64(winds.size)
  expect (float(summary.speed) - speed / count).abs() < 0.052
  expect (float(summary.headwind) - head / count).abs() < 0.052
  expect (float(summary.crosswind) - cross / count).abs() < 0.052
  expect -0.002 < float(summary.peak_crosswind) - worst_cross < 0.102
  expect -0.002 < float(summary.peak_tailwind) - worst_tail < 0.102
}
