// What a set of wind readings means for a runway: their average, gusts and components.
import ./compass { Degrees, cosine, scale, sine }

pub type Knots = Decimal(1)

// The strongest gust on record is 220 knots.
pub type Speed = Knots where 0 <= it <= 250
pub type Velocity = Knots where -250 <= it <= 250

const calm_below: Knots = 1
const gust_margin: Knots = 5

// The direction is the one that the wind comes from.
pub data Wind { direction: Degrees, speed: Speed }

pub type Direction = calm | variable | from(Degrees)

// A negative headwind is a tailwind, and a negative crosswind is from the left. The peaks are the
// worst of any one reading, from either side, and aren't negative.
pub data Summary {
  direction: Direction,
  speed: Knots,
  gust: Knots?,
  headwind: Velocity,
  crosswind: Velocity,
  peak_crosswind: Knots,
  peak_tailwind: Knots,
}

// A wind's component along or across some heading, in tenths of a knot times `scale`.
type Component = Int where -2500 * scale <= it <= 2500 * scale

fn Wind.along(self, heading: Degrees) -> Component { @speed.units * cosine(@direction - heading) }

fn Wind.across(self, heading: Degrees) -> Component { @speed.units * sine(@direction - heading) }

pub spec fn is_within(wind: Wind, heading: Int, crosswind: Knots, tailwind: Knots) -> Bool {
  off_the_nose = wind.direction - heading
  (wind.speed.units * sine(off_the_nose)).abs() <= crosswind.units * scale
    and -wind.speed.units * cosine(off_the_nose) <= tailwind.units * scale
}

// Winds from either side of north never average to the southern half of the compass.
pub spec fn stays_northerly(winds: [Wind], average: Direction) -> Bool {
  if winds.all(wind => wind.direction <= 90 or wind.direction >= 270) {
    if average is :from(direction) { direction <= 90 or direction >= 270 }
  }
}

// The nearest whole number to the mean of `count` components, in tenths of a knot.
spec fn mean_tenths(sum: Int, count: Int) -> Int {
  if count <= 0 { return 0 }
  nearest = (2 * sum.abs() + count * scale) / (2 * count * scale)
  if sum < 0 { -nearest } else { nearest }
}

pub spec fn speed_tenths(winds: [Wind]) -> Int {
  mean_tenths(winds.sum(wind => wind.speed.units * scale), winds.size)
}

pub spec fn headwind_tenths(winds: [Wind], heading: Degrees) -> Int {
  mean_tenths(winds.sum(wind => wind.speed.units * cosine(wind.direction - heading)), winds.size)
}

spec fn crosswind_tenths(winds: [Wind], heading: Degrees) -> Int {
  mean_tenths(winds.sum(wind => wind.speed.units * sine(wind.direction - heading)), winds.size)
}

// The summary's figures are those of exactly these winds. Its direction is only loosely bounded.
pub spec fn describes(summary: Summary, winds: [Wind], heading: Degrees) -> Bool {
  (summary.direction is :calm) == (every wind in winds { wind.speed < 1 })
    and stays_northerly(winds, summary.direction)
    and has_means(summary, winds, heading)
    and has_gust(summary, winds)
    and has_peaks(summary, winds, heading)
}

spec fn has_means(summary: Summary, winds: [Wind], heading: Degrees) -> Bool {
  summary.speed.units == speed_tenths(winds)
    and summary.headwind.units == headwind_tenths(winds, heading)
    and summary.crosswind.units == crosswind_tenths(winds, heading)
}

// The gust is the highest speed, if that's at least 5 knots over the mean.
spec fn has_gust(summary: Summary, winds: [Wind]) -> Bool {
  gust = summary.gust else return every wind in winds { wind.speed < summary.speed + 5 }
  gust >= summary.speed + 5
    and (any wind in winds { wind.speed == gust })
    and every wind in winds { wind.speed <= gust }
}

// The peaks cover every wind, and each is 0 or couldn't be a tenth lower.
spec fn has_peaks(summary: Summary, winds: [Wind], heading: Degrees) -> Bool {
  crosswind = summary.peak_crosswind
  tailwind = summary.peak_tailwind
  (every wind in winds { is_within(wind, heading, crosswind, tailwind) })
    and (crosswind == 0 or any wind in winds {
      (wind.speed.units * sine(wind.direction - heading)).abs() > (crosswind.units - 1) * scale
    })
    and (tailwind == 0 or any wind in winds {
      -wind.speed.units * cosine(wind.direction - heading) > (tailwind.units - 1) * scale
    })
    and crosswind >= 0
    and tailwind >= 0
}

pub fn summarize(winds: [Wind], heading: Degrees) -> Summary {
  require not winds.is_empty()
  claim describes(result, winds, heading) by {
    // Taking the peaks first keeps the search short.
    prove every wind in winds {
      is_within(wind, heading, result.peak_crosswind, result.peak_tailwind)
    }

    prove has_peaks(result, winds, heading)
    prove has_gust(result, winds)
  }

  speed = mean_speed(winds)
  top_speed = peak(winds, wind => wind.speed.units * scale)
  Summary {
    direction: mean_direction(winds),
    speed,
    gust: if top_speed - speed >= gust_margin { top_speed } else { none },
    headwind: mean_headwind(winds, heading),
    crosswind: mean(winds, wind => wind.across(heading)),
    peak_crosswind: peak(winds, wind => wind.across(heading).abs()),
    peak_tailwind: peak(winds, wind => -wind.along(heading)),
  }
}

pub fn mean_speed(winds: [Wind]) -> Knots {
  require not winds.is_empty()
  claim result.units == speed_tenths(winds)

  mean(winds, wind => wind.speed.units * scale)
}

pub fn mean_headwind(winds: [Wind], heading: Degrees) -> Velocity {
  require not winds.is_empty()
  claim result.units == headwind_tenths(winds, heading)

  mean(winds, wind => wind.along(heading))
}

// Adds the winds as vectors, so a strong one counts for more than a light one.
fn mean_direction(winds: [Wind]) -> Direction {
  claim stays_northerly(winds, result)

  if winds.all(wind => wind.speed < calm_below) { return :calm }
  north = total(winds, wind => wind.along(0))
  east = total(winds, wind => wind.across(0))
  direction = compass.bearing(north, east)

  // If over half of the wind cancels out, what's left of it has no direction worth reporting.
  net = total(winds, wind => wind.along(direction))
  if 2 * net < total(winds, wind => wind.speed.units * scale) { return :variable }
  :from(direction)
}

fn total(winds: [Wind], part: fn(Wind) -> Component) -> i128 { winds.sum(wind => i128(part(wind))) }

// Rounds to the nearest tenth, and a half away from zero, so that opposite runways agree.
fn mean(winds: [Wind], part: fn(Wind) -> Component) -> Velocity {
  require not winds.is_empty()
  claim result.units == mean_tenths(winds.sum(wind => part(wind)), winds.size)

  exact = Int(total(winds, part) / winds.size)
  proof rounds_in_two_steps(winds.sum(wind => part(wind)), winds.size)
  Knots.units(exact.sign() * ((exact.abs() + scale / 2) / scale))
}

// Dropping the remainder of the first division can't change which tenth is nearest.
proof fn rounds_in_two_steps(sum: Int, count: Int) {
  require count > 0
  claim mean_tenths(sum, count)
    == (sum / count).sign() * (((sum / count).abs() + scale / 2) / scale)

  spec whole = sum.abs() / count
  spec nearest = (whole + scale / 2) / scale
  prove (sum / count).abs() == whole
  prove (2 * sum.abs() + count * scale) / (2 * count * scale) == nearest
}

// Rounds up, so that a wind that's only just beyond a limit is still beyond it.
fn peak(winds: [Wind], part: fn(Wind) -> Component) -> Knots {
  highest = max(winds.map(wind => part(wind)).max() else 0, 0)
  Knots.units(highest.ceil_div(scale))
}
