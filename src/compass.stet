// Trigonometry in whole degrees and integers, so that a wind exactly at a limit isn't pushed over
// it by rounding, and so that the rules about it can be proved.

// Clockwise from north, which is both 0 and 360.
pub type Degrees = Int where 0 <= it <= 360

// Sines and cosines are multiplied by this.
pub const scale = 100_000

pub type Sine = Int where -scale <= it <= scale

const quarter_sines: List<Sine> = List.filled_by(91, angle => {
  exact = F64(angle).to_radians().sin() * F64(scale)
  exact.round().to_int(0, scale) else panic("a sine is 0 to 1 in the first quarter")
})

pub fn sine(angle: Int) -> Sine {
  turned = angle.floor_mod(360)
  match turned {
    0..=90 => quarter_sines[turned]
    91..=180 => quarter_sines[180 - turned]
    181..=270 => -quarter_sines[turned - 180]
    else => -quarter_sines[360 - turned]
  }
}

pub fn cosine(angle: Int) -> Sine { sine(angle.floor_mod(360) + 90) }

// Large enough for a total of any number of winds.
pub type Length = i128 where -(1 << 100) <= it <= 1 << 100

// Returns a vector's direction to the nearest degree. North is 360, as controllers say it.
pub fn bearing(north: Length, east: Length) -> Degrees {
  claim result >= 1
  claim if north >= 0 { result <= 90 or result >= 270 } else { 90 <= result <= 270 }

  angle = acute_angle(north.abs(), east.abs())
  if north < 0 {
    if east < 0 { 180 + angle } else { 180 - angle }
  } else {
    if east < 0 or angle == 0 { 360 - angle } else { angle }
  }
}

// Finds the direction from 0 to 90 whose line passes closest to the point.
fn acute_angle(north: Length, east: Length) -> Degrees {
  claim result <= 90

  var best: Degrees = 0
  for angle in 1..=90 {
    if miss(north, east, angle) < miss(north, east, best) { best = angle }
  }

  best
}

fn miss(north: Length, east: Length, angle: Int) -> i128 {
  (east * cosine(angle) - north * sine(angle)).abs()
}
