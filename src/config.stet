// The airfield, as its operator describes it. Each rule here is tested as the file is read.
import json { Json }
import time
import ./compass { Degrees }
import ./wind { Speed }

// These sizes keep a report within one packet, and bound the work that it takes.
pub const max_name_size = 16
pub const max_runways = 32
pub const max_sensors_per_runway = 8

pub type Name = Text where is_name(it), "must be 1 to 16 letters, digits, - or _"

pub fn is_name(text: Str) -> Bool {
  1 <= text.size <= max_name_size
    and text.bytes.all(byte => byte.is_letter() or byte.is_digit() or byte is '-' | '_')
}

// One direction of a strip, so 09 and 27 are two runways.
pub data Runway is Json { name: Name, heading: Degrees, sensors: SensorNames }

pub type SensorNames = List<Name>
  where 1 <= it.size <= max_sensors_per_runway and Set.of(it).size == it.size,
    "must be 1 to 8 different names"

pub type Runways = List<Runway>
  where 1 <= it.size <= max_runways and has_distinct_names(it),
    "must be 1 to 32 runways with different names"

fn has_distinct_names(runways: [Runway]) -> Bool {
  runways.all(runway => runways.count(other => other.name == runway.name) == 1)
}

pub type Period = time.Seconds where it > 0s, "must be over 0"

// This bounds how many samples a sensor holds. Ten minutes is the longest average in aviation.
pub type Window = Period where it <= 10m, "must be at most 600"

pub data Timing is Json {
  window: Window = 2m,    // how long a sample counts toward the average and the peaks
  stale: Period = 15s,    // how long a sensor may be silent
  warm_up: Period = 10s,  // how long a sensor has to report before it's relied on
  stuck: Period = 2m,     // how long a speed or a direction may stay the same
  hold: Period = 3m,      // how long another runway has to be better before it's advised
} where stale <= window, "stale can't be longer than window"

pub type PositiveSpeed = Speed where it > 0, "must be over 0"

// The limits have no defaults, since only the airfield knows what's safe there.
pub data Limits is Json {
  max_crosswind: Speed,
  max_tailwind: Speed,
  change_margin: PositiveSpeed = 3,  // how much more headwind makes another runway better
  light_wind: PositiveSpeed = 5,     // a mean speed under this at the calm-wind runway is light
  wet_crosswind: Speed? = none,
  wet_tailwind: Speed? = none,
}
  where (wet_crosswind is none) == (wet_tailwind is none), "needs both wet limits or neither",
    is_no_higher(wet_crosswind, max_crosswind), "wet_crosswind can't be above max_crosswind",
    is_no_higher(wet_tailwind, max_tailwind), "wet_tailwind can't be above max_tailwind"

fn is_no_higher(wet: Speed?, dry: Speed) -> Bool {
  if wet is some(limit) { limit <= dry } else { true }
}

pub fn Limits.has_wet(self) -> Bool { @wet_crosswind is not none }

pub data Config {
  runways: Runways,
  calm_runway: Name? = none,  // the one that's preferred in light wind
  knots: Limits,
  seconds: Timing = Timing {},
}
  where if calm_runway is some(name) { runways.any(runway => runway.name == name) },
    "calm_runway must be one of the runways"

pub Config is Json { null_is_none = false }

pub fn Config.find_runway(self, name: Str) -> Int? {
  claim every position, runway in @runways { (runway.name == name) == (result == position) }

  @runways.find_where(runway => runway.name == name)
}

pub fn Config.has_runway(self, name: Str) -> Bool { @runways.any(runway => runway.name == name) }

pub fn Config.has_sensor(self, name: Str) -> Bool {
  @runways.any(runway => runway.sensors.any(sensor => sensor == name))
}
