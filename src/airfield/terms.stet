// The terms that the airfield's claims use. They're worked out from the samples and the config,
// apart from the code that they judge.
part of airfield

spec fn is_acceptable(airfield: Airfield, name: Str, age: Duration, now: MonotonicTime) -> Bool {
  (any runway in airfield.config.runways {
    any sensor in runway.sensors { sensor == name }
  })
    and -1s <= age <= airfield.config.seconds.stale
    and if airfield.sensors.get(name) is some(sensor) { now - age - sensor.latest.taken >= 100ms }
}

spec fn is_working(airfield: Airfield, name: Str, time: MonotonicTime) -> Bool {
  airfield.sensors.get(name) is some(sensor) and sensor.is_working(time, airfield.config.seconds)
}

// Without more samples, no sensor is working at any time.
pub spec fn Airfield.needs_warm_up(self) -> Bool {
  every name: Text {
    every time: MonotonicTime { not is_working(self, name, time) }
  }
}

// One of the runway's sensors isn't stuck, has measured the wind lately, and has warmed up.
spec fn is_observed(airfield: Airfield, runway: Runway, time: MonotonicTime) -> Bool {
  any name in runway.sensors { is_working(airfield, name, time) }
}

// A review goes by the present, but it also asks how things stood when each sensor that's awaited
// was last `ok`.
spec type Basis = present | last_known

// It has just the sensors that are awaited, each with the time before it went stale.
spec fn lists_awaited(
  awaited: Map<Text, MonotonicTime>,
  airfield: Airfield,
  now: MonotonicTime,
) -> Bool {
  timing = airfield.config.seconds
  every name: Text {
    if airfield.sensors.get(name) is some(sensor) and sensor.is_awaited(now, timing) {
      awaited.get(name) == sensor.latest.taken + timing.stale
    } else {
      not awaited.has(name)
    }
  }
}

spec fn lists_windy(names: [Text], airfield: Airfield, now: MonotonicTime) -> Bool {
  every name: Text { names.has(name) == has_wind(airfield, name, now) }
}

spec fn Vantage.suits(self, airfield: Airfield) -> Bool {
  lists_windy(@windy_now, airfield, @now)
    and (@awaited.is_empty() or lists_awaited(@awaited, airfield, @now))
}

spec fn Vantage.basis(self) -> Basis {
  if @awaited.is_empty() { :present } else { :last_known }
}

// As last known, a sensor that's awaited is judged as of the moment before it went stale.
spec fn sensor_as_of(
  airfield: Airfield,
  name: Str,
  now: MonotonicTime,
  basis: Basis,
) -> MonotonicTime {
  timing = airfield.config.seconds
  if basis is :last_known
      and airfield.sensors.get(name) is some(sensor)
      and sensor.is_awaited(now, timing) {
    sensor.latest.taken + timing.stale
  } else {
    now
  }
}

// A runway is judged as of the last of those moments at which it had a working sensor.
spec fn as_of(
  airfield: Airfield,
  runway: Runway,
  now: MonotonicTime,
  basis: Basis,
) -> MonotonicTime {
  claim if is_observed(airfield, runway, now) { result == now }

  if basis is :present { return now }
  working = runway.sensors.filter(
    name => is_working(airfield, name, sensor_as_of(airfield, name, now, basis))
  )
  working.map(name => sensor_as_of(airfield, name, now, basis)).max() else now
}

spec fn in_window(airfield: Airfield, name: Str, time: MonotonicTime) -> [Sample] {
  sensor = airfield.sensors.get(name) else return []
  sensor.samples.filter(sample => time - sample.taken <= airfield.config.seconds.window)
}

// What the runway's own sensors hold from the window, each sample once.
spec fn samples_for(airfield: Airfield, runway: Runway, time: MonotonicTime) -> [Sample] {
  claim every sample in result {
    time - sample.taken <= airfield.config.seconds.window and any name in runway.sensors {
      airfield.sensors.get(name) is some(sensor) and sensor.samples.has(sample)
    }
  }

  runway.sensors.flat_map(name => in_window(airfield, name, time))
}

spec fn winds_of(samples: [Sample]) -> [Wind] { samples.map(sample => sample.wind) }

spec fn winds_within(samples: [Sample], age: Duration, time: MonotonicTime) -> [Wind] {
  winds_of(samples.filter(sample => time - sample.taken <= age))
}

// The figures are those of exactly these samples. One from a clock that's ahead has an age of 0.
spec fn Evidence.describes(self, samples: [Sample], heading: Degrees, time: MonotonicTime) -> Bool {
  wind.describes(@summary, winds_of(samples), heading)
    and @samples == samples.size
    and (every sample in samples { @age <= max(time - sample.taken, 0s) <= @oldest })
    and (any sample in samples { max(time - sample.taken, 0s) == @age })
    and (any sample in samples { max(time - sample.taken, 0s) == @oldest })
}

// The runway's wind is unknown unless it's observed, and it's usable just when it's safe.
spec fn is_true(outlook: Outlook, airfield: Airfield, runway: Runway, time: MonotonicTime) -> Bool {
  match outlook {
    :closed => false
    :unknown => not is_observed(airfield, runway, time)
    :beyond_limits(recent) => is_observed(airfield, runway, time)
      and not is_safe(airfield, runway, time)
      and recent.units == recent_tenths(airfield, runway, time)
    :usable(headwind, recent) => is_observed(airfield, runway, time)
      and is_safe(airfield, runway, time)
      and headwind.units == headwind_tenths(airfield, runway, time)
      and recent.units == recent_tenths(airfield, runway, time)
  }
}

spec fn are_true(
  outlooks: [Outlook],
  airfield: Airfield,
  now: MonotonicTime,
  basis: Basis,
) -> Bool {
  outlooks.size == airfield.config.runways.size
    and every position, runway in airfield.config.runways {
      if is_open(airfield, runway) {
        is_true(outlooks[position], airfield, runway, as_of(airfield, runway, now, basis))
      } else {
        outlooks[position] is :closed
      }
    }
}

// The closed runways are marked, and the others may be yet to be measured.
spec fn are_true_or_unknown(outlooks: [Outlook], airfield: Airfield, now: MonotonicTime) -> Bool {
  outlooks.size == airfield.config.runways.size
    and every position, runway in airfield.config.runways {
      if is_open(airfield, runway) {
        outlooks[position] is :unknown or is_true(outlooks[position], airfield, runway, now)
      } else {
        outlooks[position] is :closed
      }
    }
}

// All that the view tells the advisor is true.
spec fn shows(view: View, airfield: Airfield, now: MonotonicTime, basis: Basis) -> Bool {
  are_true(view.outlooks, airfield, now, basis)
    and is_true_preference(view.preference, airfield, now, basis)
}

spec fn is_true_preference(
  preference: Preference?,
  airfield: Airfield,
  now: MonotonicTime,
  basis: Basis,
) -> Bool {
  every position, runway in airfield.config.runways {
    (preference?.runway == position) == is_preferred(airfield, position, now, basis)
      and if preference is some(calm) and calm.runway == position {
        calm.is_recent_light
          == is_recently_light(airfield, runway, as_of(airfield, runway, now, basis))
      }
  }
}

spec fn headwind_tenths(airfield: Airfield, runway: Runway, time: MonotonicTime) -> Int {
  wind.headwind_tenths(winds_of(samples_for(airfield, runway, time)), runway.heading)
}

// The runway's recent headwind.
spec fn recent_tenths(airfield: Airfield, runway: Runway, time: MonotonicTime) -> Int {
  winds = winds_within(samples_for(airfield, runway, time), airfield.config.seconds.stale, time)
  wind.headwind_tenths(winds, runway.heading)
}

spec fn is_recently_light(airfield: Airfield, runway: Runway, time: MonotonicTime) -> Bool {
  winds = winds_within(samples_for(airfield, runway, time), airfield.config.seconds.stale, time)
  wind.speed_tenths(winds) < airfield.config.knots.light_wind.units
}

spec fn is_open(airfield: Airfield, runway: Runway) -> Bool {
  not airfield.orders.closed.has(runway.name)
}

pub spec fn Airfield.is_all_closed(self) -> Bool {
  every runway in @config.runways { not is_open(self, runway) }
}

// A runway is only wet if the config has wet limits.
spec fn crosswind_limit(airfield: Airfield, runway: Runway) -> Knots {
  knots = airfield.config.knots
  if airfield.orders.wet.has(runway.name) {
    knots.wet_crosswind else 0
  } else {
    knots.max_crosswind
  }
}

spec fn tailwind_limit(airfield: Airfield, runway: Runway) -> Knots {
  knots = airfield.config.knots
  if airfield.orders.wet.has(runway.name) { knots.wet_tailwind else 0 } else { knots.max_tailwind }
}

spec fn is_safe(airfield: Airfield, runway: Runway, time: MonotonicTime) -> Bool {
  stays_within(
    airfield,
    runway,
    crosswind_limit(airfield, runway),
    tailwind_limit(airfield, runway),
    time,
  )
}

// None of the runway's sensors holds a sample from the window that's beyond these components.
spec fn stays_within(
  airfield: Airfield,
  runway: Runway,
  crosswind: Knots,
  tailwind: Knots,
  time: MonotonicTime,
) -> Bool {
  every name in runway.sensors {
    if airfield.sensors.get(name) is some(sensor) {
      every sample in sensor.samples {
        if time - sample.taken <= airfield.config.seconds.window {
          wind.is_within(sample.wind, runway.heading, crosswind, tailwind)
        }
      }
    }
  }
}

// Closed runways don't count.
spec fn is_all_observed(airfield: Airfield, now: MonotonicTime) -> Bool {
  every runway in airfield.config.runways {
    if is_open(airfield, runway) { is_observed(airfield, runway, now) }
  }
}

spec fn runway_at(airfield: Airfield, position: Int?) -> Runway? {
  airfield.config.runways.get(try position)
}

spec fn chosen_name(airfield: Airfield) -> Name? {
  runway_at(airfield, airfield.advisor.chosen)?.name
}

spec fn is_usable(airfield: Airfield, position: Int?, now: MonotonicTime, basis: Basis) -> Bool {
  runway_at(airfield, position) is some(runway)
    and is_open(airfield, runway)
    and is_observed(airfield, runway, as_of(airfield, runway, now, basis))
    and is_safe(airfield, runway, as_of(airfield, runway, now, basis))
}

// It's the calm-wind runway, and its wind is known to be light.
spec fn is_preferred(airfield: Airfield, position: Int?, now: MonotonicTime, basis: Basis) -> Bool {
  runway = runway_at(airfield, position) else return false
  time = as_of(airfield, runway, now, basis)
  airfield.config.calm_runway == runway.name
    and is_observed(airfield, runway, time)
    and wind.speed_tenths(winds_of(samples_for(airfield, runway, time)))
      < airfield.config.knots.light_wind.units
    and not may_be_seized(airfield, runway, now, basis)
}

// One of the runway's working sensors reads 0, while some other sensor has wind.
spec fn may_be_seized(
  airfield: Airfield,
  runway: Runway,
  now: MonotonicTime,
  basis: Basis,
) -> Bool {
  any name in runway.sensors {
    is_working(airfield, name, sensor_as_of(airfield, name, now, basis))
      and airfield.sensors.get(name) is some(sensor)
      and sensor.latest.wind.speed == 0
      and any other, _ in airfield.sensors {
        other != name and has_wind(airfield, other, sensor_as_of(airfield, other, now, basis))
      }
  }
}

// It's usable, and either the chosen runway isn't, or it's preferred, or neither is preferred and
// it has more headwind by the config's margin.
spec fn is_better(airfield: Airfield, position: Int, now: MonotonicTime, basis: Basis) -> Bool {
  if not is_usable(airfield, position, now, basis) { return false }
  if not is_usable(airfield, airfield.advisor.chosen, now, basis) { return true }
  if is_preferred(airfield, airfield.advisor.chosen, now, basis) { return false }
  if is_preferred(airfield, position, now, basis) { return true }
  runway_at(airfield, position) is some(rival)
    and runway_at(airfield, airfield.advisor.chosen) is some(chosen)
    and headwind_tenths(airfield, rival, as_of(airfield, rival, now, basis))
        - headwind_tenths(airfield, chosen, as_of(airfield, chosen, now, basis))
      >= airfield.config.knots.change_margin.units
}

// It's better, and the recent wind still shows that: by the margin of headwind, or by being light.
spec fn is_still_better(
  airfield: Airfield,
  position: Int,
  now: MonotonicTime,
  basis: Basis,
) -> Bool {
  rival = runway_at(airfield, position) else return false
  chosen = runway_at(airfield, airfield.advisor.chosen) else return false
  time = as_of(airfield, rival, now, basis)
  gain = recent_tenths(airfield, rival, time)
    - recent_tenths(airfield, chosen, as_of(airfield, chosen, now, basis))
  is_better(airfield, position, now, basis)
    and (gain >= airfield.config.knots.change_margin.units
      or (is_preferred(airfield, position, now, basis)
        and is_recently_light(airfield, rival, time)))
}

// It's better, and has been for the config's hold.
spec fn has_lasted(airfield: Airfield, position: Int, now: MonotonicTime) -> Bool {
  is_better(airfield, position, now, :present)
    and now - (airfield.advisor.better_since[position] else now) >= airfield.config.seconds.hold
}

spec fn has_any_lasted(airfield: Airfield, now: MonotonicTime) -> Bool {
  any position in 0..airfield.config.runways.size { has_lasted(airfield, position, now) }
}

// It qualifies to replace the chosen runway, by the rules in README.md and NOTES.md.
spec fn is_due(airfield: Airfield, position: Int, now: MonotonicTime) -> Bool {
  if not is_better(airfield, position, now, :present) { return false }
  rival = runway_at(airfield, position) else return false
  is_lasting = has_lasted(airfield, position, now)
  is_calm = is_preferred(airfield, position, now, :present)
  chosen = runway_at(airfield, airfield.advisor.chosen)
    else return is_lasting
      or is_all_observed(airfield, now)
      or (is_calm and has_any_lasted(airfield, now))

  if is_usable(airfield, airfield.advisor.chosen, now, :last_known)
      and not is_still_better(airfield, position, now, :last_known) {
    return false
  }

  if not is_observed(airfield, chosen, now) { return is_lasting }
  if is_safe(airfield, chosen, now) {
    is_lasting and is_still_better(airfield, position, now, :present)
  } else {
    is_lasting or recent_tenths(airfield, rival, now) >= recent_tenths(airfield, chosen, now)
  }
}

// The chosen runway is known to be beyond a limit, and some runway is usable.
spec fn is_waiting(airfield: Airfield, chosen: Int?, now: MonotonicTime) -> Bool {
  runway_at(airfield, chosen) is some(runway)
    and is_observed(airfield, runway, now)
    and not is_safe(airfield, runway, now)
    and any other in airfield.config.runways {
      is_open(airfield, other)
        and is_observed(airfield, other, now)
        and is_safe(airfield, other, now)
    }
}

// The choice moves just when a runway is due, and only to such a runway, which is the preferred one
// if that's due. A runway's time runs from the first of an unbroken series of reviews at which it
// was better than the same choice, or after the first would have been but for a late sample.
spec fn is_fair_review(before: Airfield, after: Advisor, now: MonotonicTime) -> Bool {
  runways = before.config.runways.size
  if after.better_since.size != runways { return false }
  if after.chosen != before.advisor.chosen {
    return after.chosen is some(chosen)
      and is_due(before, chosen, now)
      and (every position in 0..runways {
        if is_preferred(before, position, now, :present) and is_due(before, position, now) {
          chosen == position
        }
      })
      and every since in after.better_since { since is none }
  }

  every position in 0..runways {
    not is_due(before, position, now)
      and if is_better(before, position, now, :present) {
        after.better_since[position] == (before.advisor.better_since[position] else now)
      } else if is_better(before, position, now, :last_known) {
        after.better_since[position] == before.advisor.better_since[position]
      } else {
        after.better_since[position] is none
      }
  }
}

// Only a working sensor whose mean and latest speed are both 5 knots or more rules out a dead calm
// at another.
spec fn has_wind(airfield: Airfield, name: Str, time: MonotonicTime) -> Bool {
  is_working(airfield, name, time)
    and airfield.sensors.get(name) is some(sensor)
    and sensor.latest.wind.speed >= 5
    and wind.speed_tenths(winds_of(in_window(airfield, name, time))) >= 50
}

spec fn has_reviewed(before: Airfield, after: Airfield, now: MonotonicTime) -> Bool {
  after.reviewed == now
    and is_fair_review(before, after.advisor, now)
    and every name: Text { after.windy_sensors.has(name) == has_wind(before, name, now) }
}

spec fn has_reviewed_or_not(before: Airfield, after: Airfield, now: MonotonicTime) -> Bool {
  has_reviewed(before, after, now)
    or (after.advisor == before.advisor
      and after.reviewed == before.reviewed
      and after.windy_sensors == before.windy_sensors)
}

// Another sensor had wind at the latest review before a sample from this one is added.
spec fn was_windy_elsewhere(airfield: Airfield, name: Str, now: MonotonicTime) -> Bool {
  if now - airfield.reviewed < 500ms { return airfield.windy_sensors.any(other => other != name) }
  any other, _ in airfield.sensors { other != name and has_wind(airfield, other, now) }
}

// The order has taken effect. Only USE, and closing the chosen runway, touch the choice or a hold.
spec fn has_taken(before: Airfield, after: Airfield, order: Order) -> Bool {
  has_no_holds = every since in after.advisor.better_since { since is none }
  after.orders.follow(before.orders, order)
    and after.config == before.config
    and identical(after.sensors, before.sensors)
    and if order.verb is :use {
      chosen_name(after) == order.runways[0] and has_no_holds
    } else if order.verb is :close
        and chosen_name(before) is some(name)
        and order.runways.has(name) {
          after.advisor.chosen is none and has_no_holds
        } else {
          after.advisor == before.advisor
        }
}

// While no sensor is awaited, the present is also how things stood as last known.
proof fn views_agree(airfield: Airfield, present: View, now: MonotonicTime) {
  require every _, sensor in airfield.sensors {
    not sensor.is_awaited(now, airfield.config.seconds)
  }

  require shows(present, airfield, now, :present)
  claim shows(present, airfield, now, :last_known)

  prove every name: Text { sensor_as_of(airfield, name, now, :last_known) == now }
  prove every runway in airfield.config.runways {
    may_be_seized(airfield, runway, now, :last_known)
      == may_be_seized(airfield, runway, now, :present)
  }
}

// Given a true view, the advisor's terms agree with the airfield's.
proof fn advisor_ranks_alike(airfield: Airfield, view: View, now: MonotonicTime, basis: Basis) {
  spec rules = airfield.advisor
  spec is_chosen_usable = is_usable(airfield, rules.chosen, now, basis)

  require shows(view, airfield, now, basis)

  claim is_chosen_usable
    == (rules.chosen is some(chosen) and view.outlooks[chosen] is :usable(_, _))
  claim every position in 0..view.outlooks.size {
    is_better(airfield, position, now, basis) == rules.is_beaten_by(position, view)
  }

  claim every position in 0..view.outlooks.size {
    if is_chosen_usable and rules.is_beaten_by(position, view) {
      is_still_better(airfield, position, now, basis) == rules.is_still_beaten_by(position, view)
    }
  }
}

// Peaks are no higher than they have to be, so a safe runway is never called beyond the limits.
proof fn peaks_show_what_is_safe(
  airfield: Airfield,
  runway: Runway,
  summary: Summary,
  time: MonotonicTime,
) {
  spec winds = winds_of(samples_for(airfield, runway, time))
  spec crosswind = crosswind_limit(airfield, runway)
  spec tailwind = tailwind_limit(airfield, runway)

  require wind.describes(summary, winds, runway.heading)

  claim if is_safe(airfield, runway, time) {
    summary.peak_crosswind <= crosswind and summary.peak_tailwind <= tailwind
  }

  if is_safe(airfield, runway, time) {
    prove every reading in winds { wind.is_within(reading, runway.heading, crosswind, tailwind) }
  }
}

// Nor are they too low, so a runway whose peaks are within its limits is safe.
proof fn peaks_show_what_is_unsafe(
  airfield: Airfield,
  runway: Runway,
  summary: Summary,
  time: MonotonicTime,
) {
  require stays_within(airfield, runway, summary.peak_crosswind, summary.peak_tailwind, time)
  claim is_safe(airfield, runway, time)
    or summary.peak_crosswind > crosswind_limit(airfield, runway)
    or summary.peak_tailwind > tailwind_limit(airfield, runway)
}
