// Makes the report for a poll. Its first three claims are the three rules of SPEC.md.
part of airfield

// What the tower has ordered. `last` and `in_use` are for the whole airfield.
pub data Standing { is_closed: Bool, is_wet: Bool, last: Number, in_use: Name? }

pub data Report {
  evidence: Evidence?,
  outlook: WindOutlook,
  sensors: List<(Name, Health)>,
  advice: Advice<Name>,  // for the whole airfield
  standing: Standing,
}

// Returns none if there's no such runway.
pub fn Airfield.report(edit self, name: Str, now: MonotonicTime) -> Report? {
  // SPEC.md's first rule: winds just either side of north never average to south.
  claim every runway in @config.runways {
    if runway.name == name and result is some(report) and report.evidence is some(evidence) {
      wind.stays_northerly(winds_of(samples_for(self, runway, now)), evidence.summary.direction)
    }
  }

  // SPEC.md's second rule: a runway is never advised beyond a limit for its surface, or blindly.
  claim if result is some(report) and report.advice is :use(advised) {
    any runway in @config.runways {
      runway.name == advised and is_observed(self, runway, now) and is_safe(self, runway, now)
    }
  }

  // SPEC.md's third rule: a wind is reported, calm or otherwise, just when there's a working
  // sensor.
  claim every runway in @config.runways {
    if runway.name == name and result is some(report) {
      (report.evidence is not none) == is_observed(self, runway, now)
    }
  }

  claim terminates
  claim identical(@sensors, old @sensors) and @config == old @config
  claim identical(@orders, old @orders)
  claim (result is none) == every runway in @config.runways { runway.name != name }

  // The figures are from just the runway's own samples in the window, and what the report says of
  // the limits is true.
  claim every runway in @config.runways {
    if runway.name == name and result is some(report) {
      is_true(report.outlook, self, runway, now)
        and if report.evidence is some(evidence) {
          evidence.describes(samples_for(self, runway, now), runway.heading, now)
        }
    }
  }

  // It lists the runway's sensors in order, and just the working ones are `ok`.
  claim every runway in @config.runways {
    if runway.name == name and result is some(report) {
      report.sensors.size == runway.sensors.size and every at, (sensor, health) in report.sensors {
        sensor == runway.sensors[at] and (health is :ok) == is_working(self, sensor, now)
      }
    }
  }

  // It says what the orders have set.
  claim if result is some(report) {
    report.standing.is_closed == @orders.closed.any(closed => closed == name)
      and report.standing.is_wet == @orders.wet.any(wet => wet == name)
      and report.standing.last == (@orders.last?.number else 0)
      and report.standing.in_use == @orders.in_use
  }

  // A closed runway is never advised.
  claim if result is some(report) and report.advice is :use(advised) {
    not @orders.closed.has(advised)
  }

  // Each report reviews the choice of runway, and its advice is that choice if it's usable.
  claim if result is some(report) {
    has_reviewed(old self, self, now) and match report.advice {
      :use(advised) => @advisor.chosen is some(chosen) and @config.runways[chosen].name == advised
      :wait | :no_runway | :unavailable => not is_usable(old self, @advisor.chosen, now, :present)
    }
  }

  claim if result is none { identical(self, old self) }

  // The tower waits just when the runway that's still chosen is beyond a limit, and an open one
  // isn't.
  claim if result is some(report) {
    (report.advice is :wait) == is_waiting(old self, @advisor.chosen, now)
  }

  // If every open runway's wind is known and one is within the limits, the advice is a runway or
  // `wait`. The tower is told that there's none just when all are known to be beyond them.
  claim if result is some(report) and is_all_observed(old self, now) {
    if (any runway in @config.runways {
      is_open(self, runway) and is_safe(old self, runway, now)
    }) {
      report.advice is :use(_) | :wait
    } else {
      report.advice is :no_runway
    }
  }

  claim if result is some(report) and report.advice is :no_runway { is_all_observed(old self, now) }

  position = try @config.find_runway(name)
  advice = @review(now)
  runway = @config.runways[position]
  evidence = @evidence(runway, now)
  Report {
    evidence,
    outlook: @outlook(runway, evidence),
    sensors: runway.sensors.map(sensor => (sensor, @health(sensor, now))),
    advice: match advice {
      :use(chosen) => :use(@config.runways[chosen].name)
      :wait => :wait
      :no_runway => :no_runway
      :unavailable => :unavailable
    },
    standing: Standing {
      is_closed: @orders.closed.has(runway.name),
      is_wet: @orders.wet.has(runway.name),
      last: @orders.last_number(),
      in_use: @orders.in_use,
    },
  }
}
