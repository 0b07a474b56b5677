// All that the server knows, and the review that keeps its advice up to date. Its other jobs have a
// part each.
must not panic

part airfield/measures
part airfield/reports
part airfield/samples
part airfield/terms
part airfield/tower
part airfield/views

import ./advisor { Advice, Advisor, Outlook, Preference, Reluctance, View }
import ./compass { Degrees }
import ./config { Config, Name, Runway }
import ./orders { Number, Order, Orders, Verdict }
import ./sensor { Health, Sample, Sensor }
import ./wind { Knots, Summary, Velocity, Wind }

pub type Airfield {
  pub readonly config: Config,
  pub readonly orders: Orders,
  sensors: Map<Text, Sensor> = Map(),  // those that have sent a sample
  advisor: Advisor,
  reviewed: MonotonicTime = MonotonicTime.distant_past(),
  windy_sensors: List<Text> = [],  // as of that review, since finding them reads every sample
}
  claim @advisor.better_since.size == @config.runways.size
  claim @advisor.reluctance.margin == @config.knots.change_margin
  claim @advisor.reluctance.hold == @config.seconds.hold
  claim @orders.fit(@config)

  // A closed runway is never the chosen one.
  claim if @advisor.chosen is some(chosen) { not @orders.closed.has(@config.runways[chosen].name) }

// `orders` are those from before a restart.
pub fn Airfield.new(config: Config, orders: Orders) -> Airfield {
  proved require orders.fit(config)
  claim result.config == config and result.sensors.is_empty() and identical(result.orders, orders)
  claim chosen_name(result) == orders.in_use
  claim every since in result.advisor.better_since { since is none }

  reluctance = Reluctance { margin: config.knots.change_margin, hold: config.seconds.hold }
  var advisor = Advisor(config.runways.size, reluctance)
  if orders.in_use is some(name) { advisor.choose(config.find_runway(name)) }
  Airfield { config, orders, advisor }
}

// Nobody watched the wind during a sleep, so no runway is known to have stayed better. The caller's
// later times include the sleep.
pub fn Airfield.wake(edit self, sleep: Duration) {
  claim @config == old @config and identical(@orders, old @orders)
  claim @advisor.chosen == old @advisor.chosen
  claim every since in @advisor.better_since { since is none }

  // The sensors hold what they held, but none of them is working after a long sleep.
  claim every name: Text {
    @sensors.get(name)?.samples == (old @sensors).get(name)?.samples
  }

  claim if sleep > @config.seconds.stale {
    every _, sensor in @sensors { sensor.is_cut_off }
  } else {
    identical(@sensors, old @sensors)
  }

  @advisor.restart_holds()
  if sleep > @config.seconds.stale {
    for _, edit sensor in @sensors { sensor.cut_off() }
  }
}

fn Airfield.review(edit self, now: MonotonicTime) -> Advice<Int> {
  claim identical(@sensors, old @sensors) and @config == old @config
  claim identical(@orders, old @orders)
  claim if result is :use(chosen) {
    is_observed(self, @config.runways[chosen], now) and is_safe(self, @config.runways[chosen], now)
  }

  claim has_reviewed(old self, self, now)
  claim if result is :use(chosen) {
    @advisor.chosen == chosen
  } else {
    not is_usable(old self, @advisor.chosen, now, :present)
  }

  claim (result is :no_runway) == every runway in @config.runways {
    if is_open(old self, runway) {
      is_observed(old self, runway, now) and not is_safe(old self, runway, now)
    }
  }

  claim (result is :wait) == is_waiting(old self, @advisor.chosen, now)
  claim if is_all_observed(old self, now) { result is not :unavailable }

  // While the chosen runway's wind is known, the tower is never sent to one with less recent
  // headwind, unless that one has been better for the hold.
  claim if runway_at(old self, old @advisor.chosen) is some(left)
      and @advisor.chosen is some(taken) {
    if is_observed(old self, left, now) and not has_lasted(old self, taken, now) {
      recent_tenths(old self, @config.runways[taken], now) >= recent_tenths(old self, left, now)
    }
  }

  // Nor is it taken off a usable runway before the hold, or off the calm-wind one in light wind.
  claim if is_usable(old self, old @advisor.chosen, now, :present)
      and @advisor.chosen != old @advisor.chosen {
    not is_preferred(old self, old @advisor.chosen, now, :present)
      and @advisor.chosen is some(taken)
      and (old @advisor.better_since)[taken] is some(since)
      and now - since >= @config.seconds.hold
  }

  // The recent wind still gives a reason for such a change: it favors the new runway, or is light.
  claim if is_usable(old self, old @advisor.chosen, now, :present)
      and @advisor.chosen != old @advisor.chosen {
    runway_at(old self, old @advisor.chosen) is some(left)
      and runway_at(old self, @advisor.chosen) is some(taken)
      and (recent_tenths(old self, taken, now) - recent_tenths(old self, left, now)
          >= @config.knots.change_margin.units
        or (@config.calm_runway == taken.name and is_recently_light(old self, taken, now)))
  }

  windy_now = @sensors.keys().filter(name => @is_windy(name, now))
  (view, last_known) = @views(now, windy_now)
  spec outlooks = view.outlooks
  proof advisor_ranks_alike(self, view, now, :present)
  proof advisor_ranks_alike(self, last_known, now, :last_known)
  prove is_all_observed(self, now) == not outlooks.has(:unknown)
  @reviewed = now
  @windy_sensors = windy_now
  prove every name: Text { @windy_sensors.has(name) == has_wind(old self, name, now) }
  advice = @advisor.review(view, last_known, now)
  prove if @advisor.chosen is none { not has_any_lasted(old self, now) }
  prove if @advisor.chosen == old @advisor.chosen {
    every position in 0..outlooks.size { not is_due(old self, position, now) }
  } by {
    cases outlooks.get(@advisor.chosen else -1) else :unknown
  }

  prove is_fair_review(old self, @advisor, now)
  advice
}
