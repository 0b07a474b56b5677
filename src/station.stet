// The airfield and its calendar. Samples, polls and orders share the calendar, so that whichever
// comes first after a sleep is the one that finds it.
must not panic

import ./airfield { Airfield, Outcome, Report }
import ./calendar { Calendar, Glance, Present }
import ./config { Config }
import ./orders { Order, Orders }
import ./protocol { Reading }

pub type Station { airfield: Airfield, calendar: Calendar }

pub fn Station.new(config: Config, orders: Orders, glance: Glance) -> Station {
  proved require orders.fit(config)

  Station { airfield: Airfield.new(config, orders), calendar: Calendar(glance) }
}

// The date has jumped ahead by over a second, and by more than `stale`.
spec fn Station.finds_long_sleep(self, glance: Glance) -> Bool {
  lead = @calendar.lead_of(glance)
  lead >= 1001ms and lead > @airfield.config.seconds.stale
}

pub fn Station.record(edit self, reading: Reading, glance: Glance) -> Outcome {
  claim terminates

  // A sample that comes first after a long sleep doesn't make any sensor's old wind fresh.
  claim if (old self).finds_long_sleep(glance) { @airfield.needs_warm_up() }

  now = @catch_up(glance)
  @airfield.record(reading.sensor, reading.wind, now.date - reading.taken, now.time)
}

pub fn Station.report(edit self, runway: Str, glance: Glance) -> Report? {
  claim terminates

  // A poll that comes first after a long sleep is given no wind from before it, and no runway.
  claim if (old self).finds_long_sleep(glance) {
    @airfield.needs_warm_up()
      and if result is some(report) {
        report.evidence is none
          and report.advice == if @airfield.is_all_closed() { :no_runway } else { :unavailable }
      }
  }

  now = @catch_up(glance)
  @airfield.report(runway, now.time)
}

pub fn Station.orders(self) -> Orders { @airfield.orders }

pub fn Station.obey(edit self, order: Order, glance: Glance) {
  claim terminates

  // Finding a sleep doesn't change what becomes of the order.
  spec before = old @airfield.orders
  claim if before.judge(order, @airfield.config) is :accepted {
    @airfield.orders.follow(before, order)
  } else {
    identical(@airfield.orders, before)
  }

  // An order that comes first after a long sleep isn't reviewed by the wind from before it.
  claim if (old self).finds_long_sleep(glance) { @airfield.needs_warm_up() }

  now = @catch_up(glance)
  @airfield.obey(order, now.time)
}

fn Station.catch_up(edit self, glance: Glance) -> Present {
  now = @calendar.read(glance)
  if now.sleep is some(sleep) { @airfield.wake(sleep) }
  now
}
