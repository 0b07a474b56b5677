// Obeys the tower's orders.
part of airfield

fn Airfield.judge(self, order: Order) -> Verdict { @orders.judge(order, @config) }

// Carries out the order if it's accepted.
pub fn Airfield.obey(edit self, order: Order, now: MonotonicTime) {
  claim terminates
  claim identical(@sensors, old @sensors) and @config == old @config

  // An accepted order takes effect, and the advice is then reviewed by the usual rules.
  claim if (old self).judge(order) is :accepted {
    any ordered: Airfield {
      has_taken(old self, ordered, order)
        and has_reviewed(ordered, self, now)
        and identical(@orders, ordered.orders)
    }
  } else {
    identical(self, old self)
  }

  // An order that's repeated or overtaken undoes nothing.
  claim if order.number <= (old @orders).last_number() { identical(self, old self) }
  claim @orders.last_number() >= (old @orders).last_number()

  if @judge(order) is not :accepted { return }
  @take_order(order)
  _ = @review(now)
}

fn Airfield.take_order(edit self, order: Order) {
  proved require @judge(order) is :accepted
  claim has_taken(old self, self, order)

  @orders = @orders.after(order)
  if order.verb is :use {
    @advisor.choose(@config.find_runway(order.runways[0]))
  } else if @advisor.chosen is some(chosen) and @orders.closed.has(@config.runways[chosen].name) {
    @advisor.choose(none)
  }
}
