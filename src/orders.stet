// The tower's orders: which are accepted, and what they set.
must not panic

import json { Json }
import ./config { Config, Name }

pub const max_digits = 9

pub type Number = Int where 0 <= it <= 999_999_999
pub type Verb = close | open | wet | dry | use

// `digits` counts the number's leading zeros too, so that equal orders are the same word for word.
pub data Order { number: Number, digits: Int, verb: Verb, runways: List<Name> }
  where if verb is :use { runways.size == 1 } else { runways.size >= 1 }

pub type Refusal = out_of_order | unknown_runway | closed | no_wet_limits | not_saved
pub type Verdict = accepted | repeated | refused(Refusal)

// What the accepted orders have set. Runways go by name, since this outlasts a change of config.
pub type Orders {
  pub readonly closed: Set<Name> = Set(),
  pub readonly wet: Set<Name> = Set(),
  pub readonly in_use: Name? = none,
  pub readonly last: Order? = none,
}
  claim if @in_use is some(name) { not @closed.has(name) }

pub Orders is Json { is_saved = true }

pub fn Orders.new() -> Orders { Orders {} }

pub fn Orders.last_number(self) -> Number { @last?.number else 0 }

// The last order may name a runway that has since gone, as long as it left nothing set there.
pub fn Orders.fit(self, config: Config) -> Bool {
  @closed.all(name => config.has_runway(name))
    and @wet.all(name => config.has_runway(name))
    and (@wet.is_empty() or config.knots.has_wet())
    and if @in_use is some(name) { config.has_runway(name) } else { true }
}

// Whether the order can be saved is left to the caller.
pub fn Orders.judge(self, order: Order, config: Config) -> Verdict {
  spec is_next = order.number == (@last?.number else 0) + 1
  spec are_known = every name in order.runways {
    any runway in config.runways { runway.name == name }
  }

  spec uses_closed = order.verb is :use and @closed.has(order.runways[0])
  spec lacks_limits = order.verb is :wet and config.knots.wet_crosswind is none

  claim (result is :repeated) == (@last == order)
  claim (result is :accepted) == (is_next and are_known and not uses_closed and not lacks_limits)
  claim if result is :refused(refusal) {
    match refusal {
      :out_of_order => not is_next
      :unknown_runway => is_next and not are_known
      :closed => is_next and are_known and uses_closed
      :no_wet_limits => is_next and are_known and lacks_limits
      :not_saved => false
    }
  }

  if @last == order { return :repeated }
  if order.number != @last_number() + 1 { return :refused(:out_of_order) }
  if not order.runways.all(name => config.has_runway(name)) { return :refused(:unknown_runway) }
  if order.verb is :use and @closed.has(order.runways[0]) { return :refused(:closed) }
  if order.verb is :wet and not config.knots.has_wet() { return :refused(:no_wet_limits) }
  :accepted
}

// The order adds its runways to the set, or removes them, or else leaves it alone.
spec fn is_updated(
  after: Set<Name>,
  before: Set<Name>,
  order: Order,
  adds: Verb,
  removes: Verb,
) -> Bool {
  every name: Name {
    is_changed = order.runways.has(name) and (order.verb == adds or order.verb == removes)
    after.has(name) == if is_changed { order.verb == adds } else { before.has(name) }
  }
}

// The order is the last, its runways have all changed, and nothing else has.
pub spec fn Orders.follow(self, before: Orders, order: Order) -> Bool {
  @last == order
    and is_updated(@closed, before.closed, order, adds: :close, removes: :open)
    and is_updated(@wet, before.wet, order, adds: :wet, removes: :dry)
    and if order.verb is :use {
      @in_use == order.runways[0]
    } else if before.in_use is some(name) and @closed.has(name) {
      @in_use is none
    } else {
      @in_use == before.in_use
    }
}

// What's set once the order is accepted.
pub fn Orders.after(take self, order: Order) -> Orders {
  require not (order.verb is :use and @closed.has(order.runways[0]))
  claim result.follow(old self, order)

  named = Set.of(order.runways)
  match order.verb {
    :close => Orders {
      ..self,
      closed: @closed.union(named),
      in_use: if @in_use is some(name) and named.has(name) { none } else { @in_use },
      last: order,
    }
    :open => Orders { ..self, closed: @closed.difference(named), last: order }
    :wet => Orders { ..self, wet: @wet.union(named), last: order }
    :dry => Orders { ..self, wet: @wet.difference(named), last: order }
    :use => Orders { ..self, in_use: order.runways[0], last: order }
  }
}
