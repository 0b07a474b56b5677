import json

pub fn config_with(names: [Str], has_wet_limits: Bool = true) -> Config {
  runways = names.map(name => "\{\"name\": \"{name}\", \"heading\": 90, \"sensors\": [\"west\"]}")
  wet = if has_wet_limits { `, "wet_crosswind": 10, "wet_tailwind": 2` } else { "" }
  knots = "\"max_crosswind\": 15, \"max_tailwind\": 5{wet}"
  json.decode<Config>("\{\"runways\": [{runways.join(", ")}], \"knots\": \{{knots}}}")
}

pub fn order(number: Number, verb: Verb, runways: [Name]) -> Order {
  Order { number, digits: "{number}".size, verb, runways }
}

// Numbers the orders from 1.
pub fn given(commands: [(Verb, List<Name>)]) -> Orders {
  var orders = Orders()
  for (verb, runways) in commands {
    orders = orders.after(order(orders.last_number() + 1, verb, runways))
  }

  orders
}

test "an order's runways change together, and keep their other settings" {
  orders =
    given([(:wet, ["09", "18"]), (:close, ["09", "27"]), (:open, ["27", "27"]), (:dry, ["18"])])
  expect orders.closed.keys() == ["09"] and orders.wet.keys() == ["09"]
  expect orders.last_number() == 4 and orders.in_use is none
}

test "a runway is in use until the next USE, or until it's closed" {
  expect given([(:use, ["09"]), (:close, ["27"]), (:wet, ["09"])]).in_use == "09"
  expect given([(:use, ["09"]), (:use, ["27"])]).in_use == "27"
  expect given([(:use, ["09"]), (:close, ["27", "09"]), (:open, ["09"])]).in_use is none
}

test "a refusal gives the first reason that applies" {
  dry = config_with(["09", "27"], has_wet_limits: false)
  orders = given([(:close, ["27"])])
  expect orders.judge(order(each(0, 1, 3), :wet, ["99"]), dry) == :refused(:out_of_order)
  expect orders.judge(order(2, :wet, ["27", "99"]), dry) == :refused(:unknown_runway)
  expect orders.judge(order(2, :use, ["27"]), dry) == :refused(:closed)
  expect orders.judge(order(2, :wet, ["27"]), dry) == :refused(:no_wet_limits)
  expect orders.judge(order(2, :dry, ["27"]), dry) == :accepted
  expect Orders().judge(order(0, :open, ["27"]), dry) == :refused(:out_of_order)
}

test "only the last order, word for word, is a repeat" {
  layout = config_with(["09", "27"])
  last = order(1, :close, ["09", "27"])
  orders = Orders().after(last)
  expect orders.judge(last, layout) == :repeated
  for other in [
    order(1, :close, ["27", "09"]),
    order(1, :open, ["09", "27"]),
    Order { ..last, digits: 2 },
  ] {
    expect orders.judge(other, layout) == :refused(:out_of_order)
  }
}

test "orders fit a config unless it lacks what they've set" {
  orders = given([(each(Verb.close, :wet, :use), ["18"])])
  expect orders.fit(config_with(["27", "18"])) and not orders.fit(config_with(["27"]))
  expect orders.fit(config_with(["18"], has_wet_limits: false)) == orders.wet.is_empty()

  undone = given([(:wet, ["18"]), (:close, ["18"]), (:dry, ["18"]), (:open, ["18"])])
  expect undone.fit(config_with(["27"], has_wet_limits: false))
  expect undone.judge(order(4, :open, ["18"]), config_with(["27"])) == :repeated
}

type Script = List<(Verb, Bool)> where 1 <= it.size <= 6

test "however datagrams are repeated and overtaken, the orders take effect as they were given" (
  script: Script,
  arrivals: List<u8>,
) {
  layout = config_with(["09", "27"])
  var sent = List<Order>(), states = [Orders()] + List<Orders>()
  for (verb, is_09) in script {
    latest = states[sent.size]
    next = order(sent.size + 1, verb, [if is_09 { "09" } else { "27" }])
    if latest.judge(next, layout) is :accepted {
      states.push(latest.after(next))
      sent.push(next)
    }
  }

  var orders = Orders()
  for arrival in arrivals {
    next = sent[arrival % sent.size]
    last = orders.last_number()
    if orders.judge(next, layout) is :accepted { orders = orders.after(next) }
    expect orders.last_number() == last + if next.number == last + 1 { 1 } else { 0 }
    expect orders == states[orders.last_number()]
  }
}
