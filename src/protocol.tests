type UnixMs = Int where 0 <= it <= 10_000_000_000_000

test "a sample reads back as it was written" (wind: Wind, taken: UnixMs) {
  datagram = "SAMPLE west-1 {taken} {wind.direction.zero_pad(3)} {wind.speed}\r\n"
  reading = Reading { sensor: "west-1", taken: Moment.from_ms(taken), wind }
  expect parse_reading(datagram) == :valid(reading)
  expect parse_poll(datagram) is :foreign
}

type Runways = List<Name> where it.size >= 1

test "an order reads back as it was written" (number: Number, verb: Verb, names: Runways) {
  runways = if verb is :use { names[..1] } else { names[..] }
  written = number.zero_pad(each(1, 9))
  datagram = "ORDER  {written} {verb.name.upper_ascii()} {runways.join(" ")}\r\n"
  expect parse_order(datagram) == :valid(Order { number, digits: written.size, verb, runways })
  expect parse_poll(datagram) is :foreign and parse_reading(datagram) is :foreign
}

test "an order needs up to nine digits, a verb and the right number of names" {
  for bad in [
    "",
    "1",
    "1 CLOSE",
    "1 USE",
    "1 USE 27 36",
    "1 USE 27 27",
    "1 close 27",
    "1 SHUT 27",
    "CLOSE 27",
    "-1 OPEN 27",
    "+1 OPEN 27",
    "1.0 OPEN 27",
    "1_0 OPEN 27",
    "1000000000 OPEN 27",
    "0000000001 OPEN 27",
    "1 WET 27 a=b",
    "1 DRY 12345678901234567",
  ] {
    expect parse_order("ORDER {bad}") is :malformed
  }

  expect parse_order(each("", "order 1 USE 27", "ORDERS 1 USE 27", "WIND 27")) is :foreign
}

test "an order's reply has its number, without leading zeros" {
  order = Order { number: 7, digits: 3, verb: :use, runways: ["27"] }
  expect order_reply(order, each(Verdict.accepted, :repeated), last: 7) == "OK order=7\n"
  expect order_reply(order, :refused(:not_saved), last: 6) == "ERROR not_saved order=7 last=6\n"
}

test "no reply is taken for a request" (
  poll: Poll,
  outcome: Outcome,
  report: Report,
  verdict: Verdict,
) {
  replies: List<Text> = [
    malformed_reply,
    reading_reply(outcome),
    unknown_runway_reply(poll),
    report_reply(poll, report),
    order_reply(orders.order(1, :use, [poll.runway]), verdict, last: 0),
  ]
  for reply in replies {
    expect parse_poll(reply) is :foreign and parse_reading(reply) is :foreign
    expect parse_order(reply) is :foreign
  }
}

// Reads a report as a display would.
fn fields_of(reply: Str) -> Map<Text, Text> {
  expect reply.starts_with("REPORT ") and reply.find('\n') == reply.size - 1
  var fields = Map<Text, Text>()
  for word in reply.trim_prefix("REPORT ").words() {
    (name, value) = word.cut('=')
    expect not fields.has(name)
    fields[name] = value else panic("each field has a value")
  }

  fields
}

test "a report's verdicts read back, and one with no evidence has no figures" (
  poll: Poll,
  report: Report,
) {
  fields = fields_of(report_reply(poll, report))
  expect fields["runway"] == poll.runway and fields.get("tag") == poll.tag
  expect (fields["limits"] == "within") == (report.outlook is :usable(_, _))
  expect (fields["limits"] == "beyond") == (report.outlook is :beyond_limits(_))
  expect (fields["limits"] == "unavailable") == (report.outlook is :unknown)
  expect (fields["advice"] == "wait") == (report.advice is :wait)
  expect (fields["advice"] == "no_runway") == (report.advice is :no_runway)
  expect (fields["advice"] == "unavailable") == (report.advice is :unavailable)
  if report.advice is :use(runway) { expect fields["advice"] == "use:{runway}" }

  expect (fields["wind"] == "unavailable") == (report.evidence is none)
  if report.evidence is none {
    expect fields.keys().filter(name => name != "tag")
      == ["runway", "wind", "sensors", "limits", "advice"]
  }
}

test "with a tower, a report is the same but for what the orders have set" (
  poll: Poll,
  report: Report,
) {
  reply = report_reply(poll, report, has_tower: true)
  expect reply.starts_with("{report_reply(poll, report).trim_end()} status=")
  fields = fields_of(reply)
  expect fields["status"] == if report.standing.is_closed { "closed" } else { "open" }
  expect fields["surface"] == if report.standing.is_wet { "wet" } else { "dry" }
  expect fields["last"].to_int() == report.standing.last
  expect fields.get("in_use") == report.standing.in_use
}

const untouched = Standing { is_closed: false, is_wet: false, last: 0, in_use: none }

test "a report lists its sensors in order" {
  report = Report {
    evidence: none,
    outlook: :unknown,
    sensors: [("west", :stuck), ("east", :warming_up)],
    advice: :unavailable,
    standing: untouched,
  }

  expect fields_of(report_reply(Poll { runway: "27", tag: none }, report))["sensors"]
    == "west:stuck,east:warming_up"
}

// A sample leaves the window after ten minutes at most.
type Age = Duration where 0s <= it <= 10m

test "a report's figures read back" (summary: wind.Summary, samples: Size, age: Age, oldest: Age) {
  evidence = Evidence { summary, recent_headwind: 0, samples, age, oldest }
  report = Report {
    evidence,
    outlook: :beyond_limits(0),
    sensors: [],
    advice: :no_runway,
    standing: untouched,
  }

  fields = fields_of(report_reply(Poll { runway: "27", tag: none }, report))
  expect (fields["wind"] == "calm") == (summary.direction is :calm)
  expect (fields["wind"] == "variable") == (summary.direction is :variable)
  if summary.direction is :from(degrees) {
    expect fields["wind"].size == 3 and fields["wind"].to_int() == degrees
  }

  expect Knots.read(fields["speed"]) == summary.speed
  expect Knots.read(fields["gust"]) == summary.gust
  expect Knots.read(fields["headwind"]) == summary.headwind
  expect Knots.read(fields["peak_crosswind"]) == summary.peak_crosswind
  expect Knots.read(fields["peak_tailwind"]) == summary.peak_tailwind
  expect fields["samples"].to_int() == samples

  crosswind = Knots.read(fields["crosswind"]) else panic("the crosswind is a number")
  match fields["crosswind_from"] {
    "left" => expect crosswind > 0 and summary.crosswind == -crosswind
    "right" => expect crosswind > 0 and summary.crosswind == crosswind
    side => expect side == "none" and crosswind == 0 and summary.crosswind == 0
  }

  for (name, exact) in [("age", age), ("oldest", oldest)] {
    tenths = fields[name].replace(".", "").to_int() else panic("an age has one decimal")
    expect exact <= 100ms * tenths < exact + 100ms
  }
}

expect parse_poll(concat(["WIND ", [u8(0xff)]])) is :malformed
expect parse_reading("SAMPLE west -1 90 5") is :malformed
expect [seconds_text(0s), seconds_text(1us), seconds_text(15s)] == ["0.0", "0.1", "15.0"]
expect direction_text(:from(5)) == "005" and direction_text(:variable) == "variable"
