type UnixMs = Int where 0 <= it <= 10_000_000_000_000

test "a sample reads back as it was written" (wind: Wind, taken: UnixMs) {
  datagram = "SAMPLE west-1 {taken} {wind.direction.zero_pad(3)} {wind.speed}\r\n"
  reading = Reading { sensor: "west-1", taken: Moment.from_ms(taken), wind }
  expect parse_reading(datagram) == :valid(reading)
  expect parse_poll(datagram) is :foreign
}

test "no reply is taken for a request" (poll: Poll, outcome: Outcome, report: Report) {
  replies: List<Text> = [
    malformed_reply,
    reading_reply(outcome),
    unknown_runway_reply(poll),
    report_reply(poll, report),
  ]
  for reply in replies {
    expect parse_poll(reply) is :foreign and parse_reading(reply) is :foreign
  }
}

// Reads a report as a display would.
fn fields_of(reply: Str) -> Map<Text, Text> {
  expect reply.starts_with("REPORT ") and reply.find('\n') == reply.size - 1
  var fields = Map<Text, Text>()
  for word in reply.trim_prefix("REPORT ").words() {
    (name, value) = word.cut('=')
    expect not fields.has(name)
    fields[name] = value else panic("each field has a value")
  }

  fields
}

test "a report's verdicts read back, and one with no evidence has no figures" (
  poll: Poll,
  report: Report,
) {
  fields = fields_of(report_reply(poll, report))
  expect fields["runway"] == poll.runway and fields.get("tag") == poll.tag
  expect (fields["limits"] == "within") == (report.outlook is :usable(_, _))
  expect (fields["limits"] == "beyond") == (report.outlook is :beyond_limits(_))
  expect (fields["limits"] == "unavailable") == (report.outlook is :unknown)
  expect (fields["advice"] == "wait") == (report.advice is :wait)
  expect (fields["advice"] == "no_runway") == (report.advice is :no_runway)
  expect (fields["advice"] == "unavailable") == (report.advice is :unavailable)
  if report.advice is :use(runway) { expect fields["advice"] == "use:{runway}" }

  expect (fields["wind"] == "unavailable") == (report.evidence is none)
  if report.evidence is none {
    expect fields.keys().filter(name => name != "tag")
      == ["runway", "wind", "sensors", "limits", "advice"]
  }
}

const untouched = airfield.Standing { is_closed: false, is_wet: false, last: 0, in_use: none }

test "a report lists its sensors in order" {
  report = Report {
    evidence: none,
    outlook: :unknown,
    sensors: [("west", :stuck), ("east", :warming_up)],
    advice: :unavailable,
    standing: untouched,
  }

  expect fields_of(report_reply(Poll { runway: "27", tag: none }, report))["sensors"]
    == "west:stuck,east:warming_up"
}

// A sample leaves the window after ten minutes at most.
type Age = Duration where 0s <= it <= 10m

test "a report's figures read back" (summary: wind.Summary, samples: Size, age: Age, oldest: Age) {
  evidence = Evidence { summary, recent_headwind: 0, samples, age, oldest }
  report = Report {
    evidence,
    outlook: :beyond_limits(0),
    sensors: [],
    advice: :no_runway,
    standing: untouched,
  }

  fields = fields_of(report_reply(Poll { runway: "27", tag: none }, report))
  expect (fields["wind"] == "calm") == (summary.direction is :calm)
  expect (fields["wind"] == "variable") == (summary.direction is :variable)
  if summary.direction is :from(degrees) {
    expect fields["wind"].size == 3 and fields["wind"].to_int() == degrees
  }

  expect Knots.read(fields["speed"]) == summary.speed
  expect Knots.read(fields["gust"]) == summary.gust
  expect Knots.read(fields["headwind"]) == summary.headwind
  expect Knots.read(fields["peak_crosswind"]) == summary.peak_crosswind
  expect Knots.read(fields["peak_tailwind"]) == summary.peak_tailwind
  expect fields["samples"].to_int() == samples

  crosswind = Knots.read(fields["crosswind"]) else panic("the crosswind is a number")
  match fields["crosswind_from"] {
    "left" => expect crosswind > 0 and summary.crosswind == -crosswind
    "right" => expect crosswind > 0 and summary.crosswind == crosswind
    side => expect side == "none" and crosswind == 0 and summary.crosswind == 0
  }

  for (name, exact) in [("age", age), ("oldest", oldest)] {
    tenths = fields[name].replace(".", "").to_int() else panic("an age has one decimal")
    expect exact <= 100ms * tenths < exact + 100ms
  }
}

expect parse_poll(concat(["WIND ", [u8(0xff)]])) is :malformed
expect parse_reading("SAMPLE west -1 90 5") is :malformed
expect [seconds_text(0s), seconds_text(1us), seconds_text(15s)] == ["0.0", "0.1", "15.0"]
expect direction_text(:from(5)) == "005" and direction_text(:variable) == "variable"
