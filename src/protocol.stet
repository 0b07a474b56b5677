// The text of each datagram. README.md describes it.
must not panic

import ./advisor { Advice }
import ./airfield { Evidence, Outcome, Report, Standing, WindOutlook }
import ./compass { Degrees }
import ./config { Name }
import ./orders { Number, Order, Verb, Verdict }
import ./wind { Direction, Knots, Speed, Wind }

pub const max_request_size = 256

// The reply repeats the tag, so that a display can tell it from a late reply to an earlier poll.
pub data Poll { runway: Name, tag: Name? }

pub data Reading { sensor: Name, taken: Moment, wind: Wind }

// A datagram that isn't meant for us gets no reply, or two servers could answer each other forever.
pub type Request<T> = valid(T) | malformed | foreign

pub fn parse_poll(datagram: [u8]) -> Request<Poll> {
  claim terminates

  words = datagram.words().list()
  ["WIND", ..] = words else return :foreign
  :valid(poll_of(words[1..]) else return :malformed)
}

pub fn parse_reading(datagram: [u8]) -> Request<Reading> {
  claim terminates

  words = datagram.words().list()
  ["SAMPLE", ..] = words else return :foreign
  :valid(reading_of(words[1..]) else return :malformed)
}

pub fn parse_order(datagram: [u8]) -> Request<Order> {
  claim terminates

  words = datagram.words().list()
  ["ORDER", ..] = words else return :foreign
  :valid(order_of(words[1..]) else return :malformed)
}

fn poll_of(fields: [[u8]]) -> Poll? {
  match fields {
    [runway] => Poll { runway: try name_of(runway), tag: none }
    [runway, tag] => Poll { runway: try name_of(runway), tag: try name_of(tag) }
    else => none
  }
}

fn reading_of(fields: [[u8]]) -> Reading? {
  [sensor, taken, direction, speed] = fields else return none
  Reading {
    sensor: try name_of(sensor),
    taken: try Moment.checked_from_ms(try taken.parse_digits(10)),
    wind: Wind {
      direction: try Degrees.of(try direction.parse_digits(10)),
      speed: try Speed.of(try Knots.read(try speed.utf8())),
    },
  }
}

fn order_of(fields: [[u8]]) -> Order? {
  [number, verb_word, _, ..] = fields else return none
  verb = try verb_of(verb_word)
  var runways = List<Name>()
  for word in fields[2..] { runways.push(try name_of(word)) }
  if number.size > orders.max_digits or (verb is :use and runways.size > 1) { return none }
  Order { number: try Number.of(try number.parse_digits(10)), digits: number.size, verb, runways }
}

fn verb_of(word: [u8]) -> Verb? {
  match word {
    "CLOSE" => :close
    "OPEN" => :open
    "WET" => :wet
    "DRY" => :dry
    "USE" => :use
    else => none
  }
}

fn name_of(word: [u8]) -> Name? { Name.of(try word.utf8()) }

pub const malformed_reply = "ERROR malformed\n"

pub fn reading_reply(outcome: Outcome) -> Text {
  match outcome {
    :accepted => "OK\n"
    :unknown_sensor => "ERROR unknown_sensor\n"
    :refused(refusal) => "ERROR {refusal.name}\n"
  }
}

pub fn order_reply(order: Order, verdict: Verdict, last: Number) -> Text {
  match verdict {
    :accepted | :repeated => "OK order={order.number}\n"
    :refused(refusal) => "ERROR {refusal.name} order={order.number} last={last}\n"
  }
}

pub fn unknown_runway_reply(poll: Poll) -> Text { "ERROR unknown_runway {echo(poll)}\n" }

pub fn report_reply(poll: Poll, report: Report, has_tower: Bool = false) -> Text {
  claim terminates

  wind = if report.evidence is some(evidence) { wind_fields(evidence) } else { "wind=unavailable" }
  sensors = report.sensors.map(((name, health)) => "{name}:{health.name}").join(",")
  verdict = "limits={limits_text(report.outlook)} advice={advice_text(report.advice)}"
  standing = if has_tower { " {standing_fields(report.standing)}" } else { "" }
  "REPORT {echo(poll)} {wind} sensors={sensors} {verdict}{standing}\n"
}

fn standing_fields(standing: Standing) -> Text {
  status = if standing.is_closed { "closed" } else { "open" }
  surface = if standing.is_wet { "wet" } else { "dry" }
  in_use = if standing.in_use is some(runway) { " in_use={runway}" } else { "" }
  "status={status} surface={surface} last={standing.last}{in_use}"
}

fn echo(poll: Poll) -> Text {
  if poll.tag is some(tag) { "runway={poll.runway} tag={tag}" } else { "runway={poll.runway}" }
}

fn wind_fields(evidence: Evidence) -> Text {
  summary = evidence.summary
  [
    "wind={direction_text(summary.direction)}",
    "speed={summary.speed}",
    "gust={summary.gust?.text() else "none"}",
    "headwind={summary.headwind}",
    "crosswind={max(summary.crosswind, -summary.crosswind)}",
    "crosswind_from={side_of(summary.crosswind)}",
    "peak_crosswind={summary.peak_crosswind}",
    "peak_tailwind={summary.peak_tailwind}",
    "age={seconds_text(evidence.age)}",
    "oldest={seconds_text(evidence.oldest)}",
    "samples={evidence.samples}",
  ].join(" ")
}

fn direction_text(direction: Direction) -> Text {
  match direction {
    :calm => "calm"
    :variable => "variable"
    :from(degrees) => degrees.zero_pad(3)
  }
}

fn limits_text(outlook: WindOutlook) -> Str {
  match outlook {
    :usable(_, _) => "within"
    :beyond_limits(_) => "beyond"
    :unknown => "unavailable"
    :closed => panic("the type rules this out")
  }
}

fn advice_text(advice: Advice<Name>) -> Text {
  match advice {
    :use(runway) => "use:{runway}"
    :wait => "wait"
    :no_runway => "no_runway"
    :unavailable => "unavailable"
  }
}

fn side_of(crosswind: Knots) -> Str {
  if crosswind < 0 { "left" } else if crosswind > 0 { "right" } else { "none" }
}

// Rounds up to a tenth, so that evidence never looks fresher than it is.
fn seconds_text(age: Duration) -> Text {
  tenths = age.micros().ceil_div(100_000)
  "{tenths / 10}.{tenths % 10}"
}
