// The text of each datagram. README.md describes it.
import ./config { Name, Runway }

pub const max_request_size = 256

// The reply repeats the tag, so that a display can tell it from a late reply to an earlier poll.
pub data Poll { runway: Name, tag: Name? }

// A datagram that isn't meant for us gets no reply, or two servers could answer each other forever.
pub type Request<T> = valid(T) | malformed | foreign

pub fn parse_poll(datagram: [u8]) -> Request<Poll> {
  match datagram.words().list() {
    ["WIND", runway] =>
      :valid(Poll { runway: parse_name(runway) else return :malformed, tag: none })
    ["WIND", runway, tag] => :valid(Poll {
      runway: parse_name(runway) else return :malformed,
      tag: parse_name(tag) else return :malformed,
    })
    ["WIND", ..] => :malformed
    else => :foreign
  }
}

fn parse_name(word: [u8]) -> Name? { Name.of(try word.utf8()) }

pub const malformed_reply = "ERROR malformed\n"

pub fn unknown_runway_reply(poll: Poll) -> Text { "ERROR unknown_runway {echo(poll)}\n" }

pub fn report_reply(poll: Poll) -> Text { "REPORT {echo(poll)} wind=unavailable\n" }

fn echo(poll: Poll) -> Text {
  if poll.tag is some(tag) { "runway={poll.runway} tag={tag}" } else { "runway={poll.runway}" }
}
