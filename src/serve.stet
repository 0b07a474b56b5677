// Receives datagrams and answers them.
import net
import tasks
import server/rate
import ./airfield { Airfield }
import ./calendar { Calendar, Glance }
import ./protocol

// A report is many times the size of its poll, and a poll's address can be forged. This limits what
// can be aimed at any one machine, and keeps one display from crowding out the rest.
const polls = rate.Rate { name: "polls", n: 20, per: 1s, burst: 200 }

pub shared port Tower = Airfield { record, report }

// Returns when it's canceled, or when a socket fails.
pub fn serve(sensors: net.Socket, displays: net.Socket) {
  _ = tasks.race(() => answer_sensors(sensors), () => answer_each(displays, answer_display))
}

fn answer_sensors(socket: net.Socket) {
  var calendar = Calendar(read_clocks())
  answer_each(socket, (datagram, _) => answer_sensor(datagram, edit calendar))
}

fn read_clocks() -> Glance {
  before = Clock.monotonic()
  date = Clock.now()
  Glance { before, date, after: Clock.monotonic() }
}

fn answer_each(socket: net.Socket, answer: fn([u8], net.Peer) -> Text?) {
  var datagram = List<u8>()
  while tasks.yield_now() {
    datagram.clear()
    match Udp.receive(socket, edit datagram, protocol.max_request_size) {
      :ok(_, sender) => {
        reply = answer(datagram, sender) else continue
        _ = Udp.reply(socket, sender, reply)  // If this fails, it's like a reply that was lost.
      }
      :refused | :timed_out => {}
      :closed | :canceled | :malformed => return
    }
  }
}

fn answer_sensor(datagram: [u8], edit calendar: Calendar) -> Text? {
  match protocol.parse_reading(datagram) {
    :foreign => none
    :malformed => protocol.malformed_reply
    :valid(reading) => {
      glance = read_clocks()
      age = calendar.read(glance) - reading.taken
      protocol.reading_reply(Tower.record(reading.sensor, reading.wind, age, glance.after))
    }
  }
}

fn answer_display(datagram: [u8], sender: net.Peer) -> Text? {
  endpoint = try sender.endpoint()
  if not rate.spend(polls, "{endpoint.address}", 1) { return none }
  match protocol.parse_poll(datagram) {
    :foreign => none
    :malformed => protocol.malformed_reply
    :valid(poll) => match Tower.report(poll.runway, Clock.monotonic()) {
      some(report) => protocol.report_reply(poll, report)
      none => protocol.unknown_runway_reply(poll)
    }
  }
}
