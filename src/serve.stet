// Receives datagrams and answers them.
import net
import tasks
import ./airfield { Airfield }
import ./protocol

pub shared port Tower = Airfield { record, report }

// Returns when it's canceled, or when a socket fails.
pub fn serve(sensors: net.Socket, displays: net.Socket) {
  _ = tasks.race(
    () => answer_each(sensors, answer_sensor),
    () => answer_each(displays, answer_display),
  )
}

fn answer_each(socket: net.Socket, answer: fn([u8]) -> Text?) {
  var datagram = List<u8>()
  while tasks.yield_now() {
    datagram.clear()
    match Udp.receive(socket, edit datagram, protocol.max_request_size) {
      // A reply that can't be sent is like one that's lost on the way.
      :ok(_, sender) => if answer(datagram) is some(reply) { _ = Udp.reply(socket, sender, reply) }
      :refused | :timed_out => {}
      :closed | :canceled | :malformed => return
    }
  }
}

fn answer_sensor(datagram: [u8]) -> Text? {
  match protocol.parse_reading(datagram) {
    :foreign => none
    :malformed => protocol.malformed_reply
    :valid(reading) => {
      age = Clock.now() - reading.taken
      protocol.reading_reply(Tower.record(reading.sensor, reading.wind, age, Clock.monotonic()))
    }
  }
}

fn answer_display(datagram: [u8]) -> Text? {
  match protocol.parse_poll(datagram) {
    :foreign => none
    :malformed => protocol.malformed_reply
    :valid(poll) => match Tower.report(poll.runway, Clock.monotonic()) {
      some(report) => protocol.report_reply(poll, report)
      none => protocol.unknown_runway_reply(poll)
    }
  }
}
