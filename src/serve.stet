// Receives datagrams and answers them.
import net
import tasks
import ./config { Config }
import ./protocol

// Returns when it's canceled, or when the socket fails.
pub fn serve_displays(socket: net.Socket, config: Config) {
  answer_each(socket, datagram => answer_display(datagram, config))
}

fn answer_each(socket: net.Socket, answer: fn([u8]) -> Text?) {
  var datagram = List<u8>()
  while tasks.yield_now() {
    datagram.clear()
    match Udp.receive(socket, edit datagram, protocol.max_request_size) {
      // A reply that can't be sent is like one that's lost on the way.
      :ok(_, sender) => if answer(datagram) is some(reply) { _ = Udp.reply(socket, sender, reply) }
      :refused | :timed_out => {}
      :closed | :canceled | :malformed => return
    }
  }
}

fn answer_display(datagram: [u8], config: Config) -> Text? {
  match protocol.parse_poll(datagram) {
    :foreign => none
    :malformed => protocol.malformed_reply
    :valid(poll) => {
      if config.find_runway(poll.runway) is none { return protocol.unknown_runway_reply(poll) }
      protocol.report_reply(poll)
    }
  }
}
