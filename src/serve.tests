import fake_net
import json
import net { fake_sender }

const one_runway = """
  \{ "runways": [\{ "name": "27", "heading": 270, "sensors": ["west"] }],
    "knots": \{ "max_crosswind": 15, "max_tailwind": 5 } }
  """

// Until the flood ends, another sample is always waiting, and each takes a millisecond to answer.
// A real flood, as in test/flood.py, only keeps that up on a machine with cores to spare.
type Flood { ends: MonotonicTime }

fn flooder() -> net.Peer { fake_sender([10, 0, 0, 1], 9000) }

Flood is Udp {
  forward listen,
    connect,
    connect_public,
    write,
    write_all,
    send,
    send_public,
    receive,
    reply_all,
    close

  fn receive_now(
    self,
    _socket: net.Socket,
    edit into: List<u8>,
    _max_bytes: Int,
  ) -> Udp.receive_now {
    if Clock.monotonic() >= @ends { return :empty }
    sample = "SAMPLE west {Clock.now().ms()} 270 4"
    into.extend(sample)
    :ok(sample.size, flooder())
  }

  fn reply(self, socket: net.Socket, to: net.Peer, bytes: [u8]) -> Udp.reply {
    if to != flooder() { return Udp.reply(socket, to, bytes) }
    _ = tasks.sleep(1ms)
    :sent
  }
}

fn ask(port: net.Port, request: Str) -> Text {
  :ok(socket) = Udp.connect("127.0.0.1", port) else panic("the network has no faults")
  _ = Udp.write(socket, request)
  var reply = List<u8>()
  _ = tasks.limit_waits(2s, () => Udp.receive(socket, edit reply, 2000))
  reply.utf8_lossy()
}

test "a poll is answered within 2 seconds, though a sample is always waiting" with fake_net {
  sensors = net.listen_udp("127.0.0.1", 9001)
  displays = net.listen_udp("127.0.0.1", 9000)
  ends = Clock.monotonic() + 5s
  tasks.cancel_when(
    () => {
      while Clock.monotonic() < ends {
        _ = ask(9001, "SAMPLE west {Clock.now().ms()} 270 4")  // This begins a turn.
        expect ask(9000, "WIND 27").starts_with("REPORT runway=27 ")
      }
    },
    () => {
      with Udp = Flood { ends } {
        serve(json.decode<Config>(one_runway), Orders(), sensors, displays, none)
      }
    },
  )
}
