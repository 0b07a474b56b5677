// Bad, foreign and random datagrams, and floods of polls.
import tasks
import server/scenarios { udp_connect_to, wait }
import ../orders { Verb }
import ./helpers { blow, displays_port, field, give_order, one_sensor, sample, send, towered }

with scenarios

test "a bad sample is refused, and only the sensors' address takes samples" {
  one_sensor.play(() => {
    for bad in ["361 5", "-1 5", "90 -1", "90 250.1", "90 5.25", "90 nan", "90", "90 5 x"] {
      expect sample(bad) == "ERROR malformed\n"
    }

    expect send("sensor", "SAMPLE west 9223372036854775807 90 5") == "ERROR malformed\n"
    expect send("sensor", "SAMPLE east {Clock.now().ms()} 90 5") == "ERROR unknown_sensor\n"
    expect sample("90 5", age: 16s) == "ERROR too_old\n"
    expect sample("90 5", age: -2s) == "ERROR in_future\n"
    expect send("display", "SAMPLE west {Clock.now().ms()} 90 5") == ""
    expect field("27", "sensors") == "west:missing"

    datagram = "SAMPLE west {Clock.now().ms()} 90 5"
    expect send("sensor", datagram) == "OK\n"
    wait(1s)
    expect send("sensor", datagram) == "ERROR too_soon\n"
  })
}

test "a bad poll is refused, and anything else is ignored" {
  one_sensor.play(() => {
    expect send("display", "WIND 18 a7") == "ERROR unknown_runway runway=18 tag=a7\n"
    for bad in ["WIND", "WIND 27 a b", "WIND 27 a=b", "WIND 12345678901234567"] {
      expect send("display", bad) == "ERROR malformed\n"
    }

    for foreign in ["ERROR malformed", "REPORT runway=27", " ", "WIND 27{" ".repeat(250)}"] {
      expect send("display", foreign) == ""
    }

    expect send("display", "WIND 27").starts_with("REPORT")
  })
}

test "a request of 256 bytes is answered, and the sensors' address ignores anything else" {
  one_sensor.play(() => {
    expect send("display", "WIND 27".pad_end(256)).starts_with("REPORT")
    datagram = "SAMPLE west {Clock.now().ms()} 90 5"
    for foreign in [datagram.pad_end(257), "WIND 27", "OK", "ERROR malformed", " "] {
      expect send("sensor", foreign) == ""
    }

    expect send("sensor", datagram.pad_end(256)) == "OK\n"
  })
}

// Random bytes would seldom get past the first word.
type Datagram = reading(Age, Int, Int) | stamped(Int) | poll(List<u8>) | junk(List<u8>)
type Datagrams = List<Datagram> where it.size <= 8
type Age = Duration where -2s <= it <= 20s

test "no datagram stops the server" (datagrams: Datagrams) {
  one_sensor.play(() => {
    blow(["270 8", "275 9", "270 8"])
    for datagram in datagrams {
      bytes = match datagram {
        :reading(age, direction, speed) =>
          concat(["SAMPLE west {(Clock.now() - age).ms()} {direction} {speed}"])
        :stamped(time) => concat(["SAMPLE west {time} 90 5"])
        :poll(rest) => concat(["WIND ", rest])
        :junk(rest) => concat(["SAMPLE ", rest])
      }

      for client in ["sensor", "display"] { _ = send(client, bytes) }
    }

    blow(["280 7"])
    expect field("27", "runway") == "27"
  })
}

type OrderDatagrams = List<(Int, Verb, List<u8>)> where it.size <= 8

test "no datagram at the tower's address stops the server" (datagrams: OrderDatagrams) {
  towered.play(() => {
    for (number, verb, rest) in datagrams {
      word = verb.name.upper_ascii()
      _ = send("tower", concat(["ORDER ", rest]))
      _ = send("tower", concat(["ORDER {number} {word} ", rest]))
      _ = send("tower", "ORDER {number} {word} 27")
    }

    last = field("27", "last")?.to_int() else panic("a report has the last number")
    give_order(last + 1, "OPEN 27")
  })
}

// Polls from that many ports of one machine at once, and returns how many were answered.
fn flood(polls: Size) -> Int {
  tasks
    .map_index(polls, i => {
      udp_connect_to("display-{i}", displays_port)
      send("display-{i}", "WIND 27") != ""
    })
    .count(was_answered => was_answered)
}

test "a flood of polls from one machine is cut off, but not its samples or its later polls" {
  one_sensor.play(() => {
    since = Clock.monotonic()
    answered = flood(300)
    expect 200 <= answered <= 200 + (Clock.monotonic() - since) / 50ms
    expect sample("90 5") == "OK\n"
    wait(1s)
    expect field("27", "sensors") == "west:warming_up"
  })
}

test "a machine that has used up its polls gets 20 more each second" {
  one_sensor.play(() => {
    since = Clock.monotonic()
    first = flood(300)
    wait(5s)
    second = flood(300)
    expect second >= 100 and first + second <= 200 + (Clock.monotonic() - since) / 50ms
  })
}
