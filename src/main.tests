// These tests run the real main on a simulated network and clock.
import server/scenarios { checkpoint, run_command, send_sigterm, udp_connect_to, write_bytes }

with scenarios

const displays_port: net.Port = 8090
const arguments = "--config airfield.json --displays 127.0.0.1:8090"

const one_strip = """
  "runways": [
    \{ "name": "09", "heading": 90, "sensors": ["west"] },
    \{ "name": "27", "heading": 270, "sensors": ["west"] }
  ]
  """

fn with_server(scene: fn()) {
  scenarios.run(
    main,
    settings: arguments.words().list(),
    files: [("airfield.json", "\{ {one_strip} }")],
    () => {
      udp_connect_to("display", displays_port)
      scene()
    },
  )
}

// Sends one datagram, and returns the reply, which is empty if there's none.
fn send(client: Str, datagram: [u8]) -> Text {
  write_bytes(client, datagram, 100ms).bytes().utf8_lossy()
}

test "with no readings, the wind is unavailable" {
  with_server(() => {
    expect send("display", "WIND 27\n") == "REPORT runway=27 wind=unavailable\n"
    expect send("display", "WIND 09 a7") == "REPORT runway=09 tag=a7 wind=unavailable\n"
  })
}

test "a bad poll is refused, and anything else is ignored" {
  with_server(() => {
    expect send("display", "WIND 18 a7") == "ERROR unknown_runway runway=18 tag=a7\n"
    for bad in ["WIND", "WIND 27 a b", "WIND 27 a=b", "WIND 12345678901234567"] {
      expect send("display", bad) == "ERROR malformed\n"
    }

    for foreign in ["ERROR malformed", "REPORT runway=27", " ", "WIND 27{" ".repeat(250)}"] {
      expect send("display", foreign) == ""
    }

    expect send("display", "WIND 27").starts_with("REPORT")
  })
}

test "a bad config stops the server from starting" {
  config = `{"runways": [{"name": "09", "heading": 900, "sensors": ["west"]}]}`
  scenarios.run(main, autostart: false, files: [("airfield.json", config)], () => {
    result = run_command(arguments)
    expect result.exit_code == 2 and result.stderr.contains("heading must be 0 to 360")
  })
}

test "SIGTERM stops the server at once" {
  with_server(() => {
    since = checkpoint()
    send_sigterm()
    expect since.exit_codes() == [0] and checkpoint().at - since.at < 1000
  })
}
