// What the scenes share. A scene runs the real main on a simulated network, disk and clock.
import net
import server/scenarios { read_file_bytes, run_command, udp_connect_to, wait, write_bytes }
import ../main
import ../wind { Knots }

pub const displays_port: net.Port = 8090
pub const sensors_port: net.Port = 8091
pub const tower_port: net.Port = 8092

pub const plain_options =
  "--config airfield.json --sensors 127.0.0.1:8091 --displays 127.0.0.1:8090"

pub fn tower_options(state: Str = "orders") -> Text {
  "{plain_options} --tower 127.0.0.1:8092 --state {state}"
}

// A server's options and config. A setting that's none is left out of the config.
pub data Setup {
  runways: List<(Text, Int, Text)>,  // each with its heading and its one sensor
  options: Text = plain_options,
  calm_runway: Text? = none,
  max_crosswind: Knots = 15,
  max_tailwind: Knots = 5,
  wet_crosswind: Knots? = none,
  wet_tailwind: Knots? = none,
  change_margin: Knots? = none,
  light_wind: Knots? = none,
  window: Int? = none,
  stale: Int? = none,
  warm_up: Int? = none,
  stuck: Int? = none,
  hold: Int? = none,
}

pub const one_sensor = Setup { runways: [("09", 90, "west"), ("27", 270, "west")] }
pub const two_sensors = Setup { runways: [("09", 90, "west"), ("27", 270, "east")] }
pub const crossing = Setup { runways: [("27", 270, "middle"), ("36", 360, "middle")] }

// Two strips and a tower, with wet limits.
pub const towered = Setup {
  runways: [
    ("09", 90, "middle"),
    ("27", 270, "middle"),
    ("18", 180, "middle"),
    ("36", 360, "middle"),
  ],
  options: tower_options(),
  wet_crosswind: 10,
  wet_tailwind: 2,
}

// The same with no wet limits, and with room for a tailwind that isn't light.
pub const roomy = Setup { ..towered, max_tailwind: 10, wet_crosswind: none, wet_tailwind: none }

// The text of airfield.json.
pub fn Setup.config(self) -> Text {
  runways = @runways.map(((name, heading, sensor)) => {
    "\{ \"name\": \"{name}\", \"heading\": {heading}, \"sensors\": [\"{sensor}\"] }"
  })

  knots = json_object<Knots>([
    ("max_crosswind", @max_crosswind),
    ("max_tailwind", @max_tailwind),
    ("wet_crosswind", @wet_crosswind),
    ("wet_tailwind", @wet_tailwind),
    ("change_margin", @change_margin),
    ("light_wind", @light_wind),
  ])
  seconds = json_object<Int>([
    ("window", @window),
    ("stale", @stale),
    ("warm_up", @warm_up),
    ("stuck", @stuck),
    ("hold", @hold),
  ])
  json_object<Text>([
    ("runways", "[{runways.join(", ")}]"),
    ("calm_runway", @calm_runway.map(name => "\"{name}\"")),
    ("knots", knots),
    ("seconds", seconds),
  ]) else panic("there are runways")
}

// Returns none if no member has a value.
fn json_object<T: Shown + Copy>(members: [(Str, T?)]) -> Text? {
  given = members.filter_map(((name, value)) => "\"{name}\": {try value}")
  if given.is_empty() { none } else { "\{ {given.join(", ")} }" }
}

// The scene has the clients "sensor", "display" and "tower", and `start([])` starts the server.
pub fn Setup.play(self, autostart: Bool = true, scene: fn()) {
  scenarios.run(
    main.main,
    autostart,
    settings: @options.words().list(),
    files: [("airfield.json", @config())],
    () => {
      udp_connect_to("sensor", sensors_port)
      udp_connect_to("display", displays_port)
      udp_connect_to("tower", tower_port)
      scene()
    },
  )
}

// The scene begins after 130 seconds of that wind, in which only `first` was advised.
pub fn Setup.play_after(self, direction: Int, speed: Knots, first: Str = "27", scene: fn()) {
  @play(() => {
    expect @watch_steady(130, direction, speed) == [(0, "unavailable"), (10, "use:{first}")]
    scene()
  })
}

// Tries a first start, on a machine that has only the config.
pub fn Setup.expect_failed_start(self, reason: Str, exit_code: u8 = 2) {
  @play(autostart: false, () => expect_exit(@options, reason, exit_code))
}

// Runs the server, which has to exit for that reason and leave the state file as it was. With an
// exit code of 2, it mustn't have said that it's ready.
pub fn expect_exit(options: Str, reason: Str, exit_code: u8 = 2) {
  before = read_file_bytes("orders")
  result = run_command(options)
  expect result.exit_code == exit_code and result.stderr.contains(reason)
  if exit_code == 2 { expect result.stdout == "" }
  expect read_file_bytes("orders") == before
}

// Sends one datagram, and returns the reply, which is empty if there's none.
pub fn send(client: Str, datagram: [u8]) -> Text {
  write_bytes(client, datagram, 100ms).bytes().utf8_lossy()
}

pub fn give_order(number: Int, command: Str) {
  expect send("tower", "ORDER {number} {command}") == "OK order={number}\n"
}

// Sends a sample from the sensor `west`, and returns the reply.
pub fn sample(wind: Str, age: Duration = 0s) -> Text {
  send("sensor", "SAMPLE west {(Clock.now() - age).ms()} {wind}\n")
}

// Sends each wind in turn from `west`, five seconds apart.
pub fn blow(winds: [Str]) {
  for wind in winds {
    wait(5s)
    expect sample(wind) == "OK\n"
  }
}

// It alternates around that wind, so that nothing sticks.
pub fn wavering(direction: Int, speed: Knots, second: Int) -> Text {
  if second % 2 == 0 { return "{direction - 1} {speed - 0.1}" }
  "{(direction + 1) % 360} {speed + 0.1}"
}

pub const no_verdict = "limits=unavailable advice=unavailable"

// Polls, and returns one field of the report.
pub fn field(runway: Str, name: Str) -> Text? {
  words = send("display", "WIND {runway}").words().list()
  words.filter_map(word => word.strip_prefix("{name}=")).first()
}

// Polls, and returns the report from `limits` on.
pub fn ending(runway: Str) -> Text {
  rest = send("display", "WIND {runway}").cut_text(" limits=").1 else panic("a report has limits")
  "limits={rest.trim_suffix("\n")}"
}

// Each second, every sensor sends its wind unless that's none, and then a display polls. Returns
// each advice with the second when it began.
pub fn Setup.watch(self, seconds: Int, wind_at: fn(Str, Int) -> Text?) -> List<(Int, Text)> {
  sensors = Set.of(@runways.map(((_, _, sensor)) => sensor))
  began = Clock.monotonic()
  var changes = List<(Int, Text)>()
  for second in 0..seconds {
    for sensor in sensors {
      wind = wind_at(sensor, second) else continue
      expect send("sensor", "SAMPLE {sensor} {Clock.now().ms()} {wind}") == "OK\n"
    }

    advice = field("27", "advice") else panic("a report has advice")
    if changes.last()?.1 != advice { changes.push((second, advice)) }
    wait(began + 1s * (second + 1) - Clock.monotonic())
  }

  changes
}

pub fn Setup.watch_steady(
  self,
  seconds: Int,
  direction: Int,
  speed: Knots,
  silent: [Str] = [],
) -> List<(Int, Text)> {
  @watch(seconds, (sensor, second) => {
    if silent.has(sensor) { none } else { wavering(direction, speed, second) }
  })
}
