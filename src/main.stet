// A UDP server that summarizes the wind for each runway, and advises which runway to use.
must only panic explicitly

import cli
import io
import net
import serving
import settings
import tasks
import ./config { Config }
import ./orders { Orders }
import ./serve { Tower }
import ./startup

data Options is cli.Cli {
  config: cli.File,       // the airfield, in JSON
  sensors: net.Address,   // where sensors send samples
  displays: net.Address,  // where displays poll
  tower: net.Address?,    // where the tower sends orders
  state: cli.File?,       // where the orders are saved
} where (tower is none) == (state is none), "--tower and --state come together or not at all"

// The exit code is 0 after SIGTERM, 2 for a bad option, config or state file, and 1 for any other
// failure.
fn main() -> u8 {
  options = cli.read<Options>("runway-wind") catch e { return cli.report(e) }
  config = settings.json_file<Config>(options.config.path())
  saved = if options.state is some(file) {
    startup.load_orders(file.path(), config) catch e { return io.report(2, "runway-wind: {e}") }
  } else {
    Orders()
  }

  _serving = serving.begin()
  sensors = net.listen_udp(options.sensors.host, options.sensors.port)
  displays = net.listen_udp(options.displays.host, options.displays.port)
  tower = if options.tower is some(address) and options.state is some(file) {
    Tower { socket: net.listen_udp(address.host, address.port), state: file.path() }
  } else {
    none
  }

  Console.line("ready")

  was_told_to_stop = tasks.cancel_when(
    () => {
      serve.serve(config, saved, sensors, displays, tower)
      tasks.is_canceled()
    },
    () => { _ = Signal.wait_for_term() },
  )
  if was_told_to_stop { 0 } else { io.report(1, "runway-wind: a socket failed") }
}
