// Starting and stopping the server. Its other scenes are in scenes/, in a file for each subject.
import server/scenarios { checkpoint, send_sigterm }
import ./scenes/helpers { Setup, one_sensor, plain_options, roomy }

with scenarios

test "a missing option stops the server from starting" {
  options = "--config airfield.json --sensors 127.0.0.1:8091"
  Setup { ..one_sensor, options }.expect_failed_start("--displays")
}

test "--tower and --state come together or not at all" {
  options = "{plain_options} {each("--tower 127.0.0.1:8092", "--state orders")}"
  Setup { ..one_sensor, options }.expect_failed_start("together")
}

test "a bad config stops the server from starting" {
  Setup { runways: [("09", 900, "west")] }.expect_failed_start("heading must be 0 to 360")
}

test "a bad calm_runway or light_wind stops the server from starting" {
  (setup, reason) = each(
    (Setup { ..roomy, calm_runway: "99" }, "calm_runway must be one of the runways"),
    (Setup { ..roomy, calm_runway: "27", light_wind: 0 }, "light_wind: must be over 0"),
  )
  setup.expect_failed_start(reason)
}

test "SIGTERM stops the server at once" {
  one_sensor.play(() => {
    since = checkpoint()
    send_sigterm()
    expect since.exit_codes() == [0] and checkpoint().at - since.at < 1000
  })
}

test "a socket that fails stops the server with exit code 1" {
  Udp.receive.answer_next(:closed)
  one_sensor.expect_failed_start("a socket failed", exit_code: 1)
}
