// Sensors that are slow, late or silent.
import server/scenarios { wait }
import ./helpers { no_verdict, roomy, send, wavering }

with scenarios

// 270/8 turns to 090/8 at second 30.
fn reversal(second: Int, turn: Int) -> Text {
  wavering(if second < 30 { 270 } else { 90 }, 8, turn)
}

// The sensor sends every `period` seconds, and dates each sample `lag` early. Returns the report
// for each second at which a display polls, up to 303.
fn poll_slow_sensor(period: Int, lag: Duration, is_polled: fn(Int) -> Bool) -> Map<Int, Text> {
  (began, date) = (Clock.monotonic(), Clock.now())
  var reports = Map<Int, Text>()
  for second in 0..=303 {
    wait(began + 1s * second - Clock.monotonic())
    if second % period == 0 {
      taken = date + 1s * second - lag
      expect send("sensor", "SAMPLE middle {taken.ms()} {reversal(second, second / period)}")
        == "OK\n"
    }

    if second >= 23 and is_polled(second) { reports[second] = send("display", "WIND 27") }
  }

  reports
}

test "the advice follows a sensor that's slow or late, however seldom the displays poll" {
  (period, lag, last_27, first_09) = each((15, 20ms, 238, 248), (10, 5s, 243, 263))
  interval = each(5, 280)
  roomy.play(() => {
    for second, report in poll_slow_sensor(period, lag, second => (second - 23) % interval == 0) {
      expect report.contains("sensors=middle:ok")
      if second <= last_27 { expect report.contains("advice=use:27") }
      if second >= first_09 { expect report.contains("advice=use:09") }
    }
  })
}

test "a poll that finds a late sensor stale gets no wind, and doesn't start the hold again" {
  roomy.play(() => {
    for second, report in poll_slow_sensor(10, 8s, second => second % 5 == 3) {
      if second % 10 == 8 {
        expect report.contains("wind=unavailable sensors=middle:stale {no_verdict}")
      } else if second <= 243 {
        expect report.contains("advice=use:27")
      } else if second >= 263 {
        expect report.contains("advice=use:09")
      }
    }
  })
}

test "a gap of more than stale between samples starts the hold again" {
  roomy.play(() => {
    expect roomy.watch(154, (_, second) => reversal(second, second))
      == [(0, "unavailable"), (10, "use:27")]
    expect roomy.watch(16, (_, _) => none) == [(0, "use:27"), (168 - 154, "unavailable")]
    expect roomy.watch_steady(200, 90, 8)
      == [(0, "unavailable"), (180 - 170, "use:27"), (360 - 170, "use:09")]
  })
}
