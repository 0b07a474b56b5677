// Sensors that are slow, late or silent.
import server/scenarios { wait }
import ./helpers { Setup, no_verdict, roomy, send, two_sensors, wavering }

with scenarios

// 270/8 turns to 090/8 at second 30.
fn reversal(second: Int, turn: Int) -> Text {
  wavering(if second < 30 { 270 } else { 90 }, 8, turn)
}

// The sensor sends every `period` seconds, and dates each sample `lag` early. `wind_at` is given
// the second and how many samples came before. Returns the report for each second, from 23, at
// which a display polls.
fn poll_slow_sensor(
  period: Int,
  lag: Duration,
  until: Int = 303,
  is_polled: fn(Int) -> Bool,
  wind_at: fn(Int, Int) -> Text,
) -> Map<Int, Text> {
  (began, date) = (Clock.monotonic(), Clock.now())
  var reports = Map<Int, Text>()
  for second in 0..=until {
    wait(began + 1s * second - Clock.monotonic())
    if second % period == 0 {
      taken = date + 1s * second - lag
      expect send("sensor", "SAMPLE middle {taken.ms()} {wind_at(second, second / period)}")
        == "OK\n"
    }

    if second >= 23 and is_polled(second) { reports[second] = send("display", "WIND 27") }
  }

  reports
}

test "the advice follows a sensor that's slow or late, however seldom the displays poll" {
  (period, lag, last_27, first_09) = each((15, 20ms, 238, 248), (10, 5s, 243, 263))
  interval = each(5, 280)
  roomy.play(() => {
    reports = poll_slow_sensor(period, lag, second => (second - 23) % interval == 0, reversal)
    for second, report in reports {
      expect report.contains("sensors=middle:ok")
      if second <= last_27 { expect report.contains("advice=use:27") }
      if second >= first_09 { expect report.contains("advice=use:09") }
    }
  })
}

test "a poll that finds a late sensor stale gets no wind, and doesn't start the hold again" {
  roomy.play(() => {
    for second, report in poll_slow_sensor(10, 8s, second => second % 5 == 3, reversal) {
      if second % 10 == 8 {
        expect report.contains("wind=unavailable sensors=middle:stale {no_verdict}")
      } else if second <= 243 {
        expect report.contains("advice=use:27")
      } else if second >= 263 {
        expect report.contains("advice=use:09")
      }
    }
  })
}

test "a gap of more than stale between samples starts the hold again" {
  roomy.play(() => {
    expect roomy.watch(154, (_, second) => reversal(second, second))
      == [(0, "unavailable"), (10, "use:27")]
    expect roomy.watch(16, (_, _) => none) == [(0, "use:27"), (168 - 154, "unavailable")]
    expect roomy.watch_steady(200, 90, 8)
      == [(0, "unavailable"), (180 - 170, "use:27"), (360 - 170, "use:09")]
  })
}

test "a late sensor brings back the calm-wind runway, unless the lull has ended" {
  has_ended = each(false, true)
  Setup { ..roomy, calm_runway: "27" }.play(() => {
    reports = poll_slow_sensor(
      10,
      8s,
      until: 393,
      second => second % 10 == 3,
      (second, turn) => {
        is_lull = second >= 30 and not (has_ended and second >= 180)
        wavering(90, if is_lull { 2 } else { 8 }, turn)
      },
    )

    for second, report in reports {
      if has_ended or second <= 233 {
        expect report.contains("advice=use:09")
      } else if second >= 253 {
        expect report.contains("advice=use:27")
      }
    }
  })
}

// Its last sample is at 240, so it's stale from 255, and awaited until 270. The hold ends at
// 261.2, just after that second's poll, since a poll comes 100 ms sooner with one sensor fewer.
test "when the chosen runway's sensor dies, a change that its last wind didn't show comes later" {
  (turns_back_at, change) = each((300, 262), (225, 270))
  both_ends = Setup { ..roomy, runways: two_sensors.runways }
  both_ends.play_after(270, 4, () => {
    advice = both_ends.watch(300, (sensor, second) => {
      if sensor == "east" and second > 240 { return none }
      wavering(if second < turns_back_at { 90 } else { 270 }, 4, second)
    })

    expect advice == [(0, "use:27"), (255, "unavailable"), (change, "use:09")]
  })
}

test "with a dead sensor, the first advice is the runway that lasted first, or the calm-wind one" {
  cases: List<(Text?, List<(Int, Text)>)> = [
    (none, [(0, "unavailable"), (190, "use:09"), (371, "use:27")]),
    ("27", [(0, "unavailable"), (190, "use:27")]),
  ]
  (calm_runway, expected) = each(cases)
  setup = Setup { ..roomy, runways: two_sensors.runways + [("18", 180, "south")], calm_runway }
  setup.play(() => {
    advice = setup.watch(400, (sensor, second) => {
      if sensor == "south" or (sensor == "east" and second < 5) { return none }
      wavering(270, 4, second)
    })

    expect advice == expected
  })
}
