// When the advice moves, and when it doesn't.
import server/scenarios { move_clock }
import ./helpers { blow, crossing, field, one_sensor, two_sensors, wavering }

with scenarios

test "the advice outlasts a brief shift, but not a lasting one" {
  one_sensor.play(() => {
    blow(["270 4", "275 3", "270 4"])
    expect field("09", "advice") == "use:27" and field("09", "limits") == "within"
    for _ in 0..12 { blow(["90 4", "95 3"]) }

    // Nor does a jump in the date that's too small for a sleep hurry it, or start it again.
    move_clock(1s)
    expect field("09", "advice") == "use:27"
    for _ in 0..11 { blow(["90 4", "95 3"]) }

    expect field("27", "advice") == "use:09"
  })
}

test "one gust that passes both ends of a strip doesn't send the tower downwind" {
  two_sensors.play_after(270, 4, () => {
    advice = two_sensors.watch(400, (sensor, second) => {
      if (sensor, second) is ("west", 0) | ("east", 3) { return "180 20" }
      wavering(270, 4, second)
    })

    expect advice == [(0, "use:27"), (3, "no_runway"), (120, "wait"), (123, "use:27")]
  })
}

test "a gust at the chosen runway alone is waited out, though the other is within the limits" {
  two_sensors.play_after(270, 4, () => {
    advice = two_sensors.watch(120, (sensor, second) => {
      if (sensor, second) is ("east", 0) { return "180 20" }
      expect field("09", "limits") == "within"
      wavering(270, 4, second)
    })

    expect advice == [(0, "wait")]
    expect two_sensors.watch(200, (_, second) => wavering(270, 4, second)) == [(0, "use:27")]
  })
}

test "a lasting crosswind gives way to a runway with less headwind after the hold" {
  two_sensors.play_after(270, 4, () => {
    advice = two_sensors.watch(200, (sensor, second) => {
      if sensor == "east" { wavering(200, 20, second) } else { wavering(270, 4, second) }
    })

    expect advice == [(0, "wait"), (180, "use:09")]
  })
}

test "a strong reversal changes the runway as soon as the recent wind shows it" {
  two_sensors.play_after(270, 4, () => {
    advice = two_sensors.watch(200, (_, second) => wavering(90, 12, second))
    expect advice == [(0, "wait"), (3, "use:09")]
  })
}

test "a shift that has ended doesn't change the runway" {
  crossing.play_after(270, 2, () => {
    advice = crossing.watch(500, (_, second) => {
      if second < 150 { wavering(360, 14, second) } else { wavering(270, 2, second) }
    })

    expect advice == [(0, "use:27")]
  })
}

test "the same shift changes the runway if it stays" {
  crossing.play_after(270, 2, () => {
    advice = crossing.watch(300, (_, second) => wavering(360, 14, second))
    expect advice == [(0, "use:27"), (217, "use:36")]
  })
}
