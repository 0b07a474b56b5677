// The calm-wind runway is preferred in light wind.
import server/scenarios { kill, start }
import ../wind { Knots }
import ./helpers { Setup, ending, field, give_order, roomy, tower_options, two_sensors, wavering }

with scenarios

const calm_27 = Setup { ..roomy, calm_runway: "27" }
const calm_east_end = Setup { ..two_sensors, max_tailwind: 10, calm_runway: "27" }

test "in light wind the first advice is the calm-wind runway, and it stays despite a tailwind" {
  calm_27.play_after(90, 4, first: "27", () => {
    expect calm_27.watch_steady(501, 90, 4) == [(0, "use:27")]
    expect field("27", "headwind") == "-4.0" and field("09", "headwind") == "4.0"
  })
}

test "without calm_runway, light wind changes nothing, whatever light_wind says" {
  cases: List<Knots?> = [none, 20]
  Setup { ..roomy, light_wind: each(cases) }.play_after(90, 4, first: "09", () => {
    expect roomy.watch_steady(501, 90, 4) == [(0, "use:09")]
  })
}

test "a wind of exactly light_wind isn't light" {
  cases: List<(Knots?, Text)> = [(none, "09"), (5.1, "27")]
  (light_wind, runway) = each(cases)
  Setup { ..calm_27, light_wind }.play_after(90, 5, first: runway, () => {
    expect calm_27.watch_steady(501, 90, 5) == [(0, "use:{runway}")]
  })
}

test "the advice goes back to the calm-wind runway once the wind has been light for the hold" {
  calm_27.play_after(90, 8, first: "09", () => {
    expect calm_27.watch_steady(501, 90, 2) == [(0, "use:09"), (241, "use:27")]
  })
}

test "a lull that's shorter than the hold doesn't bring the calm-wind runway back" {
  calm_27.play_after(90, 8, first: "09", () => {
    advice =
      calm_27.watch(501, (_, second) => wavering(90, if second < 100 { 2 } else { 8 }, second))
    expect advice == [(0, "use:09")]
  })
}

test "a lull that has ended doesn't bring the calm-wind runway back, though it lasted the hold" {
  cases: List<(Knots, Knots, Int)> = [(5.5, 0.5, 100), (8, 2, 200)]
  (wind, lull, ends) = each(cases)
  calm_27.play_after(90, wind, first: "09", () => {
    advice = calm_27.watch(501, (_, second) => {
      wavering(90, if second < ends { lull } else { wind }, second)
    })

    expect advice == [(0, "use:09")]
  })
}

test "a puff delays the calm-wind runway until the recent wind is light, and not for another hold" {
  calm_27.play_after(90, 8, first: "09", () => {
    advice = calm_27.watch(501, (_, second) => {
      wavering(90, if 225 <= second <= 244 { 8 } else { 2 }, second)
    })

    expect advice == [(0, "use:09"), (252, "use:27")]
  })
}

test "another runway's hold begins when the wind stops being light" {
  calm_27.play_after(90, 2, first: "27", () => {
    expect calm_27.watch_steady(501, 90, 8) == [(0, "use:27"), (238, "use:09")]
  })
}

test "the calm-wind runway comes back after USE, ahead of one with more headwind" {
  calm_27.play_after(180, 4, first: "27", () => {
    give_order(1, "USE 09")
    expect calm_27.watch_steady(501, 180, 4) == [(0, "use:09"), (180, "use:27")]
    expect ending("27") == "limits=within advice=use:27 status=open surface=dry last=1 in_use=09"
  })
}

test "the calm-wind runway isn't advised while it's closed, and then has to last the hold" {
  calm_27.play_after(180, 4, first: "27", () => {
    give_order(1, "CLOSE 27")
    expect calm_27.watch_steady(200, 180, 4) == [(0, "use:18")]
    give_order(2, "OPEN 27")
    expect calm_27.watch_steady(200, 180, 4) == [(0, "use:18"), (180, "use:27")]
  })
}

test "the calm-wind runway is given up if a light wind is beyond its wet limits" {
  Setup { ..calm_27, wet_crosswind: 10, wet_tailwind: 2 }.play_after(90, 4, first: "27", () => {
    give_order(1, "WET 27")
    expect calm_27.watch_steady(200, 90, 4) == [(0, "use:09")]
  })
}

test "closing the chosen runway sends the advice straight to the calm-wind runway" {
  calm_27.play_after(180, 4, first: "27", () => {
    give_order(1, "USE 09")
    give_order(2, "CLOSE 09")
    expect field("27", "advice") == "use:27"
  })
}

test "after a restart, the runway in use comes before the calm-wind runway, until the hold ends" {
  calm_27.play_after(180, 4, first: "27", () => {
    give_order(1, "USE 09")
    kill()
    start([])
    expect calm_27.watch_steady(200, 180, 4)
      == [(0, "unavailable"), (10, "use:09"), (190, "use:27")]
  })
}

test "only the calm-wind runway's own wind says whether the wind is light" {
  cases: List<(Knots, Knots, Text)> = [(9, 4, "use:27"), (1, 6, "use:09")]
  (west, east, first) = each(cases)
  calm_east_end.play(() => {
    advice = calm_east_end.watch(
      20,
      (sensor, second) => wavering(90, if sensor == "west" { west } else { east }, second),
    )
    expect advice == [(0, "unavailable"), (10, first)]
  })
}

test "cups that are seized at 0 don't attract the advice to the calm-wind runway" {
  cases: List<(Knots, Knots, Text)> = [(20, 0, "use:09"), (4, 0, "use:27"), (6, 4, "use:27")]
  (west, east, advised) = each(cases)
  Setup { ..calm_east_end, options: tower_options() }.play(() => {
    advice = calm_east_end.watch(401, (sensor, second) => {
      speed = if sensor == "west" { west } else { east }
      if speed == 0 { "90 0" } else { wavering(90, speed, second) }
    })

    expect advice == [(0, "unavailable"), (10, advised)]
  })
}

test "cups that seize in a steady wind never take the advice to the calm-wind runway" {
  Setup { ..calm_east_end, options: tower_options() }.play_after(90, 20, first: "09", () => {
    advice = calm_east_end.watch(400, (sensor, second) => {
      if sensor == "east" { "90 0" } else { wavering(90, 20, second) }
    })

    expect advice == [(0, "use:09")]
  })
}

test "a calm-wind runway whose sensor is silent isn't taken to be in light wind" {
  calm_east_end.play(() => {
    expect calm_east_end.watch_steady(20, 90, 2) == [(0, "unavailable"), (10, "use:27")]
    expect calm_east_end.watch_steady(220, 90, 2, silent: ["east"])
      == [(0, "use:27"), (14, "unavailable"), (194, "use:09")]
  })
}
