// Each setting of the config is obeyed, on both sides of its default.
import server/scenarios { wait }
import ../wind { Knots }
import ./helpers { Setup, blow, field, one_sensor, sample }

with scenarios

// Sends the two winds in turn, five seconds apart, for that many seconds.
fn alternate(seconds: Int, winds: [Str; 2]) {
  for turn in 0..seconds / 5 { blow([winds[turn % 2]]) }
}

// The window is so short that 09 is better from the second sample of the shift.
test "the config's hold is obeyed" {
  hold = each(30, 300)
  Setup { ..one_sensor, hold, window: 7, stale: 7 }.play(() => {
    blow(["270 4", "275 3", "270 4", "90 4", "95 3"])
    expect field("27", "advice") == "use:27"
    alternate(hold - 10, ["90 4", "95 3"])
    expect field("27", "advice") == "use:27"
    blow(["90 4", "95 3"])
    expect field("27", "advice") == "use:09"
  })
}

// A headwind of half the margin is enough for 09, since 27 has as much tailwind.
test "the config's change_margin is obeyed" {
  cases: List<(Knots, [Str; 2], [Str; 2])> = [
    (2, ["90 0.9", "91 0.8"], ["90 1", "91 1.1"]),
    (8, ["90 3.9", "91 3.8"], ["90 4", "91 4.1"]),
  ]
  (change_margin, nearly, enough) = each(cases)
  Setup { ..one_sensor, change_margin, hold: 20, window: 7, stale: 7 }.play(() => {
    blow(["270 4", "275 3", "270 4"])
    expect field("27", "advice") == "use:27"
    alternate(60, nearly)
    expect field("27", "advice") == "use:27"
    alternate(60, enough)
    expect field("27", "advice") == "use:09"
  })
}

test "the config's stuck is obeyed, by the vane and by the cups" {
  stuck = each(30, 300)
  jammed = each(["270 8", "270 9"], ["270 8", "275 8"])
  Setup { ..one_sensor, stuck }.play(() => {
    alternate(stuck - 10, jammed)
    blow([jammed[0]])
    expect field("27", "sensors") == "west:ok"
    blow(jammed)
    expect field("27", "sensors") == "west:stuck" and field("27", "wind") == "unavailable"
  })
}

test "the config's warm_up, stale and window are obeyed" {
  (warm_up, stale, window) = each((5, 8, 20), (20, 40, 200))
  Setup { ..one_sensor, warm_up, stale, window }.play(() => {
    alternate(warm_up, ["270 8", "275 9"])
    expect field("27", "sensors") == "west:warming_up"
    blow(["280 7"])
    expect field("27", "sensors") == "west:ok"

    alternate(window + 10, ["270 8", "275 9"])
    expect field("27", "samples") == "{window / 5}"

    wait(1s * (stale - 1))
    expect field("27", "sensors") == "west:ok"
    wait(1s)
    expect field("27", "sensors") == "west:stale"

    wait(1s)
    expect sample("270 8", age: 1s * stale + 1ms) == "ERROR too_old\n"
    expect sample("270 8", age: 1s * stale - 1ms) == "OK\n"
  })
}

test "the config's limits are obeyed" {
  cases: List<(Knots, Knots)> = [(10, 2), (25, 10)]
  (max_crosswind, max_tailwind) = each(cases)
  direction = each(180, 360, 90)
  limit = if direction == 90 { max_tailwind } else { max_crosswind }
  Setup { ..one_sensor, max_crosswind, max_tailwind }.play(() => {
    blow(["270 1", "275 2", "270 1"])
    expect field("27", "advice") == "use:27"
    blow(["{direction} {limit}"])
    expect field("27", "limits") == "within" and field("27", "advice") == "use:27"
    blow(["{direction} {limit + 0.1}"])
    expect field("27", "limits") == "beyond"
    expect field("27", "advice") == if direction == 90 { "use:09" } else { "no_runway" }
  })
}
