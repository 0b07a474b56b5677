// The date is set, or the machine sleeps.
import server/scenarios { move_clock, wait }
import ./helpers {
  blow, crossing, field, give_order, no_verdict, one_sensor, sample, send, towered, two_sensors,
  wavering,
}

with scenarios

test "setting the clock back doesn't freshen old readings, or block new ones" {
  one_sensor.play(() => {
    blow(["270 8", "275 9", "270 8"])
    wait(20s)
    move_clock(each(-20s, -1h))
    expect field("27", "wind") == "unavailable"
    blow(["270 8", "275 9", "270 8"])
    expect field("27", "wind") == "272"
  })
}

test "a sample's age is from when it was taken, and setting the date by a second doesn't add to it" {
  one_sensor.play(() => {
    blow(["270 8", "275 9", "270 8"])
    wait(10s)
    expect sample("275 9", age: 4s) == "OK\n"
    expect field("27", "age") == "4.1"
    move_clock(1s)
    expect field("27", "age") == "4.1" and field("27", "sensors") == "west:ok"
    blow(["270 8"])
    expect field("27", "age") == "0.1" and field("27", "samples") == "5"
  })
}

// The steady clock stops while the machine sleeps, so a sleep is a jump in the date alone.
test "after a sleep the wind is unavailable, until new samples have warmed up" {
  two_sensors.play_after(270, 4, () => {
    move_clock(1h)
    expect send("display", "WIND 27")
      == "REPORT runway=27 wind=unavailable sensors=east:stale {no_verdict}\n"
    expect two_sensors.watch(10, (_, second) => wavering(280, 4, second)) == [(0, "unavailable")]
    expect field("27", "sensors") == "east:warming_up"
    expect two_sensors.watch(2, (_, second) => wavering(280, 4, second)) == [(0, "use:27")]
    expect field("27", "wind") == "280" and field("27", "samples") == "12"
  })
}

// A sleep of 2 seconds leaves the sensor ok, so nothing else would start the hold again.
test "a sleep starts the hold again, and keeps the chosen runway" {
  cases: List<(Duration, List<(Int, Text)>)> = [
    (2s, [(0, "use:27"), (180, "use:36")]),
    (1h, [(0, "unavailable"), (10, "use:27"), (190, "use:36")]),
  ]
  (sleep, expected) = each(cases)
  crossing.play_after(270, 2, () => {
    expect crossing.watch(200, (_, second) => wavering(360, 14, second)) == [(0, "use:27")]
    move_clock(sleep)
    expect crossing.watch(200, (_, second) => wavering(360, 14, second)) == expected
  })
}

test "a gust from before a sleep counts until it leaves the window" {
  two_sensors.play_after(270, 4, () => {
    expect two_sensors.watch(1, (_, _) => "180 20") == [(0, "no_runway")]
    move_clock(1m)
    expect two_sensors.watch(70, (_, second) => wavering(270, 4, second))
      == [(0, "unavailable"), (10, "no_runway"), (59, "use:27")]
  })
}

type LongSleep = Duration where 15s < it <= 24h
type ClockLead = Duration where 0s <= it <= 1s
type FirstArrival = poll | new_sample | sample_from_before

test "no wind from before a sleep longer than stale is reported as fresh" (
  sleep: LongSleep,
  lead: ClockLead,
  first: FirstArrival,
  was_date_set_back: Bool,
) {
  one_sensor.play(() => {
    blow(["270 8", "275 9", "270 8"])
    wait(1s)
    expect sample("275 9", age: -lead) == "OK\n"
    if was_date_set_back { move_clock(-24h) }
    expect field("27", "advice") == "use:27"

    move_clock(sleep)
    match first {
      :poll => {}
      :new_sample => expect sample("270 8", age: -lead) == "OK\n"
      :sample_from_before => _ = sample("270 8", age: sleep - lead)
    }

    expect field("27", "wind") == "unavailable" and field("27", "advice") == "unavailable"
  })
}

type JumpInTenths = Int where -20 <= it <= 40
type Jumps = List<JumpInTenths> where it.size <= 3

test "each jump forward of over a second adds its whole length to an age, and no other does" (
  jumps: Jumps,
) {
  one_sensor.play(() => {
    blow(["270 8", "275 9", "270 8"])
    var tenths = 1
    for jump in jumps {
      move_clock(100ms * jump)
      tenths += if jump > 10 { jump } else { 0 }
      expect field("27", "age") == "{tenths / 10}.{tenths % 10}"
    }
  })
}

test "an order that comes first after a sleep doesn't choose a runway by the old wind" {
  towered.play_after(300, 10, () => {
    move_clock(1h)
    give_order(1, "CLOSE 27")
    expect field("27", "advice") == "unavailable"
    expect towered.watch_steady(12, 200, 4) == [(0, "unavailable"), (10, "use:18")]
  })
}
