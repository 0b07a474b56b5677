// What a report says, with and without readings.
import tasks
import server/scenarios { kill, start, udp_connect_to, wait }
import ./helpers { blow, displays_port, field, no_verdict, one_sensor, roomy, sample, send }

with scenarios

test "a report has the wind for its runway, and the age of the evidence" {
  one_sensor.play(() => {
    blow(["350 8", "10 8", "360 20.0"])
    wait(2s)
    expect send("display", "WIND 27 a7")
      == "REPORT runway=27 tag=a7 wind=360 speed=12.0"
        + " gust=20.0 headwind=0.0 crosswind=11.9 crosswind_from=right peak_crosswind=20.0"
        + " peak_tailwind=1.4 age=2.1 oldest=12.1 samples=3 sensors=west:ok"
        + " limits=beyond advice=no_runway\n"
    expect field("09", "crosswind_from") == "left"
  })
}

test "a measured calm is calm, until the sensor falls silent" {
  one_sensor.play(() => {
    blow(["0 0", "270 0.4"])
    expect field("27", "wind") == "unavailable" and field("27", "sensors") == "west:warming_up"
    blow(["0 0"])
    expect field("27", "wind") == "calm" and field("27", "crosswind_from") == "none"
    wait(15s)
    expect send("display", "WIND 27")
      == "REPORT runway=27 wind=unavailable sensors=west:stale {no_verdict}\n"
  })
}

test "with no readings, the wind is unavailable" {
  one_sensor.play(() => {
    expect send("display", "WIND 27\n")
      == "REPORT runway=27 wind=unavailable sensors=west:missing {no_verdict}\n"
    expect send("display", "WIND 09 a7")
      == "REPORT runway=09 tag=a7 wind=unavailable sensors=west:missing {no_verdict}\n"
  })
}

test "after a restart the wind is unavailable" {
  one_sensor.play(() => {
    blow(["270 8", "275 9", "270 8"])
    kill()
    start([])
    expect field("27", "wind") == "unavailable"
  })
}

test "displays that poll as a gust arrives see all of it or none of it" {
  (gust, advice) = each(("90 6", "wait"), ("90 12", "use:09"))
  one_sensor.play(() => {
    blow(["270 4", "275 3", "270 4"])
    wait(1s)
    for i in 1..4 { udp_connect_to("display-{i}", displays_port) }

    replies = simulate(only: [], () => tasks.map_index(4, i => {
      if i == 0 { sample(gust) } else { send("display-{i}", "WIND 27 {i}") }
    }))

    expect replies[0] == "OK\n"
    for i in 1..4 {
      expect replies[i].starts_with("REPORT runway=27 tag={i} ")
      expect replies[i].ends_with("samples=3 sensors=west:ok limits=within advice=use:27\n")
        or replies[i].ends_with("samples=4 sensors=west:ok limits=beyond advice={advice}\n")
    }

    expect field("27", "advice") == advice
  })
}

test "winds that mostly cancel out are variable, and still have their components" {
  roomy.play(() => {
    _ = roomy.watch(12, (_, second) => if second % 2 == 0 { "90 4" } else { "270 6" })
    report = send("display", "WIND 27")
    expect report.contains(
      " wind=variable speed=5.0 gust=none headwind=1.0 crosswind=0.0 crosswind_from=none"
        + " peak_crosswind=0.0 peak_tailwind=4.0 "
    )
    expect report.contains(" samples=12 sensors=middle:ok limits=within advice=use:27 ")
  })
}
