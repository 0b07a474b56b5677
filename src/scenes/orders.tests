// Which of the tower's orders are accepted, and what they do.
import tasks
import server/scenarios { kill, start, udp_connect_to }
import ./helpers {
  Setup, ending, field, give_order, no_verdict, send, tower_options, tower_port, towered,
  two_sensors, wavering,
}

with scenarios

test "orders that are repeated, overtaken, wrong or sent to the wrong address change nothing" {
  towered.play_after(300, 10, () => {
    for (sent, reply) in [
      ("ORDER 1 CLOSE 18", "OK order=1"),
      ("ORDER 2 OPEN 18", "OK order=2"),
      ("ORDER 2 OPEN 18", "OK order=2"),
      ("ORDER 1 CLOSE 18", "ERROR out_of_order order=1 last=2"),
      ("ORDER 2 CLOSE 27", "ERROR out_of_order order=2 last=2"),
      ("ORDER 4 CLOSE 27", "ERROR out_of_order order=4 last=2"),
      ("ORDER 3 CLOSE 27 99", "ERROR unknown_runway order=3 last=2"),
      ("ORDER 3 USE 27 36", "ERROR malformed"),
    ] {
      expect send("tower", sent) == "{reply}\n"
    }

    for client in ["display", "sensor"] { expect send(client, "ORDER 3 CLOSE 27") == "" }
    for foreign in ["WIND 27", "SAMPLE middle 0 90 5", "ORDER 3 CLOSE 27".pad_end(257)] {
      expect send("tower", foreign) == ""
    }

    expect send("tower", "ORDER 2 OPEN 18".pad_end(256)) == "OK order=2\n"
    expect ending("27") == "limits=within advice=use:27 status=open surface=dry last=2"
    expect field("18", "status") == "open"
  })
}

test "of towers that send the same number at once, one wins, and a display sees all of it or none" {
  commands = ["CLOSE 09 27", "WET 09 27", "USE 36"]
  outcomes = [
    "status=closed surface=dry last=1",
    "status=open surface=wet last=1",
    "status=open surface=dry last=1 in_use=36",
  ]
  towered.play(() => {
    for i in 0..3 { udp_connect_to("tower-{i}", tower_port) }
    replies = simulate(only: [], () => tasks.map_index(4, i => {
      if i == 3 { ending("27") } else { send("tower-{i}", "ORDER 1 {commands[i]}") }
    }))

    winner = replies.find("OK order=1\n") else panic("one order is accepted")
    expect replies.count(reply => reply == "ERROR out_of_order order=1 last=1\n") == 2
    after = "{no_verdict} {outcomes[winner]}"
    expect replies[3] == after or replies[3] == "{no_verdict} status=open surface=dry last=0"
    kill()
    start([])
    expect ending("27") == after and field("09", "surface") == field("27", "surface")
  })
}

test "a closed runway reports its wind, and once it's reopened has to last the hold" {
  towered.play_after(300, 10, () => {
    expect ending("27") == "limits=within advice=use:27 status=open surface=dry last=0"
    give_order(1, "CLOSE 09 27")
    expect field("27", "wind") == "300"
    expect ending("27") == "limits=within advice=use:36 status=closed surface=dry last=1"
    expect towered.watch_steady(60, 300, 10) == [(0, "use:36")]
    give_order(2, "OPEN 09 27")
    expect towered.watch_steady(190, 300, 10) == [(0, "use:36"), (180, "use:27")]
  })
}

test "a closed runway's missing wind delays nothing, and it can't be put in use" {
  Setup { ..two_sensors, options: tower_options() }.play(() => {
    expect two_sensors.watch_steady(130, 270, 8, silent: ["west"]) == [(0, "unavailable")]
    give_order(1, "CLOSE 09")
    expect field("27", "advice") == "use:27"
    give_order(2, "CLOSE 27")
    expect field("27", "advice") == "no_runway"
    expect send("tower", "ORDER 3 USE 27") == "ERROR closed order=3 last=2\n"
    expect send("tower", "ORDER 3 WET 27") == "ERROR no_wet_limits order=3 last=2\n"
  })
}

test "USE starts the hold again, but a repeat of it doesn't" {
  (number, change) = each((1, 80), (2, 180))
  towered.play_after(300, 10, () => {
    give_order(1, "USE 36")
    expect towered.watch_steady(100, 300, 10) == [(0, "use:36")]
    give_order(number, "USE 36")
    expect field("27", "in_use") == "36"
    expect towered.watch_steady(190, 300, 10) == [(0, "use:36"), (change, "use:27")]
    expect field("27", "in_use") == "36"
  })
}

test "a runway beyond the limits may be in use until it's closed, but isn't advised" {
  towered.play_after(300, 10, () => {
    give_order(1, "USE 09")
    expect ending("27") == "limits=within advice=use:27 status=open surface=dry last=1 in_use=09"
    give_order(2, "CLOSE 09")
    expect ending("27") == "limits=within advice=use:27 status=open surface=dry last=2"
  })
}

test "a wet runway is judged by the wet limits at once, and the usual rules follow" {
  towered.play_after(310, 18, () => {
    give_order(1, "WET 09 27")
    expect ending("27") == "limits=beyond advice=wait status=open surface=wet last=1"
    expect towered.watch_steady(200, 310, 18) == [(0, "wait"), (180, "use:36")]
    give_order(2, "WET 18 36")
    expect towered.watch_steady(20, 310, 18) == [(0, "no_runway")]
    give_order(3, "DRY 09 27 18 36")
    expect towered.watch_steady(20, 310, 18) == [(0, "use:36")]
  })
}

test "the wet limits apply to a gust from before the order" {
  towered.play_after(270, 8, () => {
    advice = towered.watch(30, (_, second) => if second == 0 {
      "180 12"
    } else {
      wavering(270, 8, second)
    })

    expect advice == [(0, "use:27")]
    give_order(1, "WET 09 27 18 36")
    expect towered.watch_steady(100, 270, 8) == [(0, "wait"), (90, "use:27")]
  })
}

// No sample or poll comes between the orders, so only the first one's review can choose 36.
test "an order reviews the advice, though nobody polls" {
  towered.play_after(300, 10, () => {
    give_order(1, "CLOSE 27")
    give_order(2, "OPEN 27")
    expect field("27", "advice") == "use:36"
  })
}
