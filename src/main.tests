// These tests run the real main on a simulated network and clock.
import file_details
import server/scenarios {
  checkpoint, kill, main_host, power_loss, read_file, send_sigterm, set_disk_fault, start,
  udp_connect_to, wait, write_bytes, write_file,
}
import ./scenes/helpers {
  Setup, crossing, ending, expect_exit, field, give_order, no_verdict, one_sensor, plain_options,
  roomy, send, tower_options, tower_port, towered, two_sensors, wavering,
}

with scenarios

test "a bad config stops the server from starting" {
  Setup { runways: [("09", 900, "west")] }.expect_failed_start("heading must be 0 to 360")
}

test "a missing option stops the server from starting" {
  options = "--config airfield.json --sensors 127.0.0.1:8091"
  Setup { ..one_sensor, options }.expect_failed_start("--displays")
}

test "SIGTERM stops the server at once" {
  one_sensor.play(() => {
    since = checkpoint()
    send_sigterm()
    expect since.exit_codes() == [0] and checkpoint().at - since.at < 1000
  })
}

test "a socket that fails stops the server with exit code 1" {
  Udp.receive.answer_next(:closed)
  one_sensor.expect_failed_start("a socket failed", exit_code: 1)
}

test "a closed runway reports its wind, and once it's reopened has to last the hold" {
  towered.play_after(300, 10, () => {
    expect ending("27") == "limits=within advice=use:27 status=open surface=dry last=0"
    give_order(1, "CLOSE 09 27")
    expect field("27", "wind") == "300"
    expect ending("27") == "limits=within advice=use:36 status=closed surface=dry last=1"
    expect towered.watch_steady(60, 300, 10) == [(0, "use:36")]
    give_order(2, "OPEN 09 27")
    expect towered.watch_steady(190, 300, 10) == [(0, "use:36"), (180, "use:27")]
  })
}

test "orders that are repeated, overtaken, wrong or sent to the wrong address change nothing" {
  towered.play_after(300, 10, () => {
    for (sent, reply) in [
      ("ORDER 1 CLOSE 18", "OK order=1"),
      ("ORDER 2 OPEN 18", "OK order=2"),
      ("ORDER 2 OPEN 18", "OK order=2"),
      ("ORDER 1 CLOSE 18", "ERROR out_of_order order=1 last=2"),
      ("ORDER 2 CLOSE 27", "ERROR out_of_order order=2 last=2"),
      ("ORDER 4 CLOSE 27", "ERROR out_of_order order=4 last=2"),
      ("ORDER 3 CLOSE 27 99", "ERROR unknown_runway order=3 last=2"),
      ("ORDER 3 USE 27 36", "ERROR malformed"),
    ] {
      expect send("tower", sent) == "{reply}\n"
    }

    for client in ["display", "sensor"] { expect send(client, "ORDER 3 CLOSE 27") == "" }
    for foreign in ["WIND 27", "SAMPLE middle 0 90 5", "ORDER 3 CLOSE 27".pad_end(257)] {
      expect send("tower", foreign) == ""
    }

    expect send("tower", "ORDER 2 OPEN 18".pad_end(256)) == "OK order=2\n"
    expect ending("27") == "limits=within advice=use:27 status=open surface=dry last=2"
    expect field("18", "status") == "open"
  })
}

test "--tower and --state come together or not at all" {
  options = "{plain_options} {each("--tower 127.0.0.1:8092", "--state orders")}"
  Setup { ..one_sensor, options }.expect_failed_start("together")
}

test "USE starts the hold again, but a repeat of it doesn't" {
  (number, change) = each((1, 80), (2, 180))
  towered.play_after(300, 10, () => {
    give_order(1, "USE 36")
    expect towered.watch_steady(100, 300, 10) == [(0, "use:36")]
    give_order(number, "USE 36")
    expect field("27", "in_use") == "36"
    expect towered.watch_steady(190, 300, 10) == [(0, "use:36"), (change, "use:27")]
    expect field("27", "in_use") == "36"
  })
}

test "a runway beyond the limits may be in use until it's closed, but isn't advised" {
  towered.play_after(300, 10, () => {
    give_order(1, "USE 09")
    expect ending("27") == "limits=within advice=use:27 status=open surface=dry last=1 in_use=09"
    give_order(2, "CLOSE 09")
    expect ending("27") == "limits=within advice=use:27 status=open surface=dry last=2"
  })
}

test "a wet runway is judged by the wet limits at once, and the usual rules follow" {
  towered.play_after(310, 18, () => {
    give_order(1, "WET 09 27")
    expect ending("27") == "limits=beyond advice=wait status=open surface=wet last=1"
    expect towered.watch_steady(200, 310, 18) == [(0, "wait"), (180, "use:36")]
    give_order(2, "WET 18 36")
    expect towered.watch_steady(20, 310, 18) == [(0, "no_runway")]
    give_order(3, "DRY 09 27 18 36")
    expect towered.watch_steady(20, 310, 18) == [(0, "use:36")]
  })
}

test "the wet limits apply to a gust from before the order" {
  towered.play_after(270, 8, () => {
    advice = towered.watch(30, (_, second) => if second == 0 {
      "180 12"
    } else {
      wavering(270, 8, second)
    })

    expect advice == [(0, "use:27")]
    give_order(1, "WET 09 27 18 36")
    expect towered.watch_steady(100, 270, 8) == [(0, "wait"), (90, "use:27")]
  })
}

test "a closed runway's missing wind delays nothing, and it can't be put in use" {
  Setup { ..two_sensors, options: tower_options() }.play(() => {
    expect two_sensors.watch_steady(130, 270, 8, silent: ["west"]) == [(0, "unavailable")]
    give_order(1, "CLOSE 09")
    expect field("27", "advice") == "use:27"
    give_order(2, "CLOSE 27")
    expect field("27", "advice") == "no_runway"
    expect send("tower", "ORDER 3 USE 27") == "ERROR closed order=3 last=2\n"
    expect send("tower", "ORDER 3 WET 27") == "ERROR no_wet_limits order=3 last=2\n"
  })
}

// No sample or poll comes between the orders, so only the first one's review can choose 36.
test "an order reviews the advice, though nobody polls" {
  towered.play_after(300, 10, () => {
    give_order(1, "CLOSE 27")
    give_order(2, "OPEN 27")
    expect field("27", "advice") == "use:36"
  })
}

test "the orders survive a restart, and the runway in use is then the chosen one" {
  towered.play_after(300, 10, () => {
    give_order(1, "CLOSE 18")
    give_order(2, "WET 36")
    give_order(3, "USE 36")
    if each(true, false) { kill() } else { power_loss() }
    start([])
    expect send("display", "WIND 36")
      == "REPORT runway=36 wind=unavailable sensors=middle:missing {no_verdict}"
        + " status=open surface=wet last=3 in_use=36\n"
    expect field("18", "status") == "closed"
    give_order(3, "USE 36")
    expect send("tower", "ORDER 3 USE 27") == "ERROR out_of_order order=3 last=3\n"
    expect towered.watch_steady(200, 300, 10)
      == [(0, "unavailable"), (10, "use:36"), (190, "use:27")]
  })
}

test "a closed runway isn't advised after a restart, though it was in use" {
  towered.play_after(300, 10, () => {
    give_order(1, "USE 27")
    give_order(2, "CLOSE 27")
    send_sigterm()
    start([])
    expect towered.watch_steady(200, 300, 10) == [(0, "unavailable"), (10, "use:36")]
  })
}

test "the server won't start if the config lacks a runway that's closed, wet or in use" {
  towered.play(() => {
    give_order(1, "{each("CLOSE", "WET", "USE")} 18")
    kill()
    write_file("airfield.json", Setup { ..towered, runways: one_sensor.runways }.config())
    expect_exit(tower_options(), "the config lacks")
  })
}

test "the server won't start with a wet runway and no wet limits" {
  towered.play(() => {
    give_order(1, "WET 18")
    kill()
    write_file("airfield.json", Setup { runways: towered.runways }.config())
    expect_exit(tower_options(), "no wet limits")
  })
}

test "the server won't start with a damaged state file" {
  towered.play(() => {
    give_order(1, "CLOSE 18")
    kill()
    saved = read_file("orders") else panic("the order was saved")
    write_file("orders", each("", `{}`, saved.first_bytes(30), saved.replace("18", "36")))
    expect_exit(tower_options(), "damaged")
  })
}

test "the server won't start while the state file's folder is missing" {
  options = tower_options(state: each("disk/orders", "link"))
  Setup { runways: towered.runways, options }.play(autostart: false, () => {
    main_host().run_function(() => {
      io.make_folders("disk")
      file_details.make_symlink("disk/orders", "link")
    })

    first_start = checkpoint()
    start([])
    give_order(1, "CLOSE 27")
    send_sigterm()

    main_host().run_function(() => io.rename("disk", "away"))
    expect_exit(options, "folder is missing")
    expect not main_host().run_function(() => io.exists("disk"))
    expect first_start.was_logged("no state file yet")

    main_host().run_function(() => io.rename("away", "disk"))
    restart = checkpoint()
    start([])
    expect ending("27") == "{no_verdict} status=closed surface=dry last=1"
    expect not restart.was_logged("no state file yet")
  })
}

test "the orders follow their runways into another config" {
  towered.play(() => {
    give_order(1, "USE 36")
    give_order(2, "WET 27")
    give_order(3, "OPEN 18")
    kill()
    write_file("airfield.json", Setup { ..towered, runways: crossing.runways }.config())
    start([])
    give_order(3, "OPEN 18")
    expect crossing.watch_steady(12, 300, 10) == [(0, "unavailable"), (10, "use:36")]
    expect ending("27") == "limits=within advice=use:36 status=open surface=wet last=3 in_use=36"
  })
}

test "an order that can't be saved changes nothing, and can be sent again" {
  faults: List<scenarios.DiskFault> = [:full, :error]
  towered.play(() => {
    give_order(1, "CLOSE 27")
    set_disk_fault(each(faults))
    expect send("tower", "ORDER 2 OPEN 27") == "ERROR not_saved order=2 last=1\n"
    expect send("tower", "ORDER 2 USE 27") == "ERROR closed order=2 last=1\n"
    give_order(1, "CLOSE 27")
    if each(true, false) {
      kill()
      start([])
    }

    expect ending("27") == "{no_verdict} status=closed surface=dry last=1"
    set_disk_fault(:ok)
    give_order(2, "OPEN 27")
    expect ending("27") == "{no_verdict} status=open surface=dry last=2"
  })
}

// The new file is in place when its last sync fails, and every later sync fails too.
test "an order that can be neither taken back nor confirmed gets no reply, and can be sent again" {
  towered.play(() => {
    give_order(1, "CLOSE 18")
    set_disk_fault(:error_after(1))
    for _ in 0..2 {
      since = checkpoint()
      expect write_bytes("tower", "ORDER 2 OPEN 18", 30s).bytes().is_empty()
      expect since.was_logged("can't recover the state file")
      expect since.was_logged("order 2 gets no reply")
    }

    expect send("tower", "ORDER 2 USE 18") == "ERROR closed order=2 last=1\n"
    give_order(1, "CLOSE 18")
    if each(true, false) {
      kill()
      start([])
    }

    expect ending("18") == "{no_verdict} status=closed surface=dry last=1"
    set_disk_fault(:ok)
    give_order(2, "OPEN 18")
    expect ending("18") == "{no_verdict} status=open surface=dry last=2"
    power_loss()
    start([])
    expect ending("18") == "{no_verdict} status=open surface=dry last=2"
  })
}

test "samples and polls are answered while an order is being saved, and the next order waits" {
  towered.play_after(300, 10, () => {
    udp_connect_to("second tower", tower_port)
    set_disk_fault(:slow(2s))
    _ = tasks.all(
      () => expect write_bytes("tower", "ORDER 1 CLOSE 27", 10s).bytes() == "OK order=1\n".bytes,
      () => {
        wait(1s)
        expect write_bytes("second tower", "ORDER 1 WET 27", 10s).bytes()
          == "ERROR out_of_order order=1 last=1\n".bytes
      },
      () => expect towered.watch_steady(2, 300, 10) == [(0, "use:27")],
    )

    expect ending("27") == "limits=within advice=use:36 status=closed surface=dry last=1"
  })
}

test "a gust counts though the disk has stalled in a save, and only the order waits" {
  Setup { ..roomy, options: tower_options(state: "disk/orders") }.play(autostart: false, () => {
    main_host().run_function(() => io.make_folders("disk"))
    start([])
    expect roomy.watch_steady(20, 270, 8) == [(0, "unavailable"), (10, "use:27")]
    set_disk_fault(:stalled("disk"))
    expect send("tower", "ORDER 1 CLOSE 18") == ""
    advice = roomy.watch(20, (_, second) => {
      if second == 2 { "180 40" } else { wavering(270, 8, second) }
    })

    expect advice == [(0, "use:27"), (2, "wait")] and field("27", "peak_crosswind") == "40.0"
    expect ending("27") == "limits=beyond advice=wait status=open surface=dry last=0"
    set_disk_fault(:ok)
    expect write_bytes("tower", "just listening", 1s).bytes() == "OK order=1\n".bytes
    expect field("27", "advice") == "no_runway"
  })
}

test "of towers that send the same number at once, one wins, and a display sees all of it or none" {
  commands = ["CLOSE 09 27", "WET 09 27", "USE 36"]
  outcomes = [
    "status=closed surface=dry last=1",
    "status=open surface=wet last=1",
    "status=open surface=dry last=1 in_use=36",
  ]
  towered.play(() => {
    for i in 0..3 { udp_connect_to("tower-{i}", tower_port) }
    replies = simulate(only: [], () => tasks.map_index(4, i => {
      if i == 3 { ending("27") } else { send("tower-{i}", "ORDER 1 {commands[i]}") }
    }))

    winner = replies.find("OK order=1\n") else panic("one order is accepted")
    expect replies.count(reply => reply == "ERROR out_of_order order=1 last=1\n") == 2
    after = "{no_verdict} {outcomes[winner]}"
    expect replies[3] == after or replies[3] == "{no_verdict} status=open surface=dry last=0"
    kill()
    start([])
    expect ending("27") == after and field("09", "surface") == field("27", "surface")
  })
}

test "whatever fails, an order that got OK is kept, and one that got not_saved isn't" {
  towered.play(() => {
    give_order(1, "CLOSE 27")
    first = simulate(() => write_bytes("tower", "ORDER 2 WET 09 27", 30s).bytes().utf8_lossy())

    // If the network repeated the order, the second copy may be saved though the first wasn't.
    later = List.filled_by(3, _ => send("tower", "just listening"))
    reply = later.last_where(reply => reply != "") else first
    power_loss()
    start([])
    before = "{no_verdict} status=closed surface=dry last=1"
    after = "{no_verdict} status=closed surface=wet last=2"
    match reply {
      "OK order=2\n" => expect ending("27") == after
      "ERROR not_saved order=2 last=1\n" => expect ending("27") == before
      else => expect reply == "" and [before, after].has(ending("27"))
    }
  })
}

test "an order that's in the state file, and can't be taken back, gets OK" {
  towered.play(() => {
    give_order(1, "CLOSE 27")
    faults = "error(Disk.close, 1, failed(other)), disk_full(write, 2)"
    simulate(replay: faults, () => give_order(2, "OPEN 27"))
    expect field("27", "last") == "2"
    power_loss()
    start([])
    expect ending("27") == "{no_verdict} status=open surface=dry last=2"
  })
}

test "an unanswered order that's still in the state file takes effect only at a restart" {
  towered.play(() => {
    give_order(1, "CLOSE 18")
    faults =
      "error(Disk.close, 1, failed(other)), disk_full(write, 2), error(Fs.read, 2, failed(other))"
    simulate(replay: faults, () => expect send("tower", "ORDER 2 OPEN 18") == "")
    expect ending("18") == "{no_verdict} status=closed surface=dry last=1"
    kill()
    start([])
    expect ending("18") == "{no_verdict} status=open surface=dry last=2"
    give_order(2, "OPEN 18")
  })
}

test "whatever fails, an order that's sent again takes effect once, and outlasts a power cut" {
  towered.play(() => {
    give_order(1, "CLOSE 27")

    // This has its own socket, so that a duplicate of its reply isn't read as the retry's.
    udp_connect_to("first try", tower_port)
    simulate(() => { _ = write_bytes("first try", "ORDER 2 WET 09 27", 30s) })
    give_order(2, "WET 09 27")
    power_loss()
    start([])
    expect ending("27") == "{no_verdict} status=closed surface=wet last=2"
  })
}

test "a bad calm_runway or light_wind stops the server from starting" {
  (setup, reason) = each(
    (Setup { ..roomy, calm_runway: "99" }, "calm_runway must be one of the runways"),
    (Setup { ..roomy, calm_runway: "27", light_wind: 0 }, "light_wind: must be over 0"),
  )
  setup.expect_failed_start(reason)
}
