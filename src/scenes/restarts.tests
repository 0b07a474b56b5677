// What a restart keeps, and the state files that it refuses.
import file_details
import io
import server/scenarios {
  checkpoint, kill, main_host, power_loss, read_file, send_sigterm, start, write_file,
}
import ./helpers {
  Setup, crossing, ending, expect_exit, field, give_order, no_verdict, one_sensor, roomy, send,
  tower_options, towered, wavering,
}

with scenarios

test "the orders survive a restart, and the runway in use is then the chosen one" {
  towered.play_after(300, 10, () => {
    give_order(1, "CLOSE 18")
    give_order(2, "WET 36")
    give_order(3, "USE 36")
    if each(true, false) { kill() } else { power_loss() }
    start([])
    expect send("display", "WIND 36")
      == "REPORT runway=36 wind=unavailable sensors=middle:missing {no_verdict}"
        + " status=open surface=wet last=3 in_use=36\n"
    expect field("18", "status") == "closed"
    give_order(3, "USE 36")
    expect send("tower", "ORDER 3 USE 27") == "ERROR out_of_order order=3 last=3\n"
    expect towered.watch_steady(200, 300, 10)
      == [(0, "unavailable"), (10, "use:36"), (190, "use:27")]
  })
}

test "a closed runway isn't advised after a restart, though it was in use" {
  towered.play_after(300, 10, () => {
    give_order(1, "USE 27")
    give_order(2, "CLOSE 27")
    send_sigterm()
    start([])
    expect towered.watch_steady(200, 300, 10) == [(0, "unavailable"), (10, "use:36")]
  })
}

test "the orders follow their runways into another config" {
  towered.play(() => {
    give_order(1, "USE 36")
    give_order(2, "WET 27")
    give_order(3, "OPEN 18")
    kill()
    write_file("airfield.json", Setup { ..towered, runways: crossing.runways }.config())
    start([])
    give_order(3, "OPEN 18")
    expect crossing.watch_steady(12, 300, 10) == [(0, "unavailable"), (10, "use:36")]
    expect ending("27") == "limits=within advice=use:36 status=open surface=wet last=3 in_use=36"
  })
}

test "the server won't start if the config lacks a runway that's closed, wet or in use" {
  towered.play(() => {
    give_order(1, "{each("CLOSE", "WET", "USE")} 18")
    kill()
    write_file("airfield.json", Setup { ..towered, runways: one_sensor.runways }.config())
    expect_exit(tower_options(), "the config lacks")
  })
}

test "the server won't start with a wet runway and no wet limits" {
  towered.play(() => {
    give_order(1, "WET 18")
    kill()
    write_file("airfield.json", Setup { runways: towered.runways }.config())
    expect_exit(tower_options(), "no wet limits")
  })
}

test "the server won't start with a damaged state file" {
  towered.play(() => {
    give_order(1, "CLOSE 18")
    kill()
    saved = read_file("orders") else panic("the order was saved")
    write_file("orders", each("", `{}`, saved.first_bytes(30), saved.replace("18", "36")))
    expect_exit(tower_options(), "damaged")
  })
}

test "the server won't start while the state file's folder is missing" {
  options = tower_options(state: each("disk/orders", "link"))
  Setup { runways: towered.runways, options }.play(autostart: false, () => {
    main_host().run_function(() => {
      io.make_folders("disk")
      file_details.make_symlink("disk/orders", "link")
    })

    first_start = checkpoint()
    start([])
    give_order(1, "CLOSE 27")
    send_sigterm()

    main_host().run_function(() => io.rename("disk", "away"))
    expect_exit(options, "folder is missing")
    expect not main_host().run_function(() => io.exists("disk"))
    expect first_start.was_logged("no state file yet")

    main_host().run_function(() => io.rename("away", "disk"))
    restart = checkpoint()
    start([])
    expect ending("27") == "{no_verdict} status=closed surface=dry last=1"
    expect not restart.was_logged("no state file yet")
  })
}

test "after a restart, a repeat still needs the same words, but not the same spacing" {
  roomy.play(() => {
    expect send("tower", "ORDER 01 CLOSE 27 27") == "OK order=1\n"
    kill()
    start([])
    for (sent, reply) in [
      ("ORDER 01  CLOSE 27 27", "OK order=1"),
      ("ORDER 1 CLOSE 27 27", "ERROR out_of_order order=1 last=1"),
      ("ORDER 01 CLOSE 27", "ERROR out_of_order order=1 last=1"),
      ("ORDER 002 WET 27", "ERROR no_wet_limits order=2 last=1"),
      ("ORDER 002 DRY 27", "OK order=2"),
    ] {
      expect send("tower", sent) == "{reply}\n"
    }

    expect ending("27") == "{no_verdict} status=closed surface=dry last=2"
  })
}

test "a restart forgets a gust" {
  one_strip = Setup { ..roomy, runways: [("09", 90, "middle"), ("27", 270, "middle")] }
  one_strip.play(() => {
    advice = one_strip.watch(26, (_, second) => {
      if second == 20 { "180 40" } else { wavering(270, 8, second) }
    })

    expect advice == [(0, "unavailable"), (10, "use:27"), (20, "no_runway")]
    kill()
    start([])
    expect one_strip.watch_steady(20, 270, 8) == [(0, "unavailable"), (36 - 26, "use:27")]
  })
}
