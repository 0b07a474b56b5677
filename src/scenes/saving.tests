// Orders are saved before they take effect, on a disk that may fail or stall.
import io
import tasks
import server/scenarios {
  checkpoint, kill, main_host, power_loss, set_disk_fault, start, udp_connect_to, wait, write_bytes,
}
import ./helpers {
  Setup, ending, field, give_order, no_verdict, roomy, send, tower_options, tower_port, towered,
  wavering,
}

with scenarios

test "an order that can't be saved changes nothing, and can be sent again" {
  faults: List<scenarios.DiskFault> = [:full, :error]
  towered.play(() => {
    give_order(1, "CLOSE 27")
    set_disk_fault(each(faults))
    expect send("tower", "ORDER 2 OPEN 27") == "ERROR not_saved order=2 last=1\n"
    expect send("tower", "ORDER 2 USE 27") == "ERROR closed order=2 last=1\n"
    give_order(1, "CLOSE 27")
    if each(true, false) {
      kill()
      start([])
    }

    expect ending("27") == "{no_verdict} status=closed surface=dry last=1"
    set_disk_fault(:ok)
    give_order(2, "OPEN 27")
    expect ending("27") == "{no_verdict} status=open surface=dry last=2"
  })
}

// The new file is in place when its last sync fails, and every later sync fails too.
test "an order that can be neither taken back nor confirmed gets no reply, and can be sent again" {
  towered.play(() => {
    give_order(1, "CLOSE 18")
    set_disk_fault(:error_after(1))
    for _ in 0..2 {
      since = checkpoint()
      expect write_bytes("tower", "ORDER 2 OPEN 18", 30s).bytes().is_empty()
      expect since.was_logged("can't recover the state file")
      expect since.was_logged("order 2 gets no reply")
    }

    expect send("tower", "ORDER 2 USE 18") == "ERROR closed order=2 last=1\n"
    give_order(1, "CLOSE 18")
    if each(true, false) {
      kill()
      start([])
    }

    expect ending("18") == "{no_verdict} status=closed surface=dry last=1"
    set_disk_fault(:ok)
    give_order(2, "OPEN 18")
    expect ending("18") == "{no_verdict} status=open surface=dry last=2"
    power_loss()
    start([])
    expect ending("18") == "{no_verdict} status=open surface=dry last=2"
  })
}

test "an order that's in the state file, and can't be taken back, gets OK" {
  towered.play(() => {
    give_order(1, "CLOSE 27")
    faults = "error(Disk.close, 1, failed(other)), disk_full(write, 2)"
    simulate(replay: faults, () => give_order(2, "OPEN 27"))
    expect field("27", "last") == "2"
    power_loss()
    start([])
    expect ending("27") == "{no_verdict} status=open surface=dry last=2"
  })
}

test "an unanswered order that's still in the state file takes effect only at a restart" {
  towered.play(() => {
    give_order(1, "CLOSE 18")
    faults =
      "error(Disk.close, 1, failed(other)), disk_full(write, 2), error(Fs.read, 2, failed(other))"
    simulate(replay: faults, () => expect send("tower", "ORDER 2 OPEN 18") == "")
    expect ending("18") == "{no_verdict} status=closed surface=dry last=1"
    kill()
    start([])
    expect ending("18") == "{no_verdict} status=open surface=dry last=2"
    give_order(2, "OPEN 18")
  })
}

test "whatever fails, an order that got OK is kept, and one that got not_saved isn't" {
  towered.play(() => {
    give_order(1, "CLOSE 27")
    first = simulate(() => write_bytes("tower", "ORDER 2 WET 09 27", 30s).bytes().utf8_lossy())

    // If the network repeated the order, the second copy may be saved though the first wasn't.
    later = List.filled_by(3, _ => send("tower", "just listening"))
    reply = later.last_where(reply => reply != "") else first
    power_loss()
    start([])
    before = "{no_verdict} status=closed surface=dry last=1"
    after = "{no_verdict} status=closed surface=wet last=2"
    match reply {
      "OK order=2\n" => expect ending("27") == after
      "ERROR not_saved order=2 last=1\n" => expect ending("27") == before
      else => expect reply == "" and [before, after].has(ending("27"))
    }
  })
}

test "whatever fails, an order that's sent again takes effect once, and outlasts a power cut" {
  towered.play(() => {
    give_order(1, "CLOSE 27")

    // This has its own socket, so that a duplicate of its reply isn't read as the retry's.
    udp_connect_to("first try", tower_port)
    simulate(() => { _ = write_bytes("first try", "ORDER 2 WET 09 27", 30s) })
    give_order(2, "WET 09 27")
    power_loss()
    start([])
    expect ending("27") == "{no_verdict} status=closed surface=wet last=2"
  })
}

test "samples and polls are answered while an order is being saved, and the next order waits" {
  towered.play_after(300, 10, () => {
    udp_connect_to("second tower", tower_port)
    set_disk_fault(:slow(2s))
    _ = tasks.all(
      () => expect write_bytes("tower", "ORDER 1 CLOSE 27", 10s).bytes() == "OK order=1\n".bytes,
      () => {
        wait(1s)
        expect write_bytes("second tower", "ORDER 1 WET 27", 10s).bytes()
          == "ERROR out_of_order order=1 last=1\n".bytes
      },
      () => expect towered.watch_steady(2, 300, 10) == [(0, "use:27")],
    )

    expect ending("27") == "limits=within advice=use:36 status=closed surface=dry last=1"
  })
}

test "a gust counts though the disk has stalled in a save, and only the order waits" {
  Setup { ..roomy, options: tower_options(state: "disk/orders") }.play(autostart: false, () => {
    main_host().run_function(() => io.make_folders("disk"))
    start([])
    expect roomy.watch_steady(20, 270, 8) == [(0, "unavailable"), (10, "use:27")]
    set_disk_fault(:stalled("disk"))
    expect send("tower", "ORDER 1 CLOSE 18") == ""
    advice = roomy.watch(20, (_, second) => {
      if second == 2 { "180 40" } else { wavering(270, 8, second) }
    })

    expect advice == [(0, "use:27"), (2, "wait")] and field("27", "peak_crosswind") == "40.0"
    expect ending("27") == "limits=beyond advice=wait status=open surface=dry last=0"
    set_disk_fault(:ok)
    expect write_bytes("tower", "just listening", 1s).bytes() == "OK order=1\n".bytes
    expect field("27", "advice") == "no_runway"
  })
}
