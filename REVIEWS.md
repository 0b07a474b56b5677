# Reviews
Since these reviews, the first one's two bugs and its points 1 to 3 have been fixed, and so has the second one's bug 1. An airfield's only sensor, seized at 0, still brings the calm-wind runway. The rest stands.

## 2027-01-09, of ef012fb
Two bugs, both of which need a failing disk. None in the figures, or in the advice on a healthy one.

### Bugs
**1. If `--state` is a link into another folder, an order that was never synced gets `OK` or `not_saved`.**

Make the folders `etc` and `disk`, run `ln -s ../disk/orders etc/orders`, and start with `--state etc/orders`. Send `ORDER 1 OPEN 18`. Then make every sync of `disk` fail, and every rename in it but the first, and send `ORDER 2 CLOSE 18`:

    strace -f -p $PID -P "$PWD/disk" -e inject=fsync:error=EIO -e inject=renameat:error=EIO:when=2+

- Right: no reply, no effect, and a log line that says why, since the server can neither put the old file back nor confirm the new one (TICKET.md, and rule 12 in NOTES.md). That's what it does under the same faults with `--state disk/orders`.
- Seen: `OK order=2`, though the trace shows that the only sync of `disk` failed. A power cut could then reopen a runway that the tower was told is closed. I didn't cut the power.
- Without the second `-e`, the reply is `ERROR not_saved order=2 last=1`, though no sync of `disk` worked. NOTES.md says that the old file only counts as put back once it's synced, and with `--state disk/orders` there's rightly no reply.

**2. A disk that stalls during an order stops all samples and polls, and a gust can be lost.**

With limits of 15 and 10 knots, let `middle` send about 270/8 once a second until the advice is `use:27`. Stall the next rename as below, send `ORDER 1 CLOSE 18`, and two seconds later send one sample of 180/40. Keep sending and polling.

    strace -f -p $PID -e inject=renameat:delay_enter=20s:when=1

- Right: until an order is saved, "samples and polls are answered as before" (NOTES.md). So the gust gets `OK`, and `WIND 27` has `peak_crosswind=40.0`, `limits=beyond` and `advice=no_runway`, as it does with no stall.
- Seen: nothing is answered for 20 seconds. The gust then gets `ERROR too_old`, and the report has `gust=none`, `sensors=middle:ok`, `limits=within` and `advice=use:27`.
- A stalled write (`pwrite64`) stops the replies too. A stalled `fsync` doesn't.

### For the owner to decide
Each of these follows README.md or NOTES.md, but could hurt a user. I saw each with the default times.

1. **A missing state folder silently reopens every runway.** Close 27, stop the server, move the folder away (as with a disk that isn't mounted yet) and start again. Nothing is logged, and the advice is `use:27`. If the folder then returns, `ORDER 1` overwrites the saved orders. Should the server refuse to start?
2. **Seized cups now attract the advice.** Give 09 the sensor `west`, in 090/20, and the calm-wind runway 27 the sensor `east`, seized at 0. The advice is `use:27` from second 11, in 20 knots of real tailwind, `unavailable` from 131, and `use:09` only from 312. Without `calm_runway` it's `use:09` from 11. If an airfield's only sensor seizes in that wind, the advice moves from 09 to 27 after 299 seconds, and stays. Should wind at another sensor suspend the preference?
3. **The advice returns to the calm-wind runway after the wind has picked up.** This is the open question in NOTES.md, and it happens as described there: over three minutes in 8 knots of tailwind.
4. **A sensor that sticks takes its real gusts with it, even with the default `window` and `stuck`.** With airfield.json and 220/8, jam `east`'s vane at second 0, and let its cups read 40 knots at 110. Runway 27 is `beyond` at 110, and `within` again at 120 rather than 230.
5. **After a restart, a repeat gets `OK` for an order that was never synced.** Leave an order unanswered as in bug 1, with no link, and restart with every sync failing. The log says that the file can't be synced, but the order is in effect and its repeat gets `OK`, so a power cut could still lose it.
6. **Two servers with one state file lose each other's orders.** One accepted `CLOSE 27` and the other `WET 09`. After a restart, 27 was open.
7. **One sample can change the runway, or be missed.** In 270/1, one sample of 090/16 sent the advice from 27 to 09 for five minutes. A sample of 180/40 that was taken 99 ms after another got `too_soon`, and 27 stayed advised.

### What else was tried
All on the built program, except for the date, which was simulated. Nothing more was wrong.
- The ticket's cases 3, 5 and 6 in real time, and the calm-wind runway with an outage, with a mean that hovers around `light_wind`, and made wet and closed.
- 384 random sets of winds, many of them around north, against floating-point arithmetic.
- Odd configs, numbers, times, spacing and orders, datagrams of 256 and 257 bytes, and IPv6.
- State files behind links, with odd names, and replaced while in use. A full disk, failed and slow syncs, failed renames, SIGTERM during a save, and a restart after each.
- Polling for 400 seconds after setting the date an hour or 40 days either way.
- The largest airfield, by test/run.py: about 100 ms a poll, on a busy machine.

### What's called proved
In a scratch copy, all 149 claims were still proved with these six slips made together, so README.md should call these jobs only tested:
- Recovery from a failed save takes "the file holds the order" for "it doesn't", and the reverse.
- Recovery syncs before it puts the old file back, and not after.
- An order that wasn't saved gets the reply `OK`.
- A restart drops the orders that it has read.
- A sample is given a tenth of its real age.
- An unknown sensor is told `too_old`.

## 2027-01-09, a second review, of 6b1b898
Two more bugs, neither of which needs a fault. The code hasn't changed since the review above, so its bugs stand too.

All of this was seen on the built program, in real time. Unless it says otherwise, the airfield is the ticket's without `calm_runway`: four runways that share `middle`, limits of 15 and 10 knots, and the default times. A wind such as 270/8 alternates as in the ticket.

### Bugs
**1. With a slow or late sensor, the advice doesn't follow a lasting change of wind, though every report says that the sensor is `ok`.**

Let `middle` send every 15 seconds, with times exactly 15,000 ms apart, each sample a few milliseconds after its time. It reads 270/8, and from second 30 on, 090/8. Poll `WIND 27` at seconds 23, 28, 33 and so on.

- Right: `use:09` once 09 has been better for the hold, at about second 280. README.md lets a sensor be silent for `stale`, which is 15 seconds. A sensor that sends every 14 seconds gets `use:09` by 283.
- Seen: still `use:27` when I stopped at 560, with `headwind=-8.0`. Every sample got `OK` and all 108 polls had `sensors=middle:ok`, so nothing warns the tower.
- The same happens if the sensor sends every 10 seconds and its clock is 5 seconds behind, so that it's never silent for anything like `stale`. With its clock 4 seconds behind, the advice is `use:09` by 258.
- The outcome depends on when the displays poll. With a poll half a second before each sample, both sensors did get `use:09`.

**2. Datagrams that should be ignored use up a machine's polls.** This one is minor.

From one IP address, send `HELLO` to the displays' address 250 times, and then `WIND 27`.

- Right: a report. README.md says that a datagram that begins with any other word "is ignored", and that an address gets 20 replies a second to its polls. This one has had none.
- Seen: no reply.
- A user could meet this by pointing simulated sensors at the wrong port, on a machine that also has a display. With 40 stray samples a second, 25 of that display's 55 polls, sent one a second, went unanswered.

### For the owner to decide
Each of these follows README.md or NOTES.md, but could hurt a user.

1. **One dead sensor can send the first advice downwind.** Give 09, 27 and 18 a sensor each, in 270/8. Let 18's send nothing, and start 27's five seconds after 09's. The first advice is `use:09` at second 190, with 8 knots of tailwind, though 27 has been usable for 175 seconds with 16 knots more headwind. It's `use:27` only from 371. Without runway 18, it's `use:27` from 15. Should the first advice go to the best usable runway, as it does to the calm-wind one?
2. **A restart brings back a `USE` that the advice had left.** In 270/8, after `USE 09`, the advice moves to 27 at second 191. Restart at 220, and it's `use:09` from 231 to 412, with 8 knots of tailwind.
3. **A restart forgets a gust.** With only 09 and 27, in 270/8, one sample of 180/40 at second 20 gives `no_runway`, which should last until 140. Restart at 25, and it's `use:27` from 36, with `peak_crosswind=0.2`.
4. **Recurring gusts can keep the tower waiting, though another runway is always usable.** In 250/8, with one sample of 200/18 every 125 seconds, the advice is `wait` for 120 seconds and `use:27` for 5, over and over for the ten minutes that I ran it. Runway 18 is within the limits throughout, but those 5 seconds start its hold again.
5. **Short outages can keep the advice on a tailwind.** If the sensor is silent for 16 seconds in every 170, no hold ever ends. After 270/8 turned to 090/8 at second 30, the advice was still `use:27` at 780.
6. **The calm-wind runway can bring two changes in ten seconds, again and again.** With `calm_runway` 27 and a tailwind limit of 5, in 090/4, send one sample of 090/5.5 every 310 seconds. The advice goes to 09 at second 30, to 27 at 330, to 09 at 340, to 27 at 640 and to 09 at 650. Without `calm_runway` it stays `use:09`. Should the return wait longer after a gust?
7. **A jammed sensor that twitches is never set aside.** One whose reading moves by a degree and a tenth of a knot every 100 seconds stayed `ok` for the eight minutes that I ran it.
8. **A stranger leaves no trace.** From a second address, `ORDER 2 OPEN 27` undid the tower's `CLOSE`, and nothing was logged. Ten samples a second from there, dated 900 ms ahead, got all 20 of the real sensor's samples of 180/40 refused as `too_soon`, and the report had `middle:ok` and `use:27`.
9. **The largest airfield can't keep up with the polls that one address is allowed.** With 256 sensors and full ten-minute windows, at 19 polls a second, replies were 22 seconds late after a minute. No sample was lost, and each order took under 0.4 seconds.

### What else was tried
Nothing more was wrong.
- SIGTERM during a save, with the next server started before the last had gone: 5,500 times, and 36 more with slow syncs. No acknowledged order was lost.
- One port for two options, a host name, a config from a pipe, and config keys that are misspelled, misplaced or repeated. The config, `/dev/null`, a dangling link and a loop of links as the state file.
- Empty, oversized and two-line datagrams queued among good samples, senders that vanish before their reply, and about 60,000 requests with extreme or odd words.
- The limit on polls, and polls from 250,000 addresses. After 900,000 samples and 3,000 orders, the server held under 4 MB.

I didn't try a real sleep, a power cut, or any address but loopback.
