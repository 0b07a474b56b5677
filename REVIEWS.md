# Reviews

## 2027-01-09, of ef012fb
Two bugs, both of which need a failing disk. None in the figures, or in the advice on a healthy one.

### Bugs
**1. If `--state` is a link into another folder, an order that was never synced gets `OK` or `not_saved`.**

Make the folders `etc` and `disk`, run `ln -s ../disk/orders etc/orders`, and start with `--state etc/orders`. Send `ORDER 1 OPEN 18`. Then make every sync of `disk` fail, and every rename in it but the first, and send `ORDER 2 CLOSE 18`:

    strace -f -p $PID -P "$PWD/disk" -e inject=fsync:error=EIO -e inject=renameat:error=EIO:when=2+

- Right: no reply, no effect, and a log line that says why, since the server can neither put the old file back nor confirm the new one (TICKET.md, and rule 12 in NOTES.md). That's what it does under the same faults with `--state disk/orders`.
- Seen: `OK order=2`, though the trace shows that the only sync of `disk` failed. A power cut could then reopen a runway that the tower was told is closed. I didn't cut the power.
- Without the second `-e`, the reply is `ERROR not_saved order=2 last=1`, though no sync of `disk` worked. NOTES.md says that the old file only counts as put back once it's synced, and with `--state disk/orders` there's rightly no reply.

**2. A disk that stalls during an order stops all samples and polls, and a gust can be lost.**

With limits of 15 and 10 knots, let `middle` send about 270/8 once a second until the advice is `use:27`. Stall the next rename as below, send `ORDER 1 CLOSE 18`, and two seconds later send one sample of 180/40. Keep sending and polling.

    strace -f -p $PID -e inject=renameat:delay_enter=20s:when=1

- Right: until an order is saved, "samples and polls are answered as before" (NOTES.md). So the gust gets `OK`, and `WIND 27` has `peak_crosswind=40.0`, `limits=beyond` and `advice=no_runway`, as it does with no stall.
- Seen: nothing is answered for 20 seconds. The gust then gets `ERROR too_old`, and the report has `gust=none`, `sensors=middle:ok`, `limits=within` and `advice=use:27`.
- A stalled write (`pwrite64`) stops the replies too. A stalled `fsync` doesn't.

### For the owner to decide
Each of these follows README.md or NOTES.md, but could hurt a user. I saw each with the default times.

1. **A missing state folder silently reopens every runway.** Close 27, stop the server, move the folder away (as with a disk that isn't mounted yet) and start again. Nothing is logged, and the advice is `use:27`. If the folder then returns, `ORDER 1` overwrites the saved orders. Should the server refuse to start?
2. **Seized cups now attract the advice.** Give 09 the sensor `west`, in 090/20, and the calm-wind runway 27 the sensor `east`, seized at 0. The advice is `use:27` from second 11, in 20 knots of real tailwind, `unavailable` from 131, and `use:09` only from 312. Without `calm_runway` it's `use:09` from 11. If an airfield's only sensor seizes in that wind, the advice moves from 09 to 27 after 299 seconds, and stays. Should wind at another sensor suspend the preference?
3. **The advice returns to the calm-wind runway after the wind has picked up.** This is the open question in NOTES.md, and it happens as described there: over three minutes in 8 knots of tailwind.
4. **A sensor that sticks takes its real gusts with it, even with the default `window` and `stuck`.** With airfield.json and 220/8, jam `east`'s vane at second 0, and let its cups read 40 knots at 110. Runway 27 is `beyond` at 110, and `within` again at 120 rather than 230.
5. **After a restart, a repeat gets `OK` for an order that was never synced.** Leave an order unanswered as in bug 1, with no link, and restart with every sync failing. The log says that the file can't be synced, but the order is in effect and its repeat gets `OK`, so a power cut could still lose it.
6. **Two servers with one state file lose each other's orders.** One accepted `CLOSE 27` and the other `WET 09`. After a restart, 27 was open.
7. **One sample can change the runway, or be missed.** In 270/1, one sample of 090/16 sent the advice from 27 to 09 for five minutes. A sample of 180/40 that was taken 99 ms after another got `too_soon`, and 27 stayed advised.

### What else was tried
All on the built program, except for the date, which was simulated. Nothing more was wrong.
- The ticket's cases 3, 5 and 6 in real time, and the calm-wind runway with an outage, with a mean that hovers around `light_wind`, and made wet and closed.
- 384 random sets of winds, many of them around north, against floating-point arithmetic.
- Odd configs, numbers, times, spacing and orders, datagrams of 256 and 257 bytes, and IPv6.
- State files behind links, with odd names, and replaced while in use. A full disk, failed and slow syncs, failed renames, SIGTERM during a save, and a restart after each.
- Polling for 400 seconds after setting the date an hour or 40 days either way.
- The largest airfield, by test/run.py: about 100 ms a poll, on a busy machine.

### What's called proved
In a scratch copy, all 149 claims were still proved with these six slips made together, so README.md should call these jobs only tested:
- Recovery from a failed save takes "the file holds the order" for "it doesn't", and the reverse.
- Recovery syncs before it puts the old file back, and not after.
- An order that wasn't saved gets the reply `OK`.
- A restart drops the orders that it has read.
- A sample is given a tenth of its real age.
- An unknown sensor is told `too_old`.
