# Wind for Each Runway

A UDP server for a control tower's training room. It takes timed samples from simulated wind sensors, and answers each display's poll with a runway's average wind, gusts, headwind and crosswind, the age of that evidence, and which runway to use. The tower can close a runway, mark it wet, and say which it's using.

## Running it

    stet build
    tmp/main --config airfield.json --sensors 127.0.0.1:9001 --displays 127.0.0.1:9000

It prints `ready`, and runs until SIGTERM. In another bash, play a sensor for 12 seconds, and then a display:

    for i in {1..12}; do
      echo "SAMPLE middle $(date +%s)000 $((295 + i % 3 * 5)) $((10 + i % 4))" >/dev/udp/127.0.0.1/9001
      sleep 1
    done
    exec 3<>/dev/udp/127.0.0.1/9000; echo "WIND 27" >&3; head -n 1 <&3

The reply is one line, and the ages will vary:

    REPORT runway=27 wind=300 speed=11.5 gust=none headwind=9.9 crosswind=5.7 crosswind_from=right peak_crosswind=7.5 peak_tailwind=0.0 age=1.9 oldest=12.9 samples=12 sensors=east:missing,middle:ok limits=within advice=use:27

## The config
[airfield.json](airfield.json) is an example. Each of up to 32 `runways` is one direction of a strip, with a `name`, a `heading` in degrees, and the names of 1 to 8 `sensors`, which runways may share. A name is 1 to 16 letters, digits, `-` or `_`. Headings and winds must use the same north.

| Setting | Default | Meaning |
|-|-|-|
| `calm_runway` | none | The runway that's preferred in light wind. It affects only the advice, and only then |
| `knots.max_crosswind`, `knots.max_tailwind` | required | The limits, including gusts |
| `knots.wet_crosswind`, `knots.wet_tailwind` | none | The limits for a wet runway. Give both or neither, and neither above its dry limit |
| `knots.change_margin` | 3 | How much more headwind another runway needs |
| `knots.light_wind` | 5 | The wind is light below this mean speed, which has to be over 0. It does nothing without `calm_runway` |
| `seconds.hold` | 180 | How long it has to be better before it's advised (see The advice). Keep this longer than `window`, since one gust stays in the average and the peaks that long |
| `seconds.window` | 120 | How long a sample counts, up to 600 |
| `seconds.stale` | 15 | How long a sensor may be silent, and how long a sample is recent, up to `window` |
| `seconds.warm_up` | 10 | How long a sensor has to report before it's relied on |
| `seconds.stuck` | 120 | How long a sensor's speed or direction may stay exactly the same, not counting rests in light air |

## The protocol
A request is one datagram of up to 256 bytes, with spaces between its words. A reply is one line. A datagram that's longer, or that begins with any other word, is ignored.

**`SAMPLE sensor time direction speed`** goes to the sensors' address. The time is in Unix milliseconds, the direction is whole degrees from 0 to 360, and the speed is 0 to 250 knots, with at most one decimal. The reply is `OK`, or `ERROR` and one of:
- `malformed` or `unknown_sensor`
- `too_old`, if it's already stale, or `in_future`, if it's over a second ahead of the server's clock
- `too_soon`, if it isn't at least 100 ms after that sensor's latest, as with a repeated or overtaken datagram

**`WIND runway [tag]`** goes to the displays' address. The tag is any name, and the reply repeats it, so that a display can discard a late reply to an earlier poll. The reply is `ERROR malformed`, `ERROR unknown_runway runway=… [tag=…]`, or `REPORT runway=… [tag=…]` and these fields:

| Field | Value |
|-|-|
| `wind` | The mean direction, `001` to `360`, or `calm`, `variable` or `unavailable`. If it's unavailable, `speed` to `samples` are left out |
| `speed`, `gust` | The mean speed in knots, and the highest if that's at least 5 more, or else `none` |
| `headwind` | The mean, which is negative for a tailwind |
| `crosswind`, `crosswind_from` | The mean, and `left`, `right` or `none` |
| `peak_crosswind`, `peak_tailwind` | The worst in any one sample, rounded up. The limits apply to these |
| `age`, `oldest`, `samples` | Seconds since the newest and the oldest sample were taken, and how many there are |
| `sensors` | Each of the runway's, as `ok`, `warming_up`, `stuck`, `stale` or `missing`. The wind is unavailable unless one is `ok` |
| `limits` | Whether this runway is `within` or `beyond` those for its surface, or `unavailable` |
| `advice` | For the airfield: `use:` and a runway, `wait` if the chosen runway is beyond the limits and no usable one qualifies yet, `no_runway` if every open one is beyond the limits or none is open, or `unavailable` |
| `status`, `surface` | Only with `--tower`: whether this runway is `open` or `closed`, and `dry` or `wet` |
| `last`, `in_use` | Only with `--tower`: the last accepted order's number, at first 0, and the runway in use, if there is one |

One IP address gets 20 replies a second to its polls, in bursts of up to 200, and the rest are dropped. [NOTES.md](NOTES.md) has the finer rules.

## The tower's orders
To take orders, add two options, which come together or not at all: `--tower 127.0.0.1:9002 --state orders.state`.

**`ORDER number verb runway...`** goes to the tower's address. Runways start open and dry. `USE` takes one runway, and the other verbs take one or more, which change together.

| Verb | Effect |
|-|-|
| `CLOSE`, `OPEN` | A closed runway still reports its wind and limits, but the advice treats it as absent. Closing the chosen runway leaves none chosen and starts every hold again, and the rules for the first advice apply. A reopened runway starts its hold afresh |
| `WET`, `DRY` | A wet runway is judged by the wet limits at once, over its whole window |
| `USE` | The runway is *in use* until the next `USE`, or until it's closed. It becomes the chosen one, whatever the wind, and every hold starts again. It's advised only while it's usable, and the advice may move on while it stays in use |

The number has up to nine digits, and has to be one more than the last accepted, starting at 1. An accepted order is saved, the advice is reviewed, and the reply is `OK order=7`. The last accepted order, repeated word for word, gets its `OK` again and does nothing, so if there's no reply, send it again.

A refused order changes nothing. It gets `ERROR malformed`, or else `ERROR reason order=7 last=6`, with the first of these that applies:
- `out_of_order` or `unknown_runway`
- `closed`, for `USE` of a closed runway
- `no_wet_limits`, for `WET` if the config has none
- `not_saved`, if the state file couldn't be written. The log says why

If a save fails at its last step, the server puts the old state file back, or failing that syncs the new one and accepts the order. If it can be sure of neither, it logs that, keeps running and sends no reply. The order doesn't take effect in that run unless it's sent again, but **an unanswered order may take effect at a restart.**

What the orders set, and the last order itself, survive a restart or a kill, and the runway in use is then the chosen one. If the state file's folder is there without the file, the server logs that and starts with no orders. Startup exits with 2 if that folder is missing, also where a link leads into it. It does so too, and leaves the file alone, if the file is damaged, has a closed, wet or in-use runway that the config lacks, or has a wet one without wet limits. The file has a checksum, so don't edit it. To start afresh, stop the server and remove it.

## The advice
The *chosen* runway is the one that was last advised, unless an order or a restart has since changed that. A runway is *usable* if it's open and known to be within its limits. Another is *better* if it has `change_margin` more mean headwind, or is usable while the chosen one isn't. A runway's *recent headwind* is the mean headwind of its samples that are no older than `stale`, rounded as `headwind` is. It isn't reported.

- While the chosen runway is within the limits, another qualifies once it has been better for `hold`, and then only at a review where it also has `change_margin` more recent headwind. Failing that test doesn't start its hold again.
- While it's beyond a limit, a usable one qualifies at once if it has at least as much recent headwind, and otherwise once it has been better for `hold`. Until one does, the chosen runway is advised again as soon as it's usable.

Of those that qualify, the one with most mean headwind is advised. NOTES.md has the rules for the first advice, and for a chosen runway whose wind is unavailable.

The wind is *light* while the mean speed at `calm_runway`, rounded as `speed` is, is under `light_wind`. But it isn't light while one of that runway's sensors is `ok` with a latest speed of 0, and any other sensor is `ok` with a mean and a latest speed of 5 knots or more, since the first may be seized. In light wind the calm-wind runway is preferred, whatever the headwinds, as long as it's usable:
- The first advice goes to it.
- It's better than the chosen runway, with no margin of mean headwind. So the advice goes back to it after `hold`, also after a `USE`.
- To replace a usable runway without `change_margin` more recent headwind, its *recent wind* has to be light too: the mean speed of its samples that are no older than `stale`, rounded as `speed` is, has to be under `light_wind`. Failing that doesn't start its hold again. It replaces a runway that's beyond a limit any sooner only if it has as much recent headwind.
- If it qualifies at the same review as others, it wins.
- Once it's chosen, more headwind doesn't make another runway better. That one's hold begins when the wind stops being light.

## Slow and late sensors
A sensor that's slow, or whose clock is behind, can be `stale` while its next sample is on its way. A poll then gets no wind from it, and no runway is advised on its word. But as long as its samples are accepted, and are no more than `stale` apart by their own times, that wait doesn't start a hold again. So a lasting change of wind is followed after the hold, however seldom the displays poll. A longer gap starts the hold again. Nor does the wait for a usable chosen runway's sample let another qualify without the test of the recent wind.

## If the machine sleeps
When the date jumps more than a second ahead of the steady clock, the whole jump counts as time in which no sample came, and every hold starts again. So after a sleep longer than `stale`, the wind is unavailable until a sensor has warmed up again. Setting the date forward has the same effect as a sleep.

## Limits
- The wind limits include gusts. One sample beyond a limit rules a runway out until that sample leaves the window.
- A sensor that sticks loses all of its samples, so a real gust can be forgotten early, even with the default times.
- A gust that's refused as `too_soon` is missed, so sensors should stay well under ten samples a second.
- An airfield's only sensor, seized at 0, reads as calm, so it still brings the calm-wind runway.
- One strong gust from behind can change the runway, if it outweighs the rest of the recent wind.
- Anyone who can reach the `--sensors` address can send samples, so keep it private.
- Anyone who can reach the tower's address can give orders.
- An empty folder can't be told from a first start, and a mount point is empty until its disk is there. So keep the state file in a folder below the mount point, and not directly in it.
- While the disk keeps failing, a power cut may leave the state file damaged.
- A restarted server doesn't know that an order went unanswered. If the disk is still failing, a power cut may bring that order back after its repeat got `not_saved`, or lose it after its repeat got `OK`.
- Each server needs a state file of its own, and nothing checks that.
- A sleep of a second or less isn't noticed, even if `stale` is shorter than that.

## What's proved
These rules are proved for every config, except where they say otherwise. A *working* sensor is one that's neither stale, stuck nor warming up. A *review* is a moment when the server reconsiders its advice. *As last known* means with each sensor whose next sample is awaited taken as it was before it went stale.

- **Samples.** A sample is accepted just when its sensor is known and it isn't too old, in the future or too soon. A sensor holds each one that it accepts for the whole window, unless it sticks, and holds no others.
- **Figures.** A wind is reported, calm or otherwise, just when one of the runway's sensors is working. Its speed, gust, components, peaks, ages and count are those of exactly the samples that the runway's own sensors hold from the window. It's `calm` just when all of those are under 1 knot.
- **North.** If those samples are all from the northern half of the compass, the reported direction isn't in the southern half. That it's accurate, that it lies among the readings, and when it's `variable` are only tested.
- **Limits.** A runway is reported as `within` just when it has a working sensor and none of those samples is beyond a limit for its surface. Only such a runway is advised, whatever has been ordered, and never a closed one.
- **Advice is given.** The chosen runway is advised whenever it's within the limits. If it's beyond one and another is usable, the advice is `wait` just when none qualifies. The advice is `no_runway` just when all the open runways are known to be beyond the limits, or none is open. It's never `unavailable` while every open runway's wind is known.
- **The hold.** Apart from `USE` and closing the chosen runway, the choice moves just when a runway qualifies (see The advice, and Slow and late sensors), and only to such a runway. So while the chosen runway's wind is known, it never moves to one with less recent headwind, unless that one was better at every review for the whole `hold`, either then or as last known. Which runway wins, if several qualify and none of them is preferred, is only tested.
- **Waits.** A review never starts a hold again for a runway that's better as last known, unless the choice moves. Nor does it leave a runway that was usable as last known, unless the recent wind as last known shows a reason. That a review follows the sample that ends a wait is only tested, and so is following a lasting change at any pace of samples and polls.
- **Reviews.** Each report and each accepted order makes a review, and no sample is accepted unless there was one in the last half second. Nothing is proved about the wind between reviews.
- **Light wind.** The calm-wind runway is preferred, in the ways under The advice, just when it's usable, the mean speed of its own samples is under `light_wind`, and none of its working sensors reads 0 while another sensor has wind. The other rules here still hold, and the preference never takes the advice off a usable runway before the hold, or while the recent wind is neither light nor in its favor by the margin.
- **Orders.** An order is acceptable just when its number is the next, its runways are known, and it neither uses a closed runway nor makes one wet without wet limits. Any other changes nothing: it's a repeat of the last, or is refused for the first reason that applies. So an old order never undoes a later one.
- **What an order does.** It changes just what its verb says, for just its runways. `USE` and closing the chosen runway set the choice as described and start every hold again. Other orders affect the choice and the holds only through a review. Samples, polls and sleeps leave the orders alone, and a report shows what they've set.
- **Saving.** A new order takes effect only after it has been saved and synced, or the server has recovered from a failed save and judged it saved. That recovery is only tested, and so are handing the result back from the thread that saves, and the rule that the state file never holds an order that got `not_saved`.
- **Restarts.** Given the saved orders, the airfield starts with them, and with the runway in use as its chosen one. Reading them back, refusing a damaged file or a missing folder, and handing them to the airfield are only tested. So it's only tested that a closed runway stays closed across a restart.
- **Stuck sensors.** A sensor sticks just when its speed or its direction has stayed the same for a total of `stuck`, not counting its rests in light air or the time that it was stale (see NOTES.md). It then holds no samples, stays stuck until that reading changes, and warms up again. A speed of 0 counts toward that only if another sensor was working at the latest review, with a mean and a latest speed of 5 knots or more.
- **Sleep.** Once the date has jumped ahead by more than both a second and `stale`, no sensor is working until it has warmed up again. If a poll comes first, it gets no wind and no runway. That a sleep adds its length to the ages, and starts every hold again, is only tested.
- **Datagrams.** Parsing one, recording a sample, applying an order, making a report and writing it as text never panic, and always end.

These are only tested, mostly by the real `main` on a simulated network, and by the scripts in test/ on the built program:
- **What goes into the rules:** reading the config and its defaults, what a request's text means, the clocks, and working out a sample's age from its time. The config's own rules are checked at startup.
- **What comes out:** which reply is sent, if any, and its text. That includes an order's `OK`, the reason that a sample is refused, and the word for a sensor that isn't `ok`.
- **Whole histories.** The rules about time are proved for one sample or one review at a time. Long runs are tested against models of a sensor and of the advisor.
- **The table of sines,** on which the components and the limits rest.
- **The sockets:** taking orders one at a time, taking samples before polls, answering polls during a flood of samples, answering both while the disk has stalled (test/stall.py, which needs strace), and the limit on polls.

One bug is known: datagrams that the displays' address ignores still use up their sender's polls. [REVIEWS.md](REVIEWS.md) has it, and some points for the owner.

## The code
In src/, `compass` and `wind` do the arithmetic, `sensor` judges one instrument, `advisor` chooses a runway, `orders` judges the tower's orders and holds what they set, and `airfield` joins them into reports. `airfield_terms` defines the words in its claims. `protocol` has the text, `calendar` keeps the two clocks in step and finds sleeps, `station` gives the airfield its time, `state_file` saves the orders on a thread of its own, and `serve` and `main` have the sockets.
