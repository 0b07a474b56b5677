# Wind for Each Runway

This is a UDP server for a control tower's training room. Simulated sensors send it wind readings, called *samples*, and displays *poll* it for a runway's wind. Each reply gives the average wind, the gusts and the age of that evidence, and advises which runway to use. The advice resists brief shifts of wind, but never names a runway that's beyond the airfield's wind limits. The tower can also send *orders* to close a runway, mark it wet or put it in use.

## Try it
Build the server, and start it with the example airfield:

    stet build
    tmp/main --config airfield.json --sensors 127.0.0.1:9001 --displays 127.0.0.1:9000

It prints `ready`, and runs until it gets SIGTERM. In another bash, play a sensor for 12 seconds, and then poll runway 27:

    for i in {1..12}; do
      echo "SAMPLE middle $(date +%s)000 $((295 + i % 3 * 5)) $((10 + i % 4))" >/dev/udp/127.0.0.1/9001
      sleep 1
    done
    exec 3<>/dev/udp/127.0.0.1/9000; echo "WIND 27" >&3; head -n 1 <&3

The reply says that the wind is from 300 degrees at 11.5 knots, and advises runway 27. Your `age` and `oldest` will differ a little.

    REPORT runway=27 wind=300 speed=11.5 gust=none headwind=9.9 crosswind=5.7 crosswind_from=right peak_crosswind=7.5 peak_tailwind=0.0 age=1.9 oldest=12.9 samples=12 sensors=east:missing,middle:ok limits=within advice=use:27

## How it judges the wind
This page gives the main rules, and [NOTES.md](NOTES.md) has the finer ones.

A runway's wind comes from the samples that its own sensors took in the *window*, which is the last two minutes by default. A sensor is `missing` until its first sample, and `warming_up` for a while after that. It's `stale` if it falls silent, `stuck` if its speed or direction stops changing, and otherwise `ok`. A *late* sensor, which is slow or whose clock is behind, can be stale between its samples. A runway's wind is *unavailable* unless one of its sensors is `ok`.

The wind limits include gusts, so one sample beyond a limit rules a runway out until that sample leaves the window. A runway is *usable* if it's open and known to be within the limits.

## How it advises
The server keeps a *chosen* runway, and advises it whenever it's usable. Another usable runway is *better* if it has more mean headwind by a set *margin*, or if the chosen one isn't usable.

- If the chosen runway is within the limits, a better one *qualifies* to replace it after staying better for the *hold*, which is three minutes by default. Its *recent* headwind, from the last 15 seconds by default, has to be ahead by the margin too.
- If the chosen runway is beyond a limit, a usable one qualifies at once if it has as much recent headwind, and otherwise after the hold.
- If several runways qualify, the one with the most mean headwind wins.

You can name a *calm-wind runway*. While it's usable and its mean wind is light, it's preferred whatever the headwinds. It gets the first advice, and the advice goes back to it after the hold. It affects nothing but the advice, and only in light wind.

## The config
The config is a JSON file like [airfield.json](airfield.json). It lists up to 32 `runways`, where 09 and 27 count as two. Each has a `name`, a `heading` in degrees, and the names of 1 to 8 `sensors`, which runways may share. A name is 1 to 16 letters, digits, `-` or `_`. Headings and winds must use the same north.

| Setting | Default | Meaning |
|-|-|-|
| `calm_runway` | none | The name of the calm-wind runway |
| `knots.max_crosswind`, `knots.max_tailwind` | required | The wind limits |
| `knots.wet_crosswind`, `knots.wet_tailwind` | none | The limits for a wet runway. Give both or neither, and neither above its dry limit |
| `knots.change_margin` | 3 | The margin |
| `knots.light_wind` | 5 | The wind is light below this mean speed |
| `seconds.window` | 120 | The window, up to 600 |
| `seconds.hold` | 180 | The hold. Keep it longer than the window, where a gust lingers |
| `seconds.stale` | 15 | How long a sensor may be silent, and how long a sample is recent, up to `window` |
| `seconds.warm_up` | 10 | How long a sensor warms up |
| `seconds.stuck` | 120 | How long a speed or a direction may stay exactly the same |

## Samples and polls
A request is one datagram of up to 256 bytes, with spaces between its words, and a reply is one line. A longer datagram is ignored, and so is one whose first word isn't the one that its address takes. A request that can't be read gets `ERROR malformed`.

A sensor sends **`SAMPLE sensor time direction speed`** to the `--sensors` address. The time is in Unix milliseconds, the direction is 0 to 360 whole degrees, and the speed is 0 to 250 knots, with at most one decimal. The reply is `OK`, or `ERROR` and a reason:
- `unknown_sensor` means that the config lacks it.
- `too_old` means that the sample is already stale, and `in_future` that it's over a second ahead of the server's clock.
- `too_soon` means that it isn't at least 100 ms after that sensor's latest.

A display sends **`WIND runway [tag]`** to the `--displays` address. The reply repeats the runway and the tag, which can be any name, so that a display can tell which poll it answers. It's `ERROR unknown_runway`, or a `REPORT` with these fields:

| Field | Value |
|-|-|
| `wind` | The mean direction from `001` to `360`, or `calm`, `variable` or `unavailable`. If it's unavailable, `speed` to `samples` are left out |
| `speed`, `gust` | The mean speed in knots, and the highest if that's at least 5 more, or else `none` |
| `headwind` | The mean, which is negative for a tailwind |
| `crosswind`, `crosswind_from` | The mean, and `left`, `right` or `none` |
| `peak_crosswind`, `peak_tailwind` | The worst in any one sample, rounded up |
| `age`, `oldest`, `samples` | The ages in seconds of the newest and the oldest sample, and how many there are |
| `sensors` | The state of each of the runway's sensors |
| `limits` | `within`, `beyond` or `unavailable`, for this runway |
| `advice` | `use:` and a runway, or `wait` if the chosen one is beyond the limits and no usable one can replace it yet. It's `no_runway` if all are closed or beyond the limits, and otherwise `unavailable` |

Each IP address gets 20 replies a second to its polls, in bursts of up to 200, and the rest are dropped.

## The tower's orders
To take orders, add both `--tower 127.0.0.1:9002` and `--state orders.state`. The tower then sends **`ORDER number verb runway...`** to that address, as in `ORDER 1 CLOSE 09 27`. Runways start open and dry.

| Verb | Effect |
|-|-|
| `CLOSE`, `OPEN` | A closed runway still reports its wind, but is never advised |
| `WET`, `DRY` | A wet runway is judged by the wet limits |
| `USE` | This takes one runway, and makes it the chosen one. The advice may later move on, but it stays *in use* until the next `USE`, or until it's closed |

Each order's number has to be one more than the last accepted, starting at 1. The server saves the order in the state file, so that it survives a restart, and replies `OK order=1`. If no reply comes, send the same order again, which is safe. Until you get one, the order may or may not take effect at a restart.

A refused order gets `ERROR reason order=7 last=6`. The reason is the first that applies of `out_of_order`, `unknown_runway`, `closed` (for `USE`), `no_wet_limits` (for `WET`) and `not_saved`, which the log explains.

With a tower, each report ends with the runway's `status` (`open` or `closed`) and `surface` (`dry` or `wet`), the `last` accepted number, which is 0 at first, and any runway that's `in_use`.

The server won't start if the state file is damaged or doesn't fit the config, or if its folder is missing. Don't edit the file. To start afresh, stop the server and remove it.

## Limits
The advice can be wrong or slow:
- With one runway's sensor dead, or with late sensors that are never all `ok` at once, the first advice can go downwind.
- A restart forgets gusts, and goes back to a `USE` that the advice had left.
- Recurring gusts can keep the advice at `wait`, or bring two changes in ten seconds with a calm-wind runway.
- Recurring gaps of over `stale` between samples can keep any hold from ending.
- One strong gust from behind can change the runway.
- A jammed sensor that twitches is never set aside, and an airfield's only sensor reads as calm if it seizes at 0.
- A sensor that sticks loses all of its samples, even a real gust. A gust that's `too_soon` is missed too, so send well under ten samples a second.

Take care when you run it:
- Anyone who can reach the sensors' or the tower's address can send samples or orders, and orders aren't logged.
- Ignored datagrams use up their sender's polls.
- The largest airfield may fall behind the polls that one address is allowed.
- Each server needs a state file of its own, and nothing checks that. Keep it in a folder below any mount point, since an empty mount point looks like a first start.
- While the disk keeps failing, a power cut may damage the state file. After a restart, it may also reverse the reply to a repeat of an unanswered order.

## What's proved and what's tested
`stet prove` proves the following for every config and input:
- **North.** If a runway's samples are all from the northern half of the compass, its reported wind isn't from the southern half.
- **Wind limits.** Only a usable runway is ever advised, whatever has been ordered. A report's `limits` is true of the samples that the runway's sensors hold.
- **Stale readings.** A wind is reported, calm or otherwise, just when one of the runway's sensors is `ok`. After the machine has slept for longer than both a second and `stale`, none is `ok` until it has warmed up again.
- **Figures.** Samples are accepted, and sensors stick, by the rules here and in NOTES.md. A sensor holds each accepted sample for the whole window, unless it sticks. A report's speeds, ages and count come from exactly the samples that the runway's own sensors hold from the window.
- **Advice.** Each time that the server reconsiders, the choice moves just when those rules say that a runway qualifies, including the rules for light wind and late sensors. Each kind of advice is given just when it applies.
- **Orders.** An order is accepted just when it should be, changes only what its verb says, and takes effect only once the save has reported success. An old order never undoes a later one.
- **Datagrams.** Parsing one, recording a sample, applying an order and making a report never panic, and always end.

The rest is only tested, by `stet test --scripts`:
- **The mean direction:** that it's accurate, when it's `variable`, and the table of sines on which headwinds and crosswinds rest.
- **The advice over time:** whole histories, at any pace of samples and polls, and which runway wins if several qualify and none is preferred.
- **What goes in and out:** the config, the text of requests, which reply is sent and its text, the clocks, a sample's age, and what a sleep does to ages and holds.
- **The state file:** recovering from a failed save, handing the result back from the thread that saves, and restoring the orders at startup. So it's only tested that a closed runway stays closed across a restart, and that an order that got `not_saved` is never in the file.
- **The sockets:** taking orders one at a time, the limit on polls, and answering during a flood or a stalled disk.

[AGENTS.md](AGENTS.md) says where the code and the tests are.
