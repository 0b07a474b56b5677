# Notes

## Rules that must always hold
1. Winds just either side of north never average to south.
2. A runway is only ever advised while it's open and known to be within the limits for its surface. Neither avoiding a change, nor an order, nor a restart makes an exception.
3. Stale or missing readings are reported as unavailable, and never as calm. That includes the wind from before a sleep longer than `stale`.
4. While the chosen runway is within the limits, the advice moves only when the evidence has lasted for the hold and the recent wind still shows it. While it's beyond them, the advice moves to less recent headwind only after the hold. The exceptions are `USE` and closing the chosen runway.
5. A sensor that appears stuck counts for nothing in a report or in the advice.
6. No datagram stops the server.
7. A repeated or overtaken order never undoes a later one.
8. An order is saved before its `OK`. A refused order changes nothing, so `not_saved` is never the reply to one that the state file holds.
9. Only orders wait for the disk, unless the system refuses a thread for the save, when a stall holds up everything.

## Other rules
### Samples and sensors
- A runway's figures pool the samples of all its sensors, so a faster sensor counts for more. Samples from one that's stale or warming up count too, as long as another is `ok`. A refused sample counts for nothing.
- Directions are averaged as vectors, weighted by speed. The wind is `variable` if over half of it cancels out, and `calm` if every sample is under 1 knot.
- A wind exactly at a limit is within it. Means, including the recent ones, are rounded to a tenth as in a report before they're compared.
- A sensor *has wind* if it's `ok`, with a mean and a latest speed of 5 knots or more. That goes for a closed runway's sensors too.
- A direction may rest below 3 knots, and a speed may rest at 0 unless another sensor had wind at the latest review of the advice. A rest doesn't count toward `stuck`, but the time before and after it adds up. A silence between two equal readings counts for no more than `stale`.
- A stuck sensor stays so until the stuck reading changes. Then, as after being stale, it warms up again.

### The advice
- The advice is *reviewed* at each poll and each newly accepted order, and as samples arrive, up to twice a second. It's also reviewed just after a stale sensor's sample makes a runway's wind known again, or comes too late for that runway's hold.
- A runway's hold runs as long as it's better at every review, for whatever reason, and whether the chosen one is usable or not. Failing the test of the recent wind doesn't start it again. Every hold starts again when the choice moves.
- If a hold ends at the very review where the chosen runway is usable again, the other is advised, provided that it qualifies. In a tie on mean headwind, the first in the config wins.
- While the chosen runway's wind is unavailable, so is the advice, until that wind returns or another runway has been usable for the hold.
- The first advice comes as soon as every open runway's wind is known, or else when one has been usable for the hold.

### Light wind
- The wind isn't light while the calm-wind runway's is unavailable. Nor is it while one of that runway's `ok` sensors reads 0 and another sensor has wind, since the first may be seized.
- The preferred runway is better than the chosen one with no margin, also after a `USE`. To replace a usable one, it needs either the margin in recent headwind, or a recent mean speed that's light too.
- It wins if it qualifies at the same review as others, but the preference never shortens a hold or brings the first advice sooner. That advice goes to it even if it isn't the runway that lasted.
- Once it's chosen, more headwind doesn't make another runway better, so that one's hold begins when the wind stops being light.
- `light_wind` has to be over 0, and a `calm_runway` of `null` is a bad config.

### Slow and late sensors
- A sensor that was `ok` is *awaited* for `stale` after it goes stale, since a sample that's in time could still come. *As last known* means with each such sensor taken as it was at its last `ok` moment.
- A runway that's better as last known keeps its hold, but that never starts a hold or gets a runway advised. So a lasting change is followed, however seldom the displays poll, as long as the samples are accepted and are taken no more than `stale` apart. A longer gap starts the hold again.
- A chosen runway that's usable as last known is only left for one that passes rule 4 against that wind too. So if its sensor has really died, a change may come up to `stale` later than the hold alone would say.

### Clocks and sleep
- When the date jumps over a second ahead of the steady clock, judged in whole milliseconds, the machine is taken to have slept. The whole jump counts as time in which no sample came, and every hold starts again. The chosen runway is kept, and so are the samples that are still in the window.
- A sleep longer than `stale` makes every sensor stale, even one whose clock is ahead. So may one that's up to 10 ms shorter.
- Setting the date back, or forward by a second or less, doesn't change ages or holds, even if `stale` is shorter than that. New samples are dated by the new date, if it was set by over 10 ms.

### Orders
- An order's number has up to nine digits, and may have leading zeros, which replies leave out. A repeat of the last order gets its `OK` again and does nothing. It has to have the same words in the same order, so `07` doesn't repeat `7`, but its spacing may differ.
- An order's runways change together, and it may name one twice, except in `USE`. A word that can't be a runway's name makes it `malformed`.
- `USE` starts every hold again, even if it names the chosen runway. So does closing the chosen runway, which leaves none chosen, so that the rules for the first advice apply. No other order starts the other runways' holds again.
- A closed runway keeps its surface, and takes `WET` and `DRY`. Reopening it starts its hold afresh, and doesn't put it back in use.
- The wet limits apply at once, to the whole window.
- Samples that are waiting go before polls and orders, though a flood of them can't shut those out.

### Saving and starting
- An order takes effect once it's saved. Later orders wait for that, and after SIGTERM the exit waits for the step of the save that's under way.
- If a save fails at its last step, the server puts the old file back and syncs it, or failing that syncs the new one and accepts the order. If it can be sure of neither, it logs that, keeps running and sends no reply, and the order doesn't take effect in that run unless it's sent again. Every order whose save fails is then unanswered too, until the old file is back or an order is saved.
- Only the last order and what the orders have set are saved, by the runways' names, so the config may be reordered. After a restart the sensors warm up again and every hold starts again. The runway in use is then the chosen one, and if there's none, one is chosen afresh.
- A state file doesn't fit the config if it has a closed, wet or in-use runway that the config lacks, or a wet one without wet limits. One that's empty, edited by hand or unreadable counts as damaged. A server that won't start leaves the file alone.
- If the folder is there without the file, the server logs that and starts with no orders. A link that a save can't follow, and that leads to no file, counts as a missing folder. If the folder goes missing after startup, orders get `not_saved`.
- The exit code is 0 after SIGTERM, 2 for a bad option, config or state file, or a missing state folder, and 1 for any other failure.
