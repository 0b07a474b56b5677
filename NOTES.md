# Notes

## Rules that must always hold
1. Winds just either side of north never average to south.
2. A runway is only ever advised while it's open and known to be within the limits for its surface. Neither avoiding a change, nor an order, nor a restart makes an exception.
3. Stale or missing readings are reported as unavailable, and never as calm. That includes the wind from before a sleep longer than `stale`.
4. While the chosen runway is within the limits, the advice moves only when the evidence has lasted for the hold and the recent wind still shows it. While it's beyond them, the advice moves to less recent headwind only after the hold. The exceptions are `USE` and closing the chosen runway.
5. A sensor that appears stuck counts for nothing in a report or in the advice.
6. No datagram stops the server.
7. A repeated or overtaken order never undoes a later one.
8. An order is saved before its `OK`. A refused order changes nothing, so `not_saved` is never the reply to one that the state file holds.
9. Only orders wait for the disk, unless the system refuses a thread for the save, when a stall holds up everything.

## Other rules
- A runway's figures pool the samples of all its sensors, so a faster sensor counts for more. Samples from one that's stale or warming up count until they leave the window, as long as another is `ok`.
- Directions are averaged as vectors, weighted by speed. The wind is `variable` if over half of it cancels out, and `calm` if every sample is under 1 knot.
- A wind exactly at a limit is within it.
- A refused sample counts for nothing.
- A sensor is stuck if either its speed or its direction stops changing. Its direction may rest below 3 knots. Its speed may rest at 0, unless another sensor was `ok` at the latest review, with a mean and a latest speed of 5 knots or more. A rest doesn't count toward `stuck`, but the time before and after it adds up.
- A silence between two equal readings counts toward `stuck` for no more than `stale`.
- A stuck sensor stays so until the stuck reading changes. Then, as after being stale, it warms up again.
- If the runways that qualify tie on mean headwind, the first in the config is advised.
- When the chosen runway is beyond a limit and none is usable, the advice is `unavailable` if any open runway's wind is.
- Time that a runway spent as better counts toward its hold whether the chosen one was usable or not. If the hold ends at the very review where the chosen runway is usable again, the other is advised, provided that it qualifies.
- When the advised runway's wind is unavailable, so is the advice, until that wind returns or another runway has been usable for the hold. Any usable runway counts as better than one whose wind is unknown.
- The first advice, and the first after the chosen runway is closed, comes as soon as every open runway's wind is known, or else when one has been usable for the hold. In light wind it comes no sooner, but it goes to the calm-wind runway even if that isn't the one that lasted.
- The calm-wind runway is preferred only while it's usable. If its wind is unavailable, the wind isn't light. A `calm_runway` of `null` is a bad config.
- Its hold runs on as long as it's better, whether by light wind or by headwind. Another runway that qualifies sooner is still advised, which starts that hold again.
- The advice is reviewed at each poll and each newly accepted order, and as samples arrive, up to twice a second. It's also reviewed just after a sample that ends a runway's wait. Any review at which a runway isn't better, either then or as last known, starts its hold again.
- A sensor that was `ok` is *awaited* for `stale` after it goes stale, since a sample that's in time could still come. *As last known* means with each such sensor taken as it was at its last `ok` moment. That can keep a hold running, but it never starts one.
- While the chosen runway is awaited, and was usable, another replaces it only if it passes rule 4 against its wind as last known. So if its sensor has really died, a change may come up to `stale` later than the hold alone would say.
- Samples that are waiting go before polls and orders, though a flood of them can't shut those out.
- Setting the date back, or forward by a second or less, doesn't change ages or holds. A jump is judged in whole milliseconds. New samples are dated by the new date, if it was set by over 10 ms.
- A sleep longer than `stale` makes every sensor stale, even one whose clock is ahead. So may one that's up to 10 ms shorter. The chosen runway is kept, and so are the samples that are still in the window.
- An order's number may have leading zeros, which replies leave out. A repeat has to have the same words in the same order, so `07` doesn't repeat `7`, but its spacing may differ.
- An order may name a runway twice, except in `USE`. A word that can't be a runway's name makes it `malformed`.
- Opening an open runway, or closing one that isn't chosen, doesn't start the other holds again. `USE` always does, even for the chosen runway.
- A closed runway keeps its surface, and takes `WET` and `DRY`. Its sensors still count as other sensors for cups at 0. Reopening it doesn't put it back in use.
- An order takes effect once it's saved. Later orders wait for that, and after SIGTERM the exit waits for the step of the save that's under way.
- Only the orders are saved, by the runways' names, so the config may be reordered. After a restart the sensors warm up again and every hold starts again. If no runway is in use, one is chosen afresh.
- A state file that's empty, edited by hand or unreadable counts as damaged. At startup, a link that a save can't follow, and that leads to no file, counts as a missing folder. If the folder goes missing later, orders get `not_saved`.
- The old state file only counts as put back once it's synced, since a power cut could otherwise bring back the new one. After an unanswered order, every order whose save fails is unanswered too, until the old file is back or an order is saved.
- The exit code is 0 after SIGTERM, 2 for a bad option, config or state file, or a missing state folder, and 1 for any other failure.
