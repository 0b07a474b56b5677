# Notes

## Open questions
- **A brief gust beyond a limit.** The spec resists brief shifts, and also never keeps a runway that's beyond a limit. Here the limit wins, and it includes gusts: one sample beyond it rules a runway out at once, until that sample leaves the averaging window. Should the limits apply to the mean wind alone?
- **Dead calm or a seized sensor?** A sensor that keeps reading 0 knots is believed unless another one measures a wind. So an airfield's only sensor, if it seizes at 0, reads as calm. The other choice is to report every long calm as unavailable.
- **Who may send samples?** The spec names no credentials, so anyone who can reach the sensors' address can. It's separate from the displays' address, so that it can stay on a private interface.

## Rules that must always hold
1. Winds just either side of north never average to south.
2. A runway beyond a wind limit is never recommended, even to avoid a change.
3. Stale or missing readings are reported as unavailable, and never as calm.
4. While the advised runway is within the limits, the advice moves to another only when the evidence has lasted.
5. A sensor that appears stuck counts for nothing in a report or in the advice.
6. No datagram stops the server.
