# Notes

## Open questions about the spec
- **Does a car still supply parts once its crush date has come?** Here it does, until the office clears it, since that covers the most orders. So a new order can hold up a car that's due.
- **Is an unsent ticket "open"?** Here it is. A car isn't cleared while it has one, even if another car could supply that order.
- **What if a puller never answers?** A ticket doesn't time out, since its puller may be under the car. The puller can hand it back, or the office can recall it.
- **Does interchange work both ways?** Here it doesn't, and it doesn't chain. A part fits its own model, and each model that the table names for it.
- **Who goes without when parts are short?** Here it's the newest orders, as far as that costs no coverage.

## Rules that must always hold
1. One physical part is never promised to two orders.
2. A ticket in a puller's hands is never reassigned by a reshuffle.
3. A part that was reported missing, damaged or pulled is never offered again.
4. A car with open tickets is never cleared for crushing, and nobody is sent to a cleared car.
5. An order is promised one part at a time, and only one that fits.
6. As many orders are covered as the parts allow, and the rest are listed.
7. Whatever the server has answered with OK survives a crash.
