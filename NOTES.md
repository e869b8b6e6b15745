# Notes

## Open questions about the spec
- **Does a car still supply parts once its crush date has come?** Here it does, until the office clears it, since that covers the most orders. So a new order can hold up a car that's due, and setting a date draws unsent tickets onto it. The alternative is to use a due car only when no other will do.
- **Is an unsent ticket "open"?** Here it is. A car isn't cleared while it has one, even if another car could supply that order.
- **What if a puller never answers?** A ticket doesn't time out, since its puller may be under the car. The puller can hand it back, or the office can recall it.
- **Can a part that was sold another way be loaded again?** Here it can, since `DROP` also undoes mistakes. So sending an old list of parts puts it back on offer. The alternative is a second command that's final.
- **What if a puller can't get at a car?** Here the next `FETCH` after a `RETURN` gives the same car, if it still has the oldest order. The alternative is to let the office put a car on hold.
- **What if a car turns out to be another model?** Here it can't be corrected once one of its parts has been reported. The office has to drop the rest, and load them under a new id. The alternative is to allow it whenever no puller holds one of its tickets.
- **Does interchange work both ways?** Here it doesn't, and it doesn't chain. A part fits its own model, and each model that the table names for it.
- **Who goes without when parts are short?** Here it's the newest orders, as far as that costs no coverage.

## Rules that must always hold
1. One physical part is never promised to two orders.
2. A ticket in a puller's hands is never reassigned by a reshuffle.
3. A part that was reported missing, damaged or pulled is never offered again.
4. A car with open tickets is never cleared for crushing, and nobody is sent to a cleared car.
5. An order is promised one part at a time, and only one that fits.
6. As many orders are covered as the parts allow, and the rest are listed.
7. Whatever the server has answered with OK survives a crash.

## Other rules
- An order whose part proved unusable keeps its place in the line, so it can take a newer order's unsent ticket.
- Of the spare parts that fit, an order takes the one whose car has the earliest crush date. Cars with no date come last, and ties go by car id. Covering more orders comes before that.
- A ticket that's queued on a car while one puller is there may go to another puller.
- A sent ticket stands even if its row is then removed from the interchange table.
- A puller can still report a ticket that was returned or recalled. Such a *late* report takes the part off offer for good, even if it had been dropped.
- A part that's pulled late fills its order if that's still waiting and the part still fits. Otherwise it fills nothing, and `SHOW` calls it `surplus`.
- A recalled ticket is offered again at once, though its handheld isn't told, so two pullers can go for one part.
- One puller's `PULLED` outranks another's `MISSING`, whichever arrives first, even if both are late. This is the only way that a part's recorded outcome changes. Any other late report of a part that has a report gets `ERR already_reported`.
- A late report waits while another puller holds the part's ticket. It takes effect if that ticket is returned or recalled, and a pull also does if it's reported missing. Otherwise the holder's report is the one that counts.
- Nobody can change their own report. Repeating an accepted one gets the same reply and changes nothing, even if it has been outranked. Its part can't be dropped, and loading it again does nothing.
- Handhelds that sign in under one name count as one puller, and get the same tickets.
- `RETURN` and `RECALL` get `ERR no_tickets` if the puller holds none.
- A car's model can only be corrected while it has no parts.
- Clearing a car is final, and forgets its unsold parts.
- The ids of orders and of cleared cars can never be used again.
- A connection that's silent for an hour is closed, or for 30 seconds before it signs in. A puller keeps their tickets when that happens.
