# Notes

## Open questions about the spec
There are none.

## Rules that must always hold
1. One physical part is never promised twice, to orders or jobs. An order is promised one part at a time, and only one that fits.
2. A ticket in a puller's hands is never reassigned by a reshuffle, or by placing a job. It only leaves them by their own report or `RETURN`, or by a `RECALL`.
3. A part that anyone reported missing, damaged or pulled is never offered again, and never fills two orders. Once it's rejected, it fills nothing.
4. Clearing a car for crushing never costs an order or a job its tickets, and never leaves a ticket on that car. Nobody is sent to a cleared car.
5. After every line, however quickly a list loads, each job is on the car that the rules below give it, as many single orders are covered as the remaining parts allow, and the rest are listed.
6. All of a job's tickets, and the pulled parts that count for it, are on one car. A waiting job has tickets for all its remaining parts or for none.
7. An order or a job keeps its place in the line, whether its part proves unusable or is rejected, so it can take a newer one's unsent ticket. Repeating a `REJECT` never undoes the replacement.
8. Whatever the server has answered with OK survives a crash, and a line that was cut off is never run.

## Other rules

### Orders and cars
- Interchange is one-way, and doesn't chain. A part fits its own model, and each model that the table names for it. A sent ticket stands even if its row is then removed.
- When parts are short, the newest orders go without, as far as that costs no coverage.
- Of the spare parts that fit, an order takes the one whose car has the earliest crush date. Cars with no date come last, and ties go by car id. Covering more orders comes before that.
- Correcting a car's model reshuffles unsent tickets, and leaves reports and filled orders as they are.
- A due car supplies parts until it's cleared, and `DUE` counts its unsent tickets as open.
- `CLEAR` moves the car's unsent tickets to other cars, placing the jobs afresh, and forgets its unsold parts. A short job doesn't hold it up. Clearing is final.
- The ids of orders, of jobs and of cleared cars can never be used again.

### Pullers
- Handhelds that sign in under one name count as one puller, and get the same tickets.
- A connection that's silent for an hour is closed, or for 30 seconds before it signs in. An `AUTH` with no newline gets no reply. Tickets don't time out, so a puller keeps theirs.
- A ticket that's queued on a car while one puller is there may go to another. So may a recalled one, at once, so two pullers can go for one part.
- `FETCH` passes over the cars that a puller has handed back by `RETURN` since they last reported a ticket that they held. If only those have unsent tickets, it forgets them all, and then chooses. A `RECALL`, a late or repeated report, and a `FETCH` that hands out nothing new don't change which cars are passed over.

### Reports
- Repeating an accepted report gets the same reply and changes nothing, even if it didn't count or the part has been rejected. A reported part can't be dropped.
- A late report is accepted if it's the part's first report, or if it's a `PULLED` and the report that counts or waits is another puller's `MISSING`. Any other gets `ERR already_reported`. It takes the part off offer for good, even if that had been dropped or its car cleared.
- A late report *waits* while another puller holds the part's ticket. It *counts* if nobody does, or once that ticket is returned or recalled. If the holder reports the part, it has *lost*, except that a `PULLED` outranks the holder's `MISSING`. So a part's outcome only changes from missing to pulled, or by a `REJECT`.
- `SHOW` adds a late report that waits or has lost. Of two, it gives the one that outranks the other. Once a late pull counts, it gives no other late report of that part.
- A late pull that counts fills its order if that's still waiting and the part still fits. It counts for its job if the part fits, and the job is open, still needs that kind, and isn't started on or sent to another car. That starts the job, even on a car that has been cleared or can't finish it. Any other such pull is `surplus`, and fills nothing, even if the order is later reopened.

### Jobs
- After every change, even a `FETCH`, the waiting jobs are where they'd be if placed afresh, one by one, on parts that are on offer, fit, and haven't gone to a job placed before:
  1. Started jobs go first, oldest first, ahead of any order. Each can use only the car that it started on.
  2. The others follow, oldest first. A car is ruled out if taking its parts would leave fewer of the single orders older than this job coverable. Of the rest, the job takes the one that leaves the most single orders coverable, of any age. Ties go by crush date and car id, so a job doesn't move over for a newer job.
  3. Single orders share what's left.
- If one of a job's parts proves damaged or missing, or is rejected, the puller keeps its other tickets. The job only moves, or is `short`, once none is held.
- `CANCEL` also closes a started job that waits. Its pulled parts stay `pulled`, unless they're rejected.
- A `JOB`'s names are checked first, then its list of kinds, even an empty one, then its id, and then the limit on open jobs, which counts sent and short ones.

### Rejected parts
- `REJECT` gets `ERR no_such_part` for an unknown car too, and `OK` for a part that's rejected already.
- Only a `REJECT` that reopens a filled order or job is held to the limit on open ones.
