# Notes

## Open questions about the spec
There are none.

## Rules that must always hold
1. One physical part is never promised twice, to orders or jobs.
2. A ticket in a puller's hands is never reassigned by a reshuffle, or by placing a job. It only leaves them by their own report or `RETURN`, or by a `RECALL`.
3. A part that anyone reported missing, damaged or pulled is never offered again, and never fills two orders.
4. Clearing a car for crushing never costs an order or a job its tickets, and never leaves a ticket on that car. Nobody is sent to a cleared car.
5. An order is promised one part at a time, and only one that fits.
6. As many single orders are covered as the parts that jobs have left allow, and the rest are listed.
7. Whatever the server has answered with OK survives a crash.
8. All of a job's tickets, and the pulled parts that count for it, are on one car. A waiting job has tickets for all its remaining parts or for none.
9. A rejected part is never offered again, and never fills anything.
10. A `REJECT` never changes anyone's place in the line, and repeating it never undoes the replacement.
11. A line that was cut off is never run.
12. However quickly a list loads, as many orders are covered, and each job gets the same car, as these rules say after every line.

## Other rules
- Interchange is one-way, and doesn't chain. A part fits its own model, and each model that the table names for it.
- When parts are short, the newest orders go without, as far as that costs no coverage.
- An order whose part proved unusable keeps its place in the line, so it can take a newer order's unsent ticket.
- Of the spare parts that fit, an order takes the one whose car has the earliest crush date. Cars with no date come last, and ties go by car id. Covering more orders comes before that.
- When `FETCH` chooses a car, it passes over those that this puller has handed back by `RETURN` since they last reported a ticket that they held. If only those have unsent tickets, it forgets all the cars that this puller has handed back, and then chooses. A `FETCH` that hands out nothing new forgets nothing. A late or repeated report doesn't count as such a report, and a `RECALL` doesn't count as a `RETURN`.
- Tickets don't time out.
- A ticket that's queued on a car while one puller is there may go to another puller.
- A sent ticket stands even if its row is then removed from the interchange table.
- A puller can still report a ticket that was returned or recalled. Such a *late* report takes the part off offer for good, even if it had been dropped.
- A part that's pulled late fills its order if that's still waiting and the part still fits. Otherwise it fills nothing, and `SHOW` calls it `surplus`.
- A recalled ticket is offered again at once, though its handheld isn't told, so two pullers can go for one part.
- One puller's `PULLED` outranks another's `MISSING`, whichever arrives first, even if both are late. Apart from `REJECT`, this is the only way that a part's recorded outcome changes. Any other late report of a part that has a report gets `ERR already_reported`.
- A late report waits while another puller holds the part's ticket. It takes effect if that ticket is returned or recalled, and a pull also does if it's reported missing. Otherwise the holder's report is the one that counts.
- `SHOW` gives a part's late report unless it's the one that counts. Of two, it gives the one that outranks the other. Once a late pull counts, it gives no other late report of that part.
- If an earlier version saved a part as missing after it had accepted a late pull of it, that part stays missing.
- Nobody can change their own report. Repeating an accepted one gets the same reply and changes nothing, even if it has been outranked. Its part can't be dropped, and loading it again does nothing.
- Handhelds that sign in under one name count as one puller, and get the same tickets.
- `RETURN` and `RECALL` get `ERR no_tickets` if the puller holds none.
- A line that only repeats what's on record moves no ticket, and is about as quick as when nothing waits.
- A dropped part can be loaded again, since loading is the office's word that it's there.
- Correcting a car's model reshuffles unsent tickets, and leaves reports and filled orders as they are. While a puller holds one of its tickets, only its place can be corrected, and a change of model gets `ERR in_hand`.
- A due car supplies parts until it's cleared, and `DUE` counts its unsent tickets as open.
- `CLEAR` first moves a due car's unsent tickets to other cars. If a puller holds one of its tickets, or a queued order or job wouldn't stay queued when placed afresh without the car, it gets `ERR open_tickets` and changes nothing. A short job doesn't hold up its car.
- Clearing a car is final, and forgets its unsold parts.
- The ids of orders, of jobs and of cleared cars can never be used again.
- The sign-in line gets no allowances: a blank line or a byte-order mark before `AUTH` gets `ERR not_signed_in`, and an `AUTH` with no newline gets no reply.
- A connection that's silent for an hour is closed, or for 30 seconds before it signs in. A puller keeps their tickets when that happens.

## Rules for jobs
- Jobs and orders share their ids, and one line by age. `FETCH` goes by that line, whether or not a job is started.
- A job is *started* while a pulled part counts for it. An open job *waits* while no puller holds any of its tickets.
- After every change, even a `FETCH` or one line of a list, the waiting jobs are where they'd be if placed afresh, one by one, on parts that are on offer, fit, and haven't gone to a job placed before:
  1. Started jobs go first, oldest first, ahead of any order. Each can use only the car that it started on.
  2. The others follow, oldest first. A car is ruled out if taking its parts would leave fewer of the single orders older than this job coverable. Of the rest, the job takes the one that leaves the most single orders coverable, of any age. Ties go by crush date and car id.
  3. Single orders share what's left.
- If one of a job's parts proves damaged or missing, the puller keeps its other tickets. Once none is held, an unstarted job moves whole, and keeps its age. A started one is `short`, and stays open.
- A late pull counts for its job if the job is open, still needs that kind, the part fits, and the job hasn't been started on another car and isn't sent to another. Otherwise it's `surplus`. One that counts starts the job, even on a car that has been cleared or can't finish it.
- `CANCEL` also closes a started job that waits. Its pulled parts stay `pulled`, unless they're rejected.
- A `JOB` with no kinds gets `ERR bad_job` too. Its names are checked first, then its list, then its id, and then the limit on open jobs, which counts sent and short ones.

## Rules for rejected parts
- `REJECT` takes a part that's `pulled` or `surplus`, even on a cleared car. A sent part gets `ERR in_hand` while a late pull of it waits. Any other part gets `ERR not_pulled`, and an unknown car or part gets `ERR no_such_part`. A repeat gets `OK`. Neither a repeat nor a refusal changes anything.
- The order or job that the part counted for needs that kind again, in its old place in the line, so it can take a newer one's unsent tickets. A `surplus` part reopens nothing, and a canceled job stays canceled.
- A job with no pulled part left is no longer started, and moves whole. One that has another stays on its car, by rule 8, and is `short`. Either way, a puller first keeps any of its tickets that they hold.
- Reopening a filled order or job gets `ERR too_many_orders` or `ERR too_many_jobs` if the limit on open ones has been reached. No other `REJECT` is held to those limits.
- A part that's already `surplus` doesn't become the replacement, even if it was pulled for the same order. A late pull that arrives after the `REJECT` can.
- Pullers' reports of a rejected part get the replies that they would have got before, and change nothing. `DROP` and `PARTS` treat it like any reported part.
