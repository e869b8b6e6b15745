# Reviews

## 2027-01-08, at 08347cc
One bug, of speed. I saw no wrong answer, lost write or panic.

### What I tried, on the built server
- 4,177 random days of 120 commands, against a brute-force model that I wrote for this review. They had every command, three pullers, late reports, kills, ids that start alike, and dates from year 1 to 9999. After each command I checked `STATUS`, `SHOW`, `UNFILLED` and `DUE`.
- Twelve kills while the office and three pullers were busy, a second server on the same data, data behind a link, a journal that was cut, altered or removed, and data from the first finished version.
- Strangers, odd token settings and time zones, tabs, CRLF, lines on either side of 16 KB, and five yards of 10,000 cars, 5,000 orders and 200 jobs.

### Bug 1. While jobs wait, loading a list takes minutes, even if it changes nothing
**Input.** The kinds are `k0` to `k199`, and the models `m0` to `m99`.
1. Load the stock list: for i from 0 to 9999, `CAR c<i> m<i mod 100> row`, and `PARTS c<i>` with 80 random kinds.
2. Place 5,000 orders, each for a random kind and model. For each kind and model, send a `FITS` with the next model as donor.
3. Add jobs, each for a random model and 2 to 10 random kinds.
4. Send the stock list of step 1 again, a line at a time.

**Right answer.** Seconds, as it is with no jobs, since none of those lines changes anything. An office loads its cars and its interchange table as long lists, and NOTES.md allows for loading them again.

**What it did.** Every reply was `OK`, but:

| Waiting jobs | Lines sent | Took | All 20,000, at that rate |
|-|-|-|-|
| 0 | 20,000 | 3.6 s | 3.6 s |
| 20 | 2,000 | 30 s | 5 minutes |
| 200 | 5,000 | 350 s | 23 minutes |

Sending the `FITS` lines again is as slow: 20,000 took 1.1 s with no jobs, and 200 took 13 s with 200 jobs. Each line alone is within the second that the ticket for jobs allows, and a `FETCH` during the load took 0.1 s.

### For the owner to decide
Items 1 to 7 follow README.md or NOTES.md, but could hurt someone. I saw each, starting from the three civics of TICKET.md's cases.
1. **A job's rejected part isn't replaced while the job has another pulled part.** Send `JOB j1 civic engine ecu`, pull both from c2, and `REJECT c2 engine`. Then j1 is `short c2` for good, though c1 and c3 have engines. The customer has to go to the back of the line, which the ticket set out to stop. The ticket says "from whichever car has one that fits", and rule 8 forbids that. This is NOTES.md's open question.
2. **Loading a list again brings back a part that was sold.** After `DROP c1 engine`, `PARTS c1 engine` and an order for an engine, the order is `queued c1`.
3. **An order can be unfilled while its part is on the shelf.** ann fetches c2's ecu for o1. Send `RECALL ann` and `DROP c2 ecu`, and bo fetches c3's. ann reports `PULLED`, and then bo `MISSING`. `UNFILLED` lists o1, while `SHOW c2` has `ecu surplus o1 ann`.
4. **A late report is hidden while another puller holds the ticket.** ann fetches c2's ecu, is recalled, and bo fetches it.
   - If ann reports `DAMAGED` and bo `PULLED`, the order is filled, and nothing shows the damage.
   - If ann reports `PULLED` and the part fails on the bench, `REJECT` gets `ERR not_pulled`. bo's `MISSING` then fills the order with the failed part, until the office rejects it again.
5. **A car can be cleared while a recalled puller is still at it.** ann fetches c1, which is due. `RECALL ann` and `CLEAR c1` both get `OK`, and her handheld isn't told.
6. **A wrong report can't be corrected.** After `MISSING c1 engine`, the same puller's `PULLED` and the office's `DROP` get `ERR already_reported`, and `PARTS` does nothing. That engine can never be sold.
7. **A puller can be stuck on a blocked car.** With tickets only on c1 and c2, ann hands back both. Every `FETCH` after that gives her c1, however often she returns it.
8. **A command can take 2 to 3 seconds in an extreme yard.** It had 10,000 cars of 100 models, each with 60 of 200 kinds. Every model fitted the 8 that were ordered, by 5,000 orders and by 200 jobs of 6 to 10 kinds. `CAR`, `SCHEDULE` and `CLEAR` took that long. The ticket's limit of a second is for "an ordinary full yard", and in those I saw at most 0.3 s.
