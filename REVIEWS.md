# Reviews

## 2027-01-08, at 08347cc
One bug, of speed. I saw no wrong answer, lost write or panic.

### What I tried, on the built server
- 4,177 random days of 120 commands, against a brute-force model that I wrote for this review. They had every command, three pullers, late reports, kills, ids that start alike, and dates from year 1 to 9999. After each command I checked `STATUS`, `SHOW`, `UNFILLED` and `DUE`.
- Twelve kills while the office and three pullers were busy, a second server on the same data, data behind a link, a journal that was cut, altered or removed, and data from the first finished version.
- Strangers, odd token settings and time zones, tabs, CRLF, lines on either side of 16 KB, and five yards of 10,000 cars, 5,000 orders and 200 jobs.

### Bug 1. While jobs wait, loading a list takes minutes, even if it changes nothing
**Input.** The kinds are `k0` to `k199`, and the models `m0` to `m99`.
1. Load the stock list: for i from 0 to 9999, `CAR c<i> m<i mod 100> row`, and `PARTS c<i>` with 80 random kinds.
2. Place 5,000 orders, each for a random kind and model. For each kind and model, send a `FITS` with the next model as donor.
3. Add jobs, each for a random model and 2 to 10 random kinds.
4. Send the stock list of step 1 again, a line at a time.

**Right answer.** Seconds, as it is with no jobs, since none of those lines changes anything. An office loads its cars and its interchange table as long lists, and NOTES.md allows for loading them again.

**What it did.** Every reply was `OK`, but:

| Waiting jobs | Lines sent | Took | All 20,000, at that rate |
|-|-|-|-|
| 0 | 20,000 | 3.6 s | 3.6 s |
| 20 | 2,000 | 30 s | 5 minutes |
| 200 | 5,000 | 350 s | 23 minutes |

Sending the `FITS` lines again is as slow: 20,000 took 1.1 s with no jobs, and 200 took 13 s with 200 jobs. Each line alone is within the second that the ticket for jobs allows, and a `FETCH` during the load took 0.1 s.

### For the owner to decide
Items 1 to 7 follow README.md or NOTES.md, but could hurt someone. I saw each, starting from the three civics of TICKET.md's cases.
1. **A job's rejected part isn't replaced while the job has another pulled part.** Send `JOB j1 civic engine ecu`, pull both from c2, and `REJECT c2 engine`. Then j1 is `short c2` for good, though c1 and c3 have engines. The customer has to go to the back of the line, which the ticket set out to stop. The ticket says "from whichever car has one that fits", and rule 8 forbids that. This is NOTES.md's open question.
2. **Loading a list again brings back a part that was sold.** After `DROP c1 engine`, `PARTS c1 engine` and an order for an engine, the order is `queued c1`.
3. **An order can be unfilled while its part is on the shelf.** ann fetches c2's ecu for o1. Send `RECALL ann` and `DROP c2 ecu`, and bo fetches c3's. ann reports `PULLED`, and then bo `MISSING`. `UNFILLED` lists o1, while `SHOW c2` has `ecu surplus o1 ann`.
4. **A late report is hidden while another puller holds the ticket.** ann fetches c2's ecu, is recalled, and bo fetches it.
   - If ann reports `DAMAGED` and bo `PULLED`, the order is filled, and nothing shows the damage.
   - If ann reports `PULLED` and the part fails on the bench, `REJECT` gets `ERR not_pulled`. bo's `MISSING` then fills the order with the failed part, until the office rejects it again.
5. **A car can be cleared while a recalled puller is still at it.** ann fetches c1, which is due. `RECALL ann` and `CLEAR c1` both get `OK`, and her handheld isn't told.
6. **A wrong report can't be corrected.** After `MISSING c1 engine`, the same puller's `PULLED` and the office's `DROP` get `ERR already_reported`, and `PARTS` does nothing. That engine can never be sold.
7. **A puller can be stuck on a blocked car.** With tickets only on c1 and c2, ann hands back both. Every `FETCH` after that gives her c1, however often she returns it.
8. **A command can take 2 to 3 seconds in an extreme yard.** It had 10,000 cars of 100 models, each with 60 of 200 kinds. Every model fitted the 8 that were ordered, by 5,000 orders and by 200 jobs of 6 to 10 kinds. `CAR`, `SCHEDULE` and `CLEAR` took that long. The ticket's limit of a second is for "an ordinary full yard", and in those I saw at most 0.3 s.

## 2027-01-08, second review, at d8c72db
One more bug of speed. I saw no wrong answer, lost write or panic. The code is as it was for the review above, so its bug still stands.

### What I tried, on the built server
- Lists of crush dates, and a first load of stock, in yards that have orders and no jobs.
- 1,803 random days that began on the versions at 64ff4e8, e959b48 or 4ec5434, and went on with this one on the same data. The yard looked the same after each upgrade, and the last two versions gave the same replies as this one. After more play with `REJECT`, and a kill, every accepted report repeated with its first reply and changed nothing. Going back to 4ec5434 after a `REJECT` exits with code 4, and harms nothing.
- A long history: 21,602 cars, each loaded, pulled for a job and three orders, and cleared. It took 27 MB, and restarted in half a second.
- A disk that refuses writes and then recovers, and a data folder that's replaced while in use. Those writes got `ERR not_saved`, and nothing confirmed was lost.
- Lists that are piped in whole, replies that are read late or never, pullers and a shutdown during a piped list, blank lines, a byte-order mark, text that isn't ASCII, and the year 0.

### Bug 2. While orders wait, loading crush dates or new stock takes minutes, even with no jobs
**Input.** The kinds are `k0` to `k199`, and the models `m0` to `m99`. There are no jobs.
1. Load the stock list: for i from 0 to 9999, `CAR c<i> m<i mod 100> row`, and `PARTS c<i>` with 80 random kinds.
2. For each kind and model, send a `FITS` with the next model as donor.
3. Load the date list: for each car, `SCHEDULE c<i>` with a random date from February to December 2027.
4. Place 5,000 orders, each for a random kind and model.
5. Send the date list of step 3 again, a line at a time.

**Right answer.** Seconds, since none of those lines changes anything. SPEC.md has the office load its dates for crushing, and a working yard always has orders waiting. In this same yard, sending the stock list again takes 15 s, and it's twice as long.

**What it did.** Every reply was `OK`, but it took 9 minutes. Afterward, every order's `STATUS` and every car's `SHOW` were as before.

| List | Waiting orders | Took |
|-|-|-|
| The 10,000 dates, again | 0 | 16 s |
| The same | 500 | 97 s |
| The same | 5,000 | 541 s |
| The stock, for the first time | 0 | 39 s |
| The same, after steps 2 and 4 | 5,000 | 473 s |

With the next five models as donors, 100 of the dates took 15 s, which is 25 minutes for all. Each line alone is quick, and a `FETCH` during the load took 0.03 s. Other trials shared the machine for the table's runs, but alone the dates went at the same rate (284 in 15 s).

### For the owner to decide
These follow the tickets, README.md or NOTES.md, but could hurt someone. Items 9 to 13 start from the three civics of TICKET.md's cases.

9. **A job is unfilled though the yard could supply every job.** Send `PARTS c2 hood`, `JOB j1 civic engine ecu` and `JOB j2 civic engine hood`. j1 takes c2, and `UNFILLED` lists j2, while c3 could supply j1 and is unused. A job's choice of car spares single orders, but not other jobs.
10. **A job can lose its last car to a newer order.** Send `JOB j1 civic engine ecu`, and ann's `FETCH` and `DAMAGED c2 ecu`. README.md tells her to finish the car before she returns the engine's ticket. Meanwhile `ORDER o1 ecu civic` arrives, and bo fetches c3's ecu for it. After her `RETURN`, j1 is `unfilled`.
11. **A puller isn't told that a job's part was rejected.** ann fetches that job and pulls c2's engine, and the office rejects it. Her `FETCH` still lists the ecu. Once she pulls it, j1 is `short c2` for good, though c3 has both parts. Only a `RECALL` in time would save it.
12. **A canceled job's good part can't be sold again.** ann pulls c2's ecu for that job and finds the engine damaged, and the office cancels it. Of two new orders for an ecu, one is unfilled, while that ecu is on the shelf and `SHOW` has it as `pulled j1 ann`.
13. **An order id that's used again by mistake can get `OK`, and order nothing.** Fill o1, and send `ORDER o1 engine civic` for another customer. It's taken as a repeat, however old the first one is, and `STATUS o1` is `filled c1`.
14. **A list that's piped in can stop short.** A blank line or a byte-order mark gets `ERR unknown_command` and closes the connection. A last line with no newline gets no reply and isn't run, so every reply that the office sees is `OK`.
15. **A yard of rare parts is slower than item 8's.** It had 10,000 cars of one model, and 200 jobs whose kinds, nine to a job, were each on just one of the last cars. Each `FETCH` and `RETURN` took 4 s. With an order for each of those kinds too, the `FITS` that let the jobs be placed took 18 s.
