# Salvage pull ticket queue

A TCP server that sends a salvage yard's parts pullers to donor cars. The office loads cars, an interchange table, crush dates and orders. Handhelds fetch tickets one car at a time, and report each part as pulled, damaged or missing. The server keeps reshuffling the unsent tickets to cover as many orders as it can, and lists the rest. A *job* orders several parts that all have to come from one car. A pulled part that fails its test can be *rejected*, which puts its order back in the line.

## Running it

    stet build
    export OFFICE_TOKENS=desk:$(openssl rand -hex 16)
    export PULLER_TOKENS=ann:$(openssl rand -hex 16),bo:$(openssl rand -hex 16)
    echo "$OFFICE_TOKENS $PULLER_TOKENS"
    tmp/main --listen 127.0.0.1:7000

It saves to the folder in `DATA` (`data` by default), and crush dates go by the machine's time zone, or `TZ`. The connection isn't encrypted, so keep it on a network that you trust.

Connect with any line client, such as `nc`. Here an Accord's hood also fits a Civic, so when the Civic's own turns out to be missing, the older order takes the Accord's.

    office> AUTH <desk's token>        OK
    office> CAR c1 civic row-1         OK
    office> PARTS c1 hood starter      OK
    office> CAR c2 accord row-7        OK
    office> PARTS c2 hood              OK
    office> FITS hood accord civic     OK
    office> ORDER o1 hood civic        OK
    office> ORDER o2 hood accord       OK
    ann>    AUTH <ann's token>         OK
    ann>    FETCH                      OK 1
                                       c1 civic row-1 hood o1
    ann>    MISSING c1 hood            OK
    office> STATUS o1                  OK queued c2
    office> UNFILLED                   OK 1
                                       o2 hood accord

## The protocol

A request is one line of words, and the first has to be `AUTH token`. So the server won't start, and exits with code 2, if a token contains a space or is too long for that line. Apart from the token, case is ignored. A name is 1 to 40 letters, digits and `-_./`. The reply is `OK …` or `ERR reason` (src/refusal.stet has the reasons), and a list is `OK n` followed by n lines.

| The office | |
|-|-|
| `CAR car model place` | Adds a car, or corrects it. Its model can't change while a puller holds one of its tickets |
| `PARTS car kind…` | Adds parts to it, one of each kind |
| `DROP car kind` | Removes a part that was loaded by mistake, or sold another way |
| `FITS kind donor model` | Says that the donor model's part fits the other model |
| `UNFIT kind donor model` | Takes that back |
| `ORDER order kind model` | Orders one part for a customer's model |
| `JOB job model kind kind…` | Orders 2 to 10 different kinds, all from one car (see Jobs, below) |
| `CANCEL order` | Cancels an open order or job, unless a puller holds one of its tickets |
| `RECALL puller` | Takes back all of a puller's tickets |
| `REJECT car kind` | Rejects a pulled part that failed on the bench (see Rejected parts, below) |
| `SCHEDULE car date` | Sets its crush date, as `2027-03-01` or `none` |
| `CLEAR car` | Clears it for crushing, if its date has come, no puller holds one of its tickets, and every queued order and job stays queued without it |

| A puller | |
|-|-|
| `FETCH` | Lists the puller's tickets as `car model place kind order`. One who has none first gets all the unsent tickets on the oldest order's or job's car, passing over the cars that they've handed back. Once only those have tickets, the puller goes around them again (see NOTES.md) |
| `PULLED car kind`, `DAMAGED car kind`, `MISSING car kind` | Closes a ticket. The reply is `OK late` if the ticket had been returned or recalled (see NOTES.md) |
| `RETURN` | Hands back all the puller's tickets |

| Either | |
|-|-|
| `STATUS order` | Gives `unfilled`, `queued car`, `sent car`, `filled car` or `canceled`. A job can also be `short car` |
| `UNFILLED` | Lists the orders that can't be filled as `order kind model`, oldest first. An unfilled or short job has a line for each remaining part, sorted by kind |
| `SHOW car` | Lists `car model place date`, and then `kind state [order [puller]]` for each part. The date may be `none` or `cleared`. A part's line ends with `late outcome puller` if a late report of it is waiting, or the holder's report counted instead |
| `DUE` | Lists the cars whose date has come as `car model place date open-tickets` |

A write gets `OK` once it's on disk. After `ERR not_saved` nothing has changed, and after `ERR unconfirmed` or no reply it may have. Either way, it's safe to send the line again, except that a second `RECALL` also takes whatever that puller has fetched since. The server hangs up after a bad token, a line that isn't a command, or one over 16 KB (`ERR too_long`).

A list can be piped in after the `AUTH` line. From then on, a byte-order mark that starts a line is ignored, and a line with no words is skipped without a reply. **End the last line with a newline.** Without one it may have been cut off, so it isn't run, and gets `ERR unfinished_line`.

There's room for 10,000 uncleared cars of 200 parts each, 5,000 open orders, 200 open jobs, and 100 donors for each kind and model. Closed orders, jobs, tickets and cleared cars are kept in memory for good.

## Loading lists

After every line, the tickets are where the rules put them, but a line only costs time if it could move one. These times are for 9,000 cars of 100 models, each with 80 of 200 kinds, with each list sent a line at a time on a four-core machine (`slow/full_yard.sh`).

| List | Lines | 5,000 orders wait | 200 jobs wait too |
|-|-|-|-|
| Stock, again | 18,000 | 2 s | 2 s |
| Interchange, again | 20,000 | 2 s | 1 s |
| Dates, again | 9,000 | 1 s | 1 s |
| 1,000 new cars | 2,000 | 5 s | 13 s |
| New interchange rows | 20,000 | 50 s | 56 s |
| New dates | 9,000 | 35 s | 53 s |

A list is slower if most of its lines could move a ticket. With those orders and jobs waiting, dates that each put a car ahead of all the others would take about 6 minutes, and stocking an empty yard about 3, going by the first twentieth of each. `DROP`, `UNFIT`, a change of model, and a `JOB` or `CANCEL` that isn't a repeat always place the jobs afresh, which takes about 0.1 s in that yard.

## Jobs

An engine needs its own computer, so `JOB j1 civic engine ecu` gets tickets for both on one car, or for neither. Jobs and orders share their ids and one line by age, and a job's tickets carry its id in the order's place. A job takes the car that leaves the most single orders covered, and never costs an older order its part until it's started. NOTES.md has the exact rules.

**Pullers: inspect all of a job's parts before you pull any.** If one is damaged or missing, report it, finish the car's other orders, and `RETURN` the rest. The job then moves whole to another car, if one can supply it. But the first pull *starts* the job, and ties it to that car for as long as a pulled part counts for it. If the car can't supply the rest, the job is `short`, and stays open so that the office can call the customer.

## Rejected parts

`REJECT c1 starter` takes a part that `SHOW` calls `pulled`, even on a cleared car, and `SHOW` then has `starter rejected o1 ann`. Its order needs a starter again, under the same id and in its old place in the line, so it can take a newer order's unsent ticket. A `surplus` part can be rejected too, which reopens nothing. A filled order or job isn't reopened past the limit on open ones.

**If `REJECT` gets `ERR in_hand`, recall the holder, and reject the part then.** A recalled puller has brought it in while another holds its ticket, so `SHOW` has `ecu sent o1 bo late pulled ann`. After `RECALL bo`, ann's pull counts, and can be rejected. Left alone, it would fill the order once bo found the part missing.

A job with no pulled part left is no longer started, and moves whole. **A job that still has a good pulled part isn't split:** it stays on its car, and is `short`. A canceled job stays canceled.

## What's proved

A part is *on offer* while it's in stock or its ticket is unsent. An open order or job is *waiting* while no puller holds a ticket for it, so unfilled and short jobs wait too. A report is *late* if its ticket had been returned or recalled.

**Of every change to the saved data,** including one that's added later (src/state.stet):
- Each single order that's queued, sent or filled has exactly one part, which names that order and no other. So no other order or job is covered by that part. An unfilled or canceled order has none.
- All of a job's tickets, and the pulled parts that count for it, are on one car. It's sent exactly while a puller holds one of its tickets, and filled exactly once every part is pulled.
- Only a waiting job has unsent tickets, and it has one for each of its remaining parts, or none.
- An unsent ticket is for a part that fits, by the interchange table as it is now.
- The parts that jobs have left cover as many single orders as they can, oldest first. For each kind of part, take any number of the oldest waiting orders: no other way of handing out those parts would cover more of them (src/coverage.stet).
- Only an unsent ticket is ever sent, so it fits at that moment.
- A sent ticket is never rewritten for another order or puller. It only leaves its holder as their own report, or on record as taken back from them.
- A part that anyone has reported, even late, is never on offer again. Its outcome only changes from missing to another puller's late pull, or from pulled or surplus to rejected, so it never fills a second order.
- A rejected part stays rejected, and counts for no order or job.
- A part never comes to be called missing while a late pull of it is on record.
- Each puller's own report stays on record, unchanged, even once it's outranked.
- A car isn't cleared by a change that finds one of its tickets in a puller's hands, or that costs any order its part or any queued job its tickets. Once cleared, it stays so, and never has an open ticket, sent or unsent.

**Of each of today's commands:**
- A reshuffle never touches a ticket in a puller's hands. Nor does placing the jobs, or any command but that puller's `RETURN` or report of that part, or a `RECALL` that names them.
- A `CAR`, `PARTS`, `FITS`, `SCHEDULE`, `ORDER`, `JOB` or `CANCEL` that only repeats what's on record changes nothing, and neither reshuffles nor places the jobs. How long it takes is only tested.
- A fetch only gives tickets that are on record as sent to that puller, for that order.
- A ticket's holder can always report it. So can a puller who had it taken back, if the part has no report yet. If others have only reported it missing, that puller can still report it pulled. Nobody else can report it, except to repeat their own report.
- A puller who has reported a part, and no longer holds its ticket, can only repeat that report. The repeat gets the same reply, and changes nothing.
- A part on offer stays so until it's sent, reported or dropped, or there's a `CLEAR`.
- An order or a job that's accepted is on record. It's never lost, altered or moved in the line, and only a `CANCEL` that names it cancels it.
- While no job waits, `CLEAR` is accepted exactly when the car is cleared already, or else its date has come, no puller holds one of its tickets, and there's some way for every covered order to stay covered without it. With or without jobs, it only clears a due car and removes nothing but that car's unsold parts, and a refused `CLEAR` changes nothing.
- `CAR` corrects an uncleared car, unless that would change its model while a puller holds one of its tickets, and then it changes nothing. It leaves sent tickets and reports as they are.
- Only `REJECT` rejects a part, and only the one that it names. It's accepted exactly when that part is pulled, surplus or rejected, unless it would reopen a filled order or job while the open ones are at their limit. The limits, and counting the open ones, are only tested. A repeat or a refusal changes nothing. While a late pull waits, the reason is `in_hand`.
- After a `REJECT` of a pulled part, its order is waiting again, or its job lacks that kind. One of a surplus part changes no order or job. Pullers can only repeat their earlier reports of a rejected part, which changes nothing.
- The search behind `UNFILLED` finds every unfilled order and every unfilled or short job, and no other. Turning those into the reply's lines is only tested.

**Where the proofs stop:**
- They begin with a parsed command and end with the saved rows, so they don't cover the text of a reply. What's said of one command alone is proved of the function that carries it out, and the call to that function is only tested.
- The choice of a job's car isn't proved. So it's only tested that a job gets a car when it could, that a line which doesn't place the jobs afresh wouldn't have moved one, and that an unstarted job never takes an older order's part. That the chosen parts are free and fit, and that no job is placed twice, is checked on every placing, and the proofs rely on that check.
- They don't show that a command finishes, never panics, or passes the checks below. So a command that's said above to be accepted could still fail in one of those ways, and would then save nothing.
- They start from an empty yard, so they say nothing of data that was saved some other way, such as by an earlier version.
- They take the library's word for its tables. It doesn't promise that an index lists a row only once, so each reshuffle checks that, and that no two of its orders have the same place in the line.

**Also checked before each change is saved** (src/safety.stet): an order has at most one ticket, and its status agrees with that ticket. A job's parts are on one car and agree with its status, and its unsent tickets are all there or none. A ticket has to fit whenever it changes, or its car's model or its order's or job's kinds or model do. An unsent one also has to whenever the interchange table changes.

**Only tested:**
- Against a plain record of random days: that cars, parts, fits and dates are recorded as the office gave them, that a new order or job joins the end of the line, the choice of car by crush date, which jobs get a car and which one, that an unstarted job never costs an older order its part, that `CLEAR` is accepted when it should be while a job waits, which tickets a fetch sends and which cars it passes over, whether a part that's pulled late fills its order or counts for its job, which of the other commands are accepted, which reason any other refused `REJECT` or report gives, and what `STATUS`, `UNFILLED`, `SHOW` and `DUE` say.
- On random lists: that after every line, each ticket is where planning afresh would put it. On random blocked cars: that each round of a puller's fetches reaches them all.
- On a simulated network and disk: which tokens are refused at startup, sign-in, parsing, today's date, idle connections, clients acting at the same time, and that confirmed writes survive crashes and disk faults.
- On the built server: piped lists that end at any byte (test/piped_lists.py), and its limits, with 50 pullers at once (test/load.py), and with 200 jobs and 10 pullers (test/load_jobs.py). Those fill a tenth of the cars with parts, and test/load_lists.py times a twentieth of each list. slow/full_yard.sh, which is run by hand, fills them all and times the whole lists.
