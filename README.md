# Salvage pull ticket queue

A TCP server that sends a salvage yard's parts pullers to donor cars. The office loads cars, an interchange table, crush dates and orders. Handhelds fetch tickets one car at a time, and report each part as pulled, damaged or missing. The server keeps reshuffling the unsent tickets to cover as many orders as it can, and lists the rest.

## Running it

    stet build
    export OFFICE_TOKENS=desk:$(openssl rand -hex 16)
    export PULLER_TOKENS=ann:$(openssl rand -hex 16),bo:$(openssl rand -hex 16)
    echo "$OFFICE_TOKENS $PULLER_TOKENS"
    tmp/main --listen 127.0.0.1:7000

It saves to the folder in `DATA` (`data` by default), and crush dates go by the machine's time zone, or `TZ`. The connection isn't encrypted, so keep it on a network that you trust.

Connect with any line client, such as `nc`. Here an Accord's hood also fits a Civic, so when the Civic's own turns out to be missing, the older order takes the Accord's.

    office> AUTH <desk's token>        OK
    office> CAR c1 civic row-1         OK
    office> PARTS c1 hood starter      OK
    office> CAR c2 accord row-7        OK
    office> PARTS c2 hood              OK
    office> FITS hood accord civic     OK
    office> ORDER o1 hood civic        OK
    office> ORDER o2 hood accord       OK
    ann>    AUTH <ann's token>         OK
    ann>    FETCH                      OK 1
                                       c1 civic row-1 hood o1
    ann>    MISSING c1 hood            OK
    office> STATUS o1                  OK queued c2
    office> UNFILLED                   OK 1
                                       o2 hood accord

## The protocol

A request is one line of words, and the first has to be `AUTH token`. So the server won't start, and exits with code 2, if a token contains a space or is too long for that line. Apart from the token, case is ignored. A name is 1 to 40 letters, digits and `-_./`. The reply is `OK …` or `ERR reason` (src/rejection.stet has the reasons), and a list is `OK n` followed by n lines.

| The office | |
|-|-|
| `CAR car model place` | Adds a car, or corrects it. Its model can't change while a puller holds one of its tickets |
| `PARTS car kind…` | Adds parts to it, one of each kind |
| `DROP car kind` | Removes a part that was loaded by mistake, or sold another way |
| `FITS kind donor model` | Says that the donor model's part fits the other model |
| `UNFIT kind donor model` | Takes that back |
| `ORDER order kind model` | Orders one part for a customer's model |
| `CANCEL order` | Cancels an order whose ticket hasn't been sent |
| `RECALL puller` | Takes back all of a puller's tickets |
| `SCHEDULE car date` | Sets its crush date, as `2027-03-01` or `none` |
| `CLEAR car` | Clears it for crushing, if its date has come, no puller holds one of its tickets, and its unsent ones can move to other cars |

| A puller | |
|-|-|
| `FETCH` | Lists the puller's tickets as `car model place kind order`. One who has none first gets all the unsent tickets on the oldest order's car, passing over the cars that they've handed back (see NOTES.md) |
| `PULLED car kind`, `DAMAGED car kind`, `MISSING car kind` | Closes a ticket. The reply is `OK late` if the ticket had been returned or recalled (see NOTES.md) |
| `RETURN` | Hands back all the puller's tickets |

| Either | |
|-|-|
| `STATUS order` | Gives `unfilled`, `queued car`, `sent car`, `filled car` or `canceled` |
| `UNFILLED` | Lists the orders that can't be filled as `order kind model`, oldest first |
| `SHOW car` | Lists `car model place date`, and then `kind state [order [puller]]` for each part. The date may be `none` or `cleared` |
| `DUE` | Lists the cars whose date has come as `car model place date open-tickets` |

A write gets `OK` once it's on disk. After `ERR not_saved` nothing has changed, and after `ERR unconfirmed` or no reply it may have. Either way, it's safe to send the line again, except that a second `RECALL` also takes whatever that puller has fetched since. The server hangs up after a bad token, a line that isn't a command, or one over 16 KB (`ERR too_long`).

There's room for 10,000 uncleared cars of 200 parts each, 5,000 open orders, and 100 donors for each kind and model. Closed orders, tickets and cleared cars are kept in memory for good.

## What's proved

**Of every change to the saved data,** including one that's added later (src/state.stet):
- Each order that's queued, sent or filled has exactly one part, which names that order and no other. So no two orders are covered by one part. An unfilled or canceled order has none.
- An unsent ticket is for a part that fits, by the interchange table as it is now.
- As many orders are covered as can be, oldest first. For each kind of part, take any number of the oldest waiting orders: no way of handing out the parts on offer would cover more of them (src/coverage.stet).
- Only an unsent ticket is ever sent, so it fits at that moment.
- A sent ticket is never rewritten for another order or puller. It only leaves its holder as their own report, or on record as taken back from them.
- A part that anyone has reported, even late, is never on offer again. Its outcome only changes from missing to another puller's late pull, so it never fills a second order.
- A part never comes to be called missing while a late pull of it is on record.
- Each puller's own report stays on record, unchanged, even once it's outranked.
- A car isn't cleared by a change that finds one of its tickets in a puller's hands, or that costs any order its part. Once cleared, it stays so, and never has an open ticket, sent or unsent.

**Of each of today's commands:**
- A reshuffle never touches a ticket in a puller's hands. Nor does any command but that puller's `RETURN` or report of that part, or a `RECALL` that names them.
- A fetch only gives tickets that are on record as sent to that puller, for that order.
- A ticket's holder can always report it. So can a puller who's on record as having had it taken back, unless the part has a report already. Even then, they can report it pulled if all that it has are other pullers' reports of missing. Nobody else can report it, except to repeat their own report.
- A puller who has reported a part, and no longer holds its ticket, can only repeat that report. It's late exactly if it was the first time, and it changes nothing.
- A part on offer stays so until it's sent, reported or dropped, or there's a `CLEAR`.
- An order that's accepted is on record. It's never lost, altered or moved in the line, and only a `CANCEL` that names it cancels it.
- `CLEAR` is accepted exactly when the car is cleared already, or else its date has come, no puller holds one of its tickets, and there's some way for every covered order to stay covered without it. It removes nothing but that car's unsold parts, and a refused `CLEAR` changes nothing.
- `CAR` corrects an uncleared car, unless that would change its model while a puller holds one of its tickets, and then it changes nothing. It leaves sent tickets and reports as they are.
- `UNFILLED` finds every unfilled order, and no other.

**Where the proofs stop.** They begin with a parsed command and end with the rows, and take the library's word for its tables. What's said of one command alone is proved of the function that carries it out, and the call to that function is only tested. They start from an empty yard, so they say nothing of data that was saved some other way. They don't show that a command finishes, or never panics. A panic saves nothing. The library doesn't promise that an index lists a row only once, so each reshuffle checks that, and that no two of its orders have the same place in the line.

**Also checked before each change is saved** (src/safety.stet): an order has at most one ticket, and its status agrees with that ticket. A ticket has to fit whenever it changes, or its car's model or its order's kind or model does. An unsent one also has to whenever the interchange table changes.

**Only tested:**
- Against a plain record of random days: that cars, parts, fits and dates are recorded as the office gave them, that a new order joins the end of the line, the choice of car by crush date, which tickets a fetch sends and which cars it passes over, whether a part that's pulled late fills its order, which of the other commands are accepted, and what `STATUS`, `SHOW` and `DUE` say.
- On a simulated network and disk: which tokens are refused at startup, sign-in, parsing, today's date, idle connections, clients acting at the same time, and that confirmed writes survive crashes and disk faults.
- On the built server: its limits, with 50 pullers at once. test/load.py fills a tenth of the cars with parts, and slow/full_yard.sh, which is run by hand, fills them all.
