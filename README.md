# Salvage pull ticket queue

A salvage yard sells used parts that are still attached to wrecked cars. This TCP server decides which car supplies each order, and sends the yard's parts pullers there.

The office loads its cars, a table of which models' parts are interchangeable, the dates for crushing, and its customers' orders. The server gives each order a *ticket* for one part on one car. A puller's handheld fetches the tickets for one car at a time, and reports each part as pulled, damaged or missing. When a part proves unusable, the server *reshuffles* the tickets that it hasn't sent yet, to cover as many orders as it can, and lists the rest. The office can also order a *job*, whose parts all have to come from one car, and *reject* a pulled part that fails its test.

## Trying it

Paste this into bash, in the project's folder. The first build takes a minute or two. It starts a server with an empty yard, and plays both the office and a puller called ann.

```bash
stet build
export OFFICE_TOKENS=desk:example-token-for-the-desk PULLER_TOKENS=ann:example-token-for-ann
DATA=$(mktemp -d) tmp/main --listen 127.0.0.1:7000 &
server=$!
until (: <> /dev/tcp/127.0.0.1/7000) 2> /dev/null; do sleep 0.1; done
exec {office}<> /dev/tcp/127.0.0.1/7000 {ann}<> /dev/tcp/127.0.0.1/7000

# Sends a line on one of those connections, and prints it with its reply.
ask() {
  echo "$2" >&"$1"
  read -r reply <&"$1"
  echo "$2 -> $reply"
  if [[ $reply == OK\ [0-9]* ]]; then head -n "${reply#OK }" <&"$1"; fi
}

ask $office 'AUTH example-token-for-the-desk'
ask $office 'CAR c1 civic row-1'
ask $office 'PARTS c1 hood starter'
ask $office 'CAR c2 accord row-7'
ask $office 'PARTS c2 hood'
ask $office 'FITS hood accord civic'
ask $office 'ORDER o1 hood civic'
ask $office 'ORDER o2 hood accord'
ask $ann 'AUTH example-token-for-ann'
ask $ann 'FETCH'
ask $ann 'MISSING c1 hood'
ask $office 'STATUS o1'
ask $office 'UNFILLED'
ask $ann 'FETCH'
kill $server
```

An Accord's hood also fits a Civic. So when the Civic's own turns out to be missing, the older order takes the Accord's, and the newer one is listed as unfilled. Apart from the build's messages and the server's log, it prints this:

```text
listening on 127.0.0.1:7000
AUTH example-token-for-the-desk -> OK
CAR c1 civic row-1 -> OK
PARTS c1 hood starter -> OK
CAR c2 accord row-7 -> OK
PARTS c2 hood -> OK
FITS hood accord civic -> OK
ORDER o1 hood civic -> OK
ORDER o2 hood accord -> OK
AUTH example-token-for-ann -> OK
FETCH -> OK 1
c1 civic row-1 hood o1
MISSING c1 hood -> OK
STATUS o1 -> OK queued c2
UNFILLED -> OK 1
o2 hood accord
FETCH -> OK 1
c2 accord row-7 hood o1
```

## Running it in a yard

`OFFICE_TOKENS` and `PULLER_TOKENS` each hold `name:token` pairs, with commas between them. Give each desk and each puller a token of their own, such as `openssl rand -hex 16` prints. The server won't start, and exits with code 2, if a token contains a space or is too long for a line.

The server saves to the folder in `DATA`, which is `data` by default. Crush dates go by the machine's time zone, or by `TZ`. The connection isn't encrypted, so keep it on a network that you trust.

The office should know three things:
- **A recalled puller isn't told.** Their handheld still shows the tickets, so make sure that they've left a car before you clear it.
- **Loading an old stock list brings back dropped parts.** Once you `DROP` a part, take it off your lists too. Parts that a puller has reported don't come back.
- **A puller's wrong report can't be corrected,** by them or by the office. A part that's reported missing or damaged by mistake is never offered again.

## The protocol

Any line client will do, such as `nc`. A request is one line of words, and a connection's first line has to be `AUTH token`. Apart from the token, case is ignored. A name is 1 to 40 letters, digits and `-_./`. The reply is `OK …` or `ERR reason`, and a list is `OK n` followed by n lines.

| The office | |
|-|-|
| `CAR car model place` | Adds a car, or corrects it. Its model can't change while a puller holds one of its tickets |
| `PARTS car kind…` | Adds parts to it, one of each kind |
| `DROP car kind` | Removes a part that was loaded by mistake, or sold another way |
| `FITS kind donor model` | Says that the donor model's part fits the other model |
| `UNFIT kind donor model` | Takes that back |
| `ORDER order kind model` | Orders one part for a customer's model. The same line again counts as a repeat, even once the order is filled, so give each order a new id |
| `JOB job model kind kind…` | Orders 2 to 10 different kinds, all from one car (see Jobs, below) |
| `CANCEL order` | Cancels an open order or job, unless a puller holds one of its tickets |
| `RECALL puller` | Takes back all of a puller's tickets |
| `REJECT car kind` | Rejects a pulled part that failed on the bench (see Rejected parts, below) |
| `SCHEDULE car date` | Sets its crush date, as `2027-03-01` or `none` |
| `CLEAR car` | Clears it for crushing, if its date has come, no puller holds one of its tickets, and every queued order and job stays queued without it |

| A puller | |
|-|-|
| `FETCH` | Lists the puller's tickets as `car model place kind order`. One who has none first gets all the unsent tickets on the oldest order's or job's car, passing over the cars that they've handed back. Once only those have tickets, the puller goes around them again |
| `PULLED car kind`, `DAMAGED car kind`, `MISSING car kind` | Closes a ticket. The reply is `OK late` if the ticket had been returned or recalled, which makes it a *late* report |
| `RETURN` | Hands back all the puller's tickets |

| Either | |
|-|-|
| `STATUS order` | Gives `unfilled`, `queued car`, `sent car`, `filled car` or `canceled`. A job can also be `short car` |
| `UNFILLED` | Lists the orders that can't be filled as `order kind model`, oldest first. An unfilled or short job has a line for each remaining part, sorted by kind |
| `SHOW car` | Lists `car model place date`, and then `kind state [order [puller]]` for each part. The date may be `none` or `cleared`. A part's line ends with `late outcome puller` if a late report of it is waiting, or the holder's report counted instead |
| `DUE` | Lists the cars whose date has come as `car model place date open-tickets` |

A write gets `OK` once it's on disk. If a reply is lost, it's safe to send the line again, except that a second `RECALL` also takes whatever that puller has fetched since.

There's room for 10,000 uncleared cars of 200 parts each, 5,000 open orders, 200 open jobs, and 100 donors for each kind and model. Closed orders, jobs, tickets and cleared cars are kept in memory for good. NOTES.md has the finer rules, such as which car an order takes and when a late report counts.

### Errors

A line that gets `ERR` changes nothing at all, unless the reason is `unconfirmed`. The server hangs up after the first five reasons here.

| Reason | What it means |
|-|-|
| `not_signed_in` | The first line wasn't `AUTH` with a known token. Not even a blank line or a byte-order mark may come before it. |
| `busy` | The client's address has tried too many wrong tokens, or the server has no room for another connection. |
| `unknown_command` | There's no such command, or it has the wrong number of words. |
| `too_long` | The line is over 16 KB. |
| `unfinished_line` | The last line had no newline. It may have been cut off, so it wasn't run. |
| `forbidden` | The office sent a puller's command, or a puller sent the office's. |
| `bad_name`, `bad_date` | A name or a date isn't valid. |
| `bad_job` | The job doesn't list 2 to 10 different kinds. |
| `no_such_car`, `no_such_part`, `no_such_fit`, `no_such_order` | The car, the part, the row of the interchange table, or the order or job isn't on record. |
| `id_in_use` | A different order or job has that id, or a canceled one does. |
| `in_hand` | A puller holds a ticket for that part, car, order or job. |
| `already_reported` | The part already has a report, or the order or job is filled. |
| `not_your_ticket` | This puller was never sent for that part. |
| `no_tickets` | The puller holds no tickets to return or recall. |
| `not_pulled` | The part wasn't pulled, so it can't be rejected. |
| `not_due` | The car has no crush date, or its date hasn't come. |
| `open_tickets` | A puller holds one of the car's tickets, or a queued order or job wouldn't stay queued without the car. |
| `cleared` | The car has been cleared for crushing. |
| `too_many_cars`, `too_many_parts`, `too_many_donors`, `too_many_orders`, `too_many_jobs` | The line would pass one of the limits above. |
| `not_saved` | The change couldn't be written to disk. Send the line again. |
| `unconfirmed` | The change may or may not have been saved. Send the line again, as if its reply was lost. |

## Jobs

An engine needs its own computer, so `JOB j1 civic engine ecu` gets tickets for both on one car, or for neither. Jobs and orders share their ids and one line by age, and a job's tickets carry its id in the order's place. A job takes the car that leaves the most single orders covered, and never costs an older order its part until it's started. Choosing the jobs' cars is called *placing* them, and NOTES.md has the exact rules.

**Pullers: inspect all of a job's parts before you pull any.** If one is damaged or missing, report it, finish the car's other orders, and `RETURN` the rest. The job then moves whole to another car, if one can supply it. But the first pull *starts* the job, and ties it to that car for as long as a pulled part counts for it. If the car can't supply the rest, the job is `short`, and stays open so that the office can call the customer.

## Rejected parts

`REJECT c1 starter` takes a part that `SHOW` calls `pulled`, even on a cleared car, and `SHOW` then has `starter rejected o1 ann`. Its order needs a starter again, under the same id and in its old place in the line, so it can take a newer order's unsent ticket. A `surplus` part can be rejected too, which reopens nothing. A filled order or job isn't reopened past the limit on open ones.

**If `REJECT` gets `ERR in_hand`, recall the holder, and reject the part then.** A recalled puller has brought it in while another holds its ticket, so `SHOW` has `ecu sent o1 bo late pulled ann`. After `RECALL bo`, ann's pull counts, and can be rejected. Left alone, it would fill the order once bo found the part missing.

A job with no pulled part left is no longer started, and moves whole. **A job that still has a good pulled part isn't split:** it stays on its car, and is `short`. A canceled job stays canceled.

## Loading lists

A list can be piped in after the `AUTH` line. From then on, a byte-order mark that starts a line is ignored, and a line with no words is skipped without a reply. **End the last line with a newline,** or it won't be run.

After every line, the tickets are where the rules put them, but a line only costs time if it could move one. These times are for 9,000 cars of 100 models, each with 80 of 200 kinds, with each list sent a line at a time on a four-core machine (`slow/full_yard.sh`).

| List | Lines | 5,000 orders wait | 200 jobs wait too |
|-|-|-|-|
| Stock, again | 18,000 | 2 s | 2 s |
| Interchange, again | 20,000 | 2 s | 1 s |
| Dates, again | 9,000 | 1 s | 1 s |
| 1,000 new cars | 2,000 | 5 s | 13 s |
| New interchange rows | 20,000 | 50 s | 56 s |
| New dates | 9,000 | 35 s | 53 s |

A list is slower if most of its lines could move a ticket. With those orders and jobs waiting, dates that each put a car ahead of all the others would take about 6 minutes, and stocking an empty yard about 3, going by the first twentieth of each. `DROP`, `UNFIT`, a change of model, and a `JOB` or `CANCEL` that isn't a repeat always place the jobs afresh, which takes about 0.1 s in that yard.

## What's proved, and what's only tested

`stet prove` checks the proofs, which hold for every input, and `stet test --scripts` runs the tests. A part is *on offer* while it's in stock or its ticket is unsent. An open order or job is *waiting* while no puller holds a ticket for it. SPEC.md makes four promises.

**1. One part is never promised to two orders.** It's proved that each queued, sent or filled order has exactly one part, which names no other order or job, and that a pulled part never fills a second order. It's only tested that the replies say so, and that this holds when several clients act at once.

**2. A ticket in a puller's hands is never reassigned by a reshuffle.** It's proved that neither a reshuffle nor placing the jobs touches it. It only leaves by that puller's report or `RETURN`, or by a `RECALL` that names them. It's only tested that signing in finds the right puller, and that they keep their tickets through a crash.

**3. A missing part is never offered again.** It's proved that a part that anyone has reported, even late, is never on offer again, whatever the office loads. If another puller already holds its ticket, they keep that. It's only tested that the report survives a crash or a disk fault.

**4. A car with open tickets is never cleared.** It's proved that a car is only cleared once it's due, while no puller holds one of its tickets, and if that costs no order its part and no queued job its tickets. It then stays cleared, and never has a ticket again. It's also proved that `CLEAR` is accepted whenever those allow, so long as no job waits. With a job waiting that's only tested, and so is finding today's date.

These are proved too:
- The parts that jobs have left cover as many single orders as they can, oldest first, and a ticket's part fits until it's sent.
- A job's tickets and pulled parts are all on one car, and a waiting job has tickets for all its remaining parts or for none.
- An accepted order or job is never lost, altered or moved in the line, and only its own `CANCEL` cancels it.
- A ticket's holder can always report it, and nobody can who wasn't sent for the part. Each report stays on record, and repeating it changes nothing.
- Only `REJECT` rejects a part, and only a pulled or surplus one. That part then counts for nothing, and the order or job that it counted for lacks it again.
- A `CAR`, `PARTS`, `FITS`, `SCHEDULE`, `ORDER`, `JOB` or `CANCEL` that repeats what's on record changes nothing.

`stet prove --list-claims` lists the rest. The proofs stop in these places:
- They begin with a parsed command and end with the saved rows, so they don't cover the text of a reply. What's said of one command alone is proved of the function that carries it out, and the call to that function is only tested.
- They don't cover the choice of a job's car. It's only tested that a job gets a car when it could, that skipping a placing leaves it on the right one, and that an unstarted job never takes an older order's part. That the chosen parts are free and fit, and that no job is placed twice, is checked on every placing, and the proofs rely on that check.
- They don't show that a command finishes, never panics, or passes the checks that src/safety.stet makes before each change is saved. So one that's said above to be accepted could still fail, and would then save nothing.
- They start from an empty yard, so they say nothing of data that an earlier version saved.
- They take the library's word for its tables. It doesn't promise that an index lists a row only once, so each reshuffle checks that, and that no two of its orders have the same place in the line.

The rest is only tested:
- Random days are played against a plain record of the rules. They check that the yard is recorded as the office gave it, that new orders join the end of the line, which cars are chosen, which tickets a fetch sends, whether a late pull fills its order, which other commands are accepted, and what the replies say.
- A simulated network and disk check the tokens, parsing, idle connections, races, and that confirmed writes survive crashes and disk faults.
- The scripts in test/ run the built server on the example above, on piped lists, and at its limits with 50 pullers. They fill a tenth of the cars with parts, and time a twentieth of each list. slow/full_yard.sh, which is run by hand, does it all.
