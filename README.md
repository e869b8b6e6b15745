# Salvage pull ticket queue

A TCP server that sends a salvage yard's parts pullers to donor cars. The office loads cars, an interchange table, crush dates and orders. Handhelds fetch tickets one car at a time, and report each part as pulled, damaged or missing. The server keeps reshuffling the unsent tickets to cover as many orders as it can, and lists the rest.

## Running it

    stet build
    export OFFICE_TOKENS=desk:$(openssl rand -hex 16)
    export PULLER_TOKENS=ann:$(openssl rand -hex 16),bo:$(openssl rand -hex 16)
    echo "$OFFICE_TOKENS $PULLER_TOKENS"
    tmp/main --listen 127.0.0.1:7000

It saves to the folder in `DATA` (`data` by default), and crush dates go by the machine's time zone, or `TZ`. The connection isn't encrypted, so keep it on a network that you trust.

Connect with any line client, such as `nc`. Here an Accord's hood also fits a Civic, so when the Civic's own turns out to be missing, the older order takes the Accord's.

    office> AUTH <desk's token>        OK
    office> CAR c1 civic row-1         OK
    office> PARTS c1 hood starter      OK
    office> CAR c2 accord row-7        OK
    office> PARTS c2 hood              OK
    office> FITS hood accord civic     OK
    office> ORDER o1 hood civic        OK
    office> ORDER o2 hood accord       OK
    ann>    AUTH <ann's token>         OK
    ann>    FETCH                      OK 1
                                       c1 civic row-1 hood o1
    ann>    MISSING c1 hood            OK
    office> STATUS o1                  OK queued c2
    office> UNFILLED                   OK 1
                                       o2 hood accord

## The protocol

A request is one line of words, and the first has to be `AUTH token`. Apart from the token, case is ignored. A name is 1 to 40 letters, digits and `-_./`. The reply is `OK …` or `ERR reason` (src/rejection.stet has the reasons), and a list is `OK n` followed by n lines.

| The office | |
|-|-|
| `CAR car model place` | Adds a car, or corrects it |
| `PARTS car kind…` | Adds parts to it, one of each kind |
| `DROP car kind` | Removes a part that was loaded by mistake, or sold another way |
| `FITS kind donor model` | Says that the donor model's part fits the other model |
| `UNFIT kind donor model` | Takes that back |
| `ORDER order kind model` | Orders one part for a customer's model |
| `CANCEL order` | Cancels an order whose ticket hasn't been sent |
| `RECALL puller` | Takes back all of a puller's tickets |
| `SCHEDULE car date` | Sets its crush date, as `2027-03-01` or `none` |
| `CLEAR car` | Clears it for crushing, if its date has come and it has no open tickets |

| A puller | |
|-|-|
| `FETCH` | Lists the puller's tickets as `car model place kind order`. One who has none first gets all the unsent tickets on the oldest order's car |
| `PULLED car kind`, `DAMAGED car kind`, `MISSING car kind` | Closes a ticket |
| `RETURN` | Hands back all the puller's tickets |

| Either | |
|-|-|
| `STATUS order` | Gives `unfilled`, `queued car`, `sent car`, `filled car` or `canceled` |
| `UNFILLED` | Lists the orders that can't be filled as `order kind model`, oldest first |
| `SHOW car` | Lists `car model place date`, and then `kind state [order [puller]]` for each part. The date may be `none` or `cleared` |
| `DUE` | Lists the cars whose date has come as `car model place date open-tickets` |

A write gets `OK` once it's on disk. After `ERR not_saved` nothing has changed, and after `ERR unconfirmed` or no reply it may have. Either way, it's safe to send the line again. The server hangs up after a bad token, a line that isn't a command, or one over 16 KB (`ERR too_long`).

There's room for 10,000 uncleared cars of 200 parts each, 5,000 open orders, and 100 donors for each kind and model.

## What's proved

These take the library's word for its tables.
- A reshuffle never touches a ticket in a puller's hands. Nor does any command but that puller's own, or a `RECALL` that names them.
- A ticket's holder can always report it. The part then keeps that outcome whatever commands follow, so a missing one never gets another ticket.
- A cleared car never has an open ticket.
- A fetch only gives tickets that are on record as sent to that puller, for that order. A part's record has room for just one order, so no part is promised to two.

**Checked before each change is saved:** an order has at most one ticket, its status agrees with that ticket, and a ticket that's queued or sent is for a part that fits.

**Only tested:** that as many orders as possible are covered, oldest first (against brute force), the choice of car, crush dates, sign-in, parsing, the wording of replies, clients acting at the same time, and that confirmed writes survive crashes and disk faults.
