// The terms for what one change may do, which compare the yard before it with the yard after (see
// state.stet and commands.stet). They read the rows themselves, and use none of the commands'
// helpers or indexes, apart from `State.receipt`. soundness.stet has what's always true of a yard.
import time
import ./names { CarId, OrderId, Puller }
import ./parts { PartId }
import ./soundness { is_on_offer, is_reported }
import ./state { State }

// Each sent ticket is still for the same part and order, in the same puller's hands.
pub spec fn keeps_sent_tickets(before: State, after: State, except: Puller?) -> Bool {
  every id: PartId {
    if before.parts.row(id) is some(:sent(_, holder)) and except != some(holder) {
      after.parts.row(id) == before.parts.row(id)
    }
  }
}

// A ticket only leaves a puller's hands as their own report, or in a way that lets them report it
// late. So it can't just be dropped, or turned into another.
pub spec fn accounts_for_sent_tickets(before: State, after: State) -> Bool {
  every id: PartId {
    if before.parts.row(id) is some(:sent(order, holder)) {
      after.parts.row(id) == before.parts.row(id)
        or (after.parts.row(id) is some(:reported(closed, reporter, _))
          and closed == order
          and reporter == holder)
        or (after.kept_receipts.row((id.0, id.1, holder)) is not none and is_pulled_late(after, id))
        or (after.taken_back.row((id.0, id.1, holder))?.order == some(order)
          and after.parts.row(id) is not some(:sent(_, _)))
    }
  }
}

// No part has changed, other than to gain or lose an unsent ticket.
pub spec fn same_parts_but_for_unsent(before: State, after: State, except: PartId?) -> Bool {
  every id: PartId {
    except == some(id)
      or after.parts.row(id) == before.parts.row(id)
      or (is_on_offer(before, id) and is_on_offer(after, id))
  }
}

// No order has changed, other than to gain or lose an unsent ticket.
pub spec fn same_orders_but_for_unsent(before: State, after: State) -> Bool {
  every id: OrderId {
    after.orders.row(id) == before.orders.row(id)
      or (before.orders.row(id) is some(was)
        and after.orders.row(id) is some(now)
        and was.stage is :unfilled | :queued
        and now.stage is :unfilled | :queued
        and now.kind == was.kind
        and now.model == was.model
        and now.number == was.number)
  }
}

// Both of those, and no car, fit, job or report has changed at all.
pub spec fn same_yard_but_for_unsent(before: State, after: State) -> Bool {
  identical(after.cars, before.cars)
    and identical(after.interchange, before.interchange)
    and identical(after.jobs, before.jobs)
    and identical(after.late_reports, before.late_reports)
    and identical(after.kept_receipts, before.kept_receipts)
    and identical(after.taken_back, before.taken_back)
    and same_parts_but_for_unsent(before, after, except: none)
    and same_orders_but_for_unsent(before, after)
}

// A part that's on offer stays so, unless its ticket is sent. Without this, a command could make
// any plan the best one, by losing the parts that would do better.
pub spec fn keeps_stock(before: State, after: State, except: PartId?) -> Bool {
  every id: PartId {
    if is_on_offer(before, id) and except != some(id) {
      is_on_offer(after, id) or after.parts.row(id) is some(:sent(_, _))
    }
  }
}

// A ticket that reaches a puller is the unsent one that its part had, and so it fits.
pub spec fn sends_only_queued_tickets(before: State, after: State) -> Bool {
  every id: PartId {
    if after.parts.row(id) is some(:sent(order, _)) {
      before.parts.row(id) == after.parts.row(id)
        or before.parts.row(id) == some(:queued(order))
        or before.parts.row(id) == some(:reserved(order))
    }
  }
}

// No order is lost, altered or moved in the line, and none is canceled or brought back unasked.
pub spec fn keeps_orders(before: State, after: State, canceling: OrderId?) -> Bool {
  keeps_jobs(before, after, canceling) and every id: OrderId {
    if before.orders.row(id) is some(was) {
      after.orders.row(id) is some(now)
        and now.kind == was.kind
        and now.model == was.model
        and now.number == was.number
        and ((now.stage is :canceled) == (was.stage is :canceled)
          or (canceling == some(id) and now.stage is :canceled))
    }
  }
}

// Nor is any job.
spec fn keeps_jobs(before: State, after: State, canceling: OrderId?) -> Bool {
  every id: OrderId {
    if before.jobs.row(id) is some(was) {
      after.jobs.row(id) is some(now)
        and now.kinds == was.kinds
        and now.model == was.model
        and now.number == was.number
        and ((now.stage is :canceled) == (was.stage is :canceled)
          or (canceling == some(id) and now.stage is :canceled))
    }
  }
}

// A part that was reported stays that way, so it has no new ticket. Its outcome only changes from
// missing to another puller's late pull, or from pulled to rejected. Even then, each puller's own
// report stays on record.
pub spec fn keeps_reports(before: State, after: State) -> Bool {
  every id: PartId {
    (if is_reported(before, id) and after.parts.row(id) != before.parts.row(id) {
      (before.parts.row(id) is some(:reported(_, reporter, :missing))
          and is_pulled_late(after, id)
          and after.late_reports.row(id)?.puller != some(reporter))
        or rejects_pull(before, after, id)
    })
      and (if before.late_reports.row(id) is some(was) {
        after.late_reports.row(id) is some(now)
          and (now == was or (now.outcome is :pulled and was.outcome is not :pulled))
      })
      and every puller: Puller {
        if before.receipt(puller, id) is some(receipt) {
          after.receipt(puller, id) == some(receipt)
        }
      }
  }
}

// The part had been pulled, and now it's rejected. It names the same order and puller.
pub spec fn rejects_pull(before: State, after: State, id: PartId) -> Bool {
  before.parts.row(id) is some(:reported(order, puller, :pulled) | :surplus(order, puller))
    and after.parts.row(id) == some(:rejected(order, puller))
}

pub spec fn is_rejected(state: State, id: PartId) -> Bool {
  state.parts.row(id) is some(:rejected(_, _))
}

pub spec fn rejects_nothing(before: State, after: State) -> Bool {
  every id: PartId {
    if is_rejected(after, id) { is_rejected(before, id) }
  }
}

// After any change, a rejected part is still not on offer, and counts for no order or job.
pub proof fn rejected_part_is_never_used(before: State, after: State, id: PartId) {
  require keeps_reports(before, after), is_rejected(before, id)
  claim after.parts.row(id) == before.parts.row(id)
  claim after.parts.row(id) is some(part) and not part.is_on_offer() and part.order() is none
}

// The part was closed by its late report, which says that it was pulled.
pub spec fn is_pulled_late(state: State, id: PartId) -> Bool {
  state.late_reports.row(id) is some(pull)
    and pull.outcome is :pulled
    and (state.parts.row(id) == some(:reported(pull.order, pull.puller, :pulled))
      or state.parts.row(id) == some(:surplus(pull.order, pull.puller)))
}

// No part comes to be called missing while a puller's word is on record that they pulled it.
pub spec fn believes_pulls(before: State, after: State) -> Bool {
  every id: PartId {
    if is_wrongly_missing(after, id) { is_wrongly_missing(before, id) }
  }
}

// Those four rules together.
pub spec fn respects_tickets(before: State, after: State) -> Bool {
  accounts_for_sent_tickets(before, after)
    and sends_only_queued_tickets(before, after)
    and keeps_reports(before, after)
    and believes_pulls(before, after)
}

// This puller's report may have closed the part, and unsent tickets may have moved.
pub spec fn only_reports(before: State, after: State, puller: Puller, id: PartId) -> Bool {
  keeps_sent_tickets(before, after, except: puller)
    and same_parts_but_for_unsent(before, after, except: id)
    and (is_reported(after, id) or same_parts_but_for_unsent(before, after, except: none))
}

pub spec fn is_wrongly_missing(state: State, id: PartId) -> Bool {
  state.parts.row(id) is some(:reported(_, _, :missing))
    and state.late_reports.row(id)?.outcome is some(:pulled)
}

pub spec fn is_cleared(state: State, car: CarId) -> Bool {
  state.cars.row(car)?.fate is some(:cleared)
}

pub spec fn is_due(state: State, car: CarId, today: time.Date) -> Bool {
  state.cars.row(car)?.fate is some(:scheduled(date)) and not (today < date)
}

pub spec fn has_open_ticket(state: State, car: CarId) -> Bool {
  any id: PartId {
    id.0 == car and state.parts.row(id) is some(:queued(_) | :reserved(_) | :sent(_, _))
  }
}

pub spec fn has_sent_ticket(state: State, car: CarId) -> Bool {
  any id: PartId { id.0 == car and state.parts.row(id) is some(:sent(_, _)) }
}

// Each order that had a part still has one, at the same stage.
pub spec fn keeps_covered(before: State, after: State) -> Bool {
  every id: OrderId {
    if before.orders.row(id)?.stage is some(:queued | :sent | :filled) {
      after.orders.row(id) == before.orders.row(id)
    }
  }
}

// Each job that had unsent tickets still has some.
pub spec fn keeps_jobs_queued(before: State, after: State) -> Bool {
  every job: OrderId {
    if is_queued_job(before, job) { is_queued_job(after, job) }
  }
}

pub spec fn is_queued_job(state: State, job: OrderId) -> Bool {
  any id: PartId { state.parts.row(id) == some(:reserved(job)) }
}

// A cleared car stays cleared. No other car becomes so if a puller had a ticket for it before the
// change, or if an order or a job loses its parts, so its tickets can't just be thrown away.
pub spec fn respects_clearing(before: State, after: State) -> Bool {
  every car: CarId {
    if is_cleared(before, car) {
      is_cleared(after, car)
    } else if is_cleared(after, car) {
      not has_sent_ticket(before, car)
        and keeps_covered(before, after)
        and keeps_jobs_queued(before, after)
    }
  }
}

// The same cars are cleared.
pub spec fn clears_nothing(before: State, after: State) -> Bool {
  every car: CarId { is_cleared(after, car) == is_cleared(before, car) }
}
