// Rejects the pulled parts that fail their test on the bench.
import ./change_terms { is_rejected, keeps_orders, rejects_pull, same_parts_but_for_unsent }
import ./jobs
import ./late
import ./names { Kind, OrderId, Puller }
import ./orders
import ./owners
import ./parts { PartId }
import ./placing { Placement }
import ./refusal { Refusal }
import ./reshuffle
import ./soundness {
  is_sound, is_sound_but_for, is_waiting, jobs_and_other_kinds_hold, jobs_are_placed,
}
import ./state { State }

// A repeat changes nothing, so it can't undo the replacement.
pub fn reject(edit state: State, id: PartId) -> Placement {
  claim if is_sound(old state) {
    is_sound(state) and keeps_orders(old state, state, canceling: none)
  }

  claim if succeeds and result is :current and jobs_are_placed(old state) { jobs_are_placed(state) }
  claim if fails or is_rejected(old state, id) {
    identical(state, old state)
  } else {
    only_rejects(old state, state, id)
  }

  claim match (old state).parts.row(id) {
    some(:reported(owner, _, :pulled)) => if is_sound(old state) {
      fails == would_pass_limit(old state, owner) and if succeeds { needs(state, owner, id.1) }
    }
    some(:surplus(_, _)) => succeeds
      and result is :current
      and identical(state.orders, (old state).orders)
      and identical(state.jobs, (old state).jobs)
    some(:rejected(_, _)) => succeeds and result is :current
    else => fails
  }

  // The office is never told that a part wasn't pulled while a late pull of it is waiting.
  claim if (old state).parts.row(id) is some(:sent(_, _))
      and (old state).late_reports.row(id)?.outcome is some(:pulled) {
    fails Refusal.in_hand
  }

  match state.parts.get(id) else fail Refusal.no_such_part {
    :reported(owner, puller, :pulled) => {
      check_limit(state, owner)
      reopen(edit state, id, owner, puller)
      :stale
    }
    :surplus(order, puller) => {
      state.parts.put(id, :rejected(order, puller))
      proof owners.nobody_is_affected(old state, state)
      proof jobs_and_other_kinds_hold(old state, state, none)
      :current  // The part wasn't on offer, and counted for nothing.
    }
    :rejected(_, _) => :current
    :sent(_, _) if late.waiting_report(state, id)?.outcome is some(:pulled) => fail Refusal.in_hand
    :in_stock | :queued(_) | :reserved(_) | :sent(_, _) | :reported(_, _, :damaged | :missing) =>
      fail Refusal.not_pulled
  }
}

// A job that isn't filled is open already, or stays canceled.
fn check_limit(state: State, owner: OrderId) {
  if state.jobs.get(owner) is some(job) {
    if job.stage is :filled and jobs.is_at_limit(state) { fail Refusal.too_many_jobs }
  } else if orders.is_at_limit(state) {
    fail Refusal.too_many_orders
  }
}

// The order or job needs this kind of part again, in its old place in the line.
fn reopen(edit state: State, id: PartId, owner: OrderId, puller: Puller) {
  proved require state.parts.row(id) == some(:reported(owner, puller, :pulled))
  claim only_rejects(old state, state, id)
  claim if is_sound(old state) {
    is_sound(state)
      and keeps_orders(old state, state, canceling: none)
      and needs(state, owner, id.1)
  }

  late.keep_receipts(edit state, id)
  proof owners.nobody_is_affected(old state, state)
  owners.put_part(edit state, id, owner, :rejected(owner, puller))
  prove if is_sound(old state) { is_sound_but_for(state, id.1) } by {
    owners.needs_one_reshuffle(old state, state, id)
  }

  reshuffle.run(edit state, id.1)
}

// ## The terms of the claims

// This part is rejected, and unsent tickets may have moved. Every report is on record as it was.
pub spec fn only_rejects(before: State, after: State, id: PartId) -> Bool {
  rejects_pull(before, after, id)
    and same_parts_but_for_unsent(before, after, except: id)
    and identical(after.cars, before.cars)
    and identical(after.late_reports, before.late_reports)
    and identical(after.taken_back, before.taken_back)
    and every part: PartId {
      every puller: Puller { after.receipt(puller, part) == before.receipt(puller, part) }
    }
}

// The order is waiting again, or the job is without this kind of part.
pub spec fn needs(state: State, owner: OrderId, kind: Kind) -> Bool {
  is_waiting(state, owner, kind) or (state.jobs.row(owner) is some(job) and job.remaining.has(kind))
}

pub spec fn would_pass_limit(state: State, owner: OrderId) -> Bool {
  (state.orders.row(owner)?.stage is some(:filled) and orders.is_at_limit(state))
    or (state.jobs.row(owner)?.stage is some(:filled) and jobs.is_at_limit(state))
}
