// Why the orders and jobs still agree with their parts after `put_part`.
part of owners

pub spec fn is_for(part: Part, owner: OrderId) -> Bool {
  part is :in_stock
    or (part is :sent(named, _) | :reported(named, _, _) | :rejected(named, _) and named == owner)
}

// Either the part's ticket was sent for this owner, or nobody has the part and the owner wants it.
pub spec fn can_own(state: State, id: PartId, owner: OrderId) -> Bool {
  is_held_for(state, id, owner)
    or (is_unowned(state, id) and (is_waiting(state, owner, id.1) or suits_job(state, id, owner)))
}

// A part that was pulled for this owner can also be rejected.
pub spec fn can_put(state: State, id: PartId, owner: OrderId, part: Part) -> Bool {
  can_own(state, id, owner) or (is_pulled_for(state, id, owner) and part is :rejected(_, _))
}

pub spec fn is_unowned(state: State, id: PartId) -> Bool {
  state.parts.row(id) is not some(:sent(_, _) | :reported(_, _, :pulled))
}

pub spec fn suits_job(state: State, id: PartId, owner: OrderId) -> Bool {
  state.jobs.row(owner) is some(job)
    and job.stage is not :canceled
    and job.kinds.has(id.1)
    and (job.car is none or job.car == some(id.0))
}

pub spec fn only_part_differs(before: State, after: State, id: PartId) -> Bool {
  identical(after.cars, before.cars)
    and identical(after.interchange, before.interchange)
    and (every other: PartId {
      other == id or after.parts.row(other) == before.parts.row(other)
    })
}

pub spec fn is_put(before: State, after: State, id: PartId, owner: OrderId, part: Part) -> Bool {
  after.parts.row(id) == some(part)
    and (every other: OrderId {
      other == owner
        or (after.orders.row(other) == before.orders.row(other)
          and after.jobs.row(other) == before.jobs.row(other))
    })
    and if before.jobs.row(owner) is some(was) {
      identical(after.orders, before.orders)
        and after.jobs.row(owner) is some(now)
        and is_updated(after, owner, id.0, was, now)
    } else {
      identical(after.jobs, before.jobs)
        and before.orders.row(owner) is some(order)
        and after.orders.row(owner) == some(Order { ..order, stage: order_stage(part) })
    }
}

spec fn is_updated(state: State, id: OrderId, car: CarId, was: Job, now: Job) -> Bool {
  now.model == was.model
    and now.kinds == was.kinds
    and now.number == was.number
    and (now.stage is :canceled) == (was.stage is :canceled)
    and (now.car is none or now.car == some(car))
    and if is_all_on(state, id, was, car)
        and (was.stage is not :canceled or is_left_undone(state, id, car, was)) {
          job_matches(state, id, now)
        }
}

// None of the job's tickets is held, and one of its parts isn't pulled.
spec fn is_left_undone(state: State, id: OrderId, car: CarId, job: Job) -> Bool {
  (every part: PartId { not is_held_for(state, part, id) })
    and any kind in job.kinds { not is_pulled_for(state, (car, kind), id) }
}

proof fn owners_still_agree(before: State, after: State, id: PartId, owner: OrderId, part: Part) {
  require owners_agree(before), can_put(before, id, owner, part), is_for(part, owner)
  require is_put(before, after, id, owner, part), only_part_differs(before, after, id)
  claim owners_agree(after)
  claim keeps_orders(before, after, canceling: none)
  claim keeps_other_kinds(before, after, id.1)

  if before.jobs.row(owner) is some(job) {
    // The job was on this car or on none, so reading this car found all of its parts.
    prove is_all_on(after, owner, job, id.0)
    jobs_still_match(before, after, changed: owner)
    prove every other: PartId {
      soundness.ticket(after, other, :sent) == soundness.ticket(before, other, :sent)
        and soundness.ticket(after, other, :filled) == soundness.ticket(before, other, :filled)
    }
  } else {
    prove before.orders.row(owner)?.kind == some(id.1)
  }

  prove every kind: Kind { tickets_match(after, kind, :sent) }
  prove every kind: Kind { tickets_match(after, kind, :filled) }
}

pub spec fn keeps_other_kinds(before: State, after: State, kind: Kind) -> Bool {
  every id: OrderId {
    after.orders.row(id) == before.orders.row(id)
      or (before.orders.row(id)?.kind == some(kind) and after.orders.row(id)?.kind == some(kind))
  }
}

// What's true after a change to one part, before its kind has been reshuffled.
pub spec fn stays_agreed(before: State, after: State, kind: Kind) -> Bool {
  owners_agree(after)
    and keeps_orders(before, after, canceling: none)
    and keeps_other_kinds(before, after, kind)
}

pub proof fn needs_one_reshuffle(before: State, after: State, id: PartId) {
  require is_sound(before), only_part_differs(before, after, id), stays_agreed(before, after, id.1)
  require cleared_cars_are_closed(after), late_reports_stand(after)
  claim is_sound_but_for(after, id.1)

  jobs_and_other_kinds_hold(before, after, id.1)
}

// No part has become, or stopped being, a sent ticket or a pulled part.
pub proof fn nobody_is_affected(before: State, after: State) {
  require identical(after.orders, before.orders), identical(after.jobs, before.jobs)
  require every id: PartId {
    after.parts.row(id) == before.parts.row(id)
      or (is_unowned(before, id)
        and is_unowned(after, id)
        and after.parts.row(id) is not some(:reserved(_)))
  }

  claim if owners_agree(before) { owners_agree(after) } by {
    jobs_still_match(before, after, changed: none)
  }
}
