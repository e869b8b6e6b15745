// What a *sound* yard is, which is what's proved to be true between any two commands. These terms
// read the rows themselves. change_terms.stet has those for what one change may do.
part coverage, job_soundness

import ./names { CarId, Kind, Model, OrderId }
import ./parts { PartId }
import ./state { Job, Stage, State }

// All is as it should be, except that the waiting jobs may need placing afresh.
pub spec fn is_sound(state: State) -> Bool { is_sound_but_for(state, none) }

// The same, except that one kind of part may need a reshuffle.
pub spec fn is_sound_but_for(state: State, stale: Kind?) -> Bool {
  is_sound_but_for_queues(state)
    and every kind: Kind { stale == some(kind) or is_settled(state, kind) }
}

// The same, except that each kind of part on one car may.
pub spec fn is_sound_but_for_car(state: State, car: CarId) -> Bool {
  is_sound_but_for_queues(state) and every kind: Kind {
    state.parts.row((car, kind)) is not none or is_settled(state, kind)
  }
}

// The same, except that any kind may.
pub spec fn is_sound_but_for_queues(state: State) -> Bool {
  cleared_cars_are_closed(state) and late_reports_stand(state) and owners_agree(state)
}

pub spec fn is_reported(state: State, id: PartId) -> Bool {
  state.parts.row(id) is some(:reported(_, _, _) | :surplus(_, _) | :rejected(_, _))
}

// A part that was reported late isn't on offer. At most, another puller still has a ticket for it.
pub spec fn late_reports_stand(state: State) -> Bool {
  every id: PartId {
    if state.late_reports.row(id) is not none {
      is_reported(state, id) or state.parts.row(id) is some(:sent(_, _))
    }
  }
}

// A cleared car has no open ticket, and no part that could get one.
pub spec fn cleared_cars_are_closed(state: State) -> Bool {
  every id: PartId {
    if state.parts.row(id) is some(:in_stock | :queued(_) | :reserved(_) | :sent(_, _)) {
      state.cars.row(id.0) is some(car) and car.fate is not :cleared
    }
  }
}

// The orders and the jobs agree with the sent tickets and the pulled parts.
pub spec fn owners_agree(state: State) -> Bool {
  jobs_are_distinct(state) and jobs_match(state) and every kind: Kind {
    tickets_match(state, kind, :sent) and tickets_match(state, kind, :filled)
  }
}

// This kind's unsent tickets are as a reshuffle leaves them.
pub spec fn is_settled(state: State, kind: Kind) -> Bool {
  tickets_match(state, kind, :queued) and unsent_tickets_fit(state, kind) and is_best(state, kind)
}

// The orders at this stage and the tickets at this stage pair off, one to one.
pub spec fn tickets_match(state: State, kind: Kind, stage: Stage) -> Bool {
  (every car: CarId {
    if ticket(state, (car, kind), stage) is some(order) { is_at(state, order, kind, stage) }
  })
    and (every order: OrderId {
      if is_at(state, order, kind, stage) {
        any car: CarId { ticket(state, (car, kind), stage) == some(order) }
      }
    })
    and every car: CarId {
      every other: CarId {
        if ticket(state, (car, kind), stage) is some(order)
            and ticket(state, (other, kind), stage) == some(order) {
          car == other
        }
      }
    }
}

// The single order that a part's ticket is for, if the ticket is at this stage.
pub spec fn ticket(state: State, id: PartId, stage: Stage) -> OrderId? {
  match state.parts.row(id) {
    some(:queued(order)) if stage is :queued => order
    some(:sent(order, _)) if stage is :sent and state.jobs.row(order) is none => order
    some(:reported(order, _, :pulled)) if stage is :filled and state.jobs.row(order) is none =>
      order
    else => none
  }
}

pub spec fn is_at(state: State, id: OrderId, kind: Kind, stage: Stage) -> Bool {
  state.orders.row(id) is some(order) and order.kind == kind and order.stage == stage
}

pub spec fn is_waiting(state: State, id: OrderId, kind: Kind) -> Bool {
  is_at(state, id, kind, :unfilled) or is_at(state, id, kind, :queued)
}

// No two of this kind's waiting orders have the same place in the line.
pub spec fn has_distinct_numbers(state: State, kind: Kind) -> Bool {
  every id: OrderId {
    every other: OrderId {
      if id != other and is_waiting(state, id, kind) and is_waiting(state, other, kind) {
        state.orders.row(id)?.number != state.orders.row(other)?.number
      }
    }
  }
}

// The part is in stock, or its ticket is unsent.
pub spec fn is_on_offer(state: State, id: PartId) -> Bool {
  state.parts.row(id) is some(:in_stock | :queued(_) | :reserved(_))
}

// The part is on offer, and the jobs have left it for the single orders.
pub spec fn is_left(state: State, id: PartId) -> Bool {
  state.parts.row(id) is some(:in_stock | :queued(_))
}

pub spec fn unsent_tickets_fit(state: State, kind: Kind) -> Bool {
  every car: CarId {
    if state.parts.row((car, kind)) is some(:queued(id)) {
      state.orders.row(id) is some(order) and can_supply(state, car, kind, order.model)
    }
  }
}

// The car has a part of this kind that's left for the orders, and that fits the model.
pub spec fn can_supply(state: State, car: CarId, kind: Kind, model: Model) -> Bool {
  donor_model(state, car, kind) is some(donor) and fits(state, kind, donor, model)
}

// The car's model, if it's standing and has a part of this kind left.
pub spec fn donor_model(state: State, id: CarId, kind: Kind) -> Model? {
  car = state.cars.row(id) else return none
  if is_left(state, (id, kind)) and car.fate is not :cleared { car.model } else { none }
}

pub spec fn fits(state: State, kind: Kind, donor: Model, model: Model) -> Bool {
  donor == model or (state.interchange.row((kind, model)) is some(row) and row.donors.has(donor))
}

pub spec data Orders { ids: [OrderId] }

// However many of the oldest orders you take, a shortage accounts for the unfilled ones.
pub spec fn is_best(state: State, kind: Kind) -> Bool {
  opaque
  every newest: Int {
    any stuck: Orders { is_shortage(state, kind, newest, stuck.ids) }
  }
}

// Among the orders numbered up to `newest`, the stuck ones include all that are unfilled. Whatever
// fits a stuck order is queued for a stuck order, so one can only gain a part if another loses it.
pub spec fn is_shortage(state: State, kind: Kind, newest: Int, stuck: [OrderId]) -> Bool {
  every id: OrderId {
    if state.orders.row(id) is some(order) and is_waiting(state, id, kind) {
      if stuck.has(id) {
        order.number <= newest and every car: CarId {
          if can_supply(state, car, kind, order.model) {
            state.parts.row((car, kind)) is some(:queued(holder)) and stuck.has(holder)
          }
        }
      } else {
        order.number > newest or order.stage is :queued
      }
    }
  }
}

pub proof fn new_yard_is_safe() { claim cleared_cars_are_closed(State {}) }

pub proof fn new_yard_is_sound() {
  claim is_sound_and_placed(State {})

  prove every kind: Kind { is_best(State {}, kind) } by {
    prove every newest: Int { is_shortage(State {}, kind, newest, Orders { ids: [] }.ids) }
  }
}

// ## Changes that need no reshuffle

// No order of this kind has begun to wait, and no part has come on offer. A spare part may have
// gone, or an unsent ticket together with its order.
pub spec fn queue_only_shrinks(before: State, after: State, kind: Kind) -> Bool {
  (every model: Model {
    after.interchange.row((kind, model)) == before.interchange.row((kind, model))
  })
    and (every order: OrderId {
      if is_waiting(after, order, kind) { after.orders.row(order) == before.orders.row(order) }
    })
    and (every car: CarId {
      if is_left(after, (car, kind)) {
        after.parts.row((car, kind)) == before.parts.row((car, kind))
          and donor_model(after, car, kind) == donor_model(before, car, kind)
      }
    })
    and every car: CarId {
      if before.parts.row((car, kind)) is some(:queued(order)) {
        is_left(after, (car, kind)) == is_waiting(after, order, kind)
      }
    }
}

pub proof fn stays_settled(before: State, after: State, kind: Kind) {
  require is_settled(before, kind), queue_only_shrinks(before, after, kind)
  claim is_settled(after, kind)

  // The same orders are still stuck.
  prove every newest: Int {
    every stuck: Orders {
      if is_shortage(before, kind, newest, stuck.ids) {
        is_shortage(after, kind, newest, stuck.ids)
      }
    }
  }
}

// A change needs no reshuffle of the kinds whose queues only shrink. And if it leaves the jobs'
// rows, sent tickets and pulled parts alone, those still match.
pub proof fn jobs_and_other_kinds_hold(before: State, after: State, stale: Kind?) {
  require every kind: Kind {
    if stale != some(kind) and is_sound_but_for(before, stale) {
      queue_only_shrinks(before, after, kind)
    }
  }

  claim if jobs_match(before) and leaves_jobs(before, after, except: none) { jobs_match(after) }

  claim every kind: Kind {
    if stale != some(kind) and is_sound_but_for(before, stale) { is_settled(after, kind) }
  } by {
    stays_settled(before, after, kind)
  }
}
