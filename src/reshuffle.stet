// Rematches the waiting orders with the parts that are left. Orders for different kinds of part
// never compete, so a command reshuffles just the kinds that it touched.
part reshuffle_proof

import ./change_terms { same_yard_but_for_unsent }
import ./names { CarId, Kind, OrderId }
import ./parts { PartId }
import ./planning { Positions, choose_cars, is_best_plan, is_feasible, is_planned_shortage }
import ./soundness {
  Orders, has_distinct_numbers, is_best, is_left, is_settled, is_shortage, is_sound,
  is_sound_but_for, is_sound_but_for_car, is_sound_but_for_queues, is_waiting, jobs_match,
  jobs_still_match, stays_settled,
}
import ./state { Order, Stage, State }

// Only this kind's unsent tickets differ, and which of its waiting orders have one.
pub spec fn only_reshuffles_kind(before: State, after: State, kind: Kind) -> Bool {
  identical(after.cars, before.cars)
    and identical(after.interchange, before.interchange)
    and identical(after.jobs, before.jobs)
    and identical(after.late_reports, before.late_reports)
    and (every id: PartId {
      after.parts.row(id) == before.parts.row(id)
        or (id.1 == kind and is_left(before, id) and is_left(after, id))
    })
    and has_same_line(before, after, kind)
}

// No order differs, other than in whether a waiting one of this kind has a ticket.
pub spec fn has_same_line(before: State, after: State, kind: Kind) -> Bool {
  every id: OrderId {
    after.orders.row(id) == before.orders.row(id)
      or (is_waiting(before, id, kind)
        and is_waiting(after, id, kind)
        and after.orders.row(id)?.model == before.orders.row(id)?.model
        and after.orders.row(id)?.number == before.orders.row(id)?.number)
  }
}

// Plans this kind's unsent tickets afresh, and writes the ones that differ.
pub fn run(edit state: State, kind: Kind) {
  // It never touches a ticket in a puller's hands, or a part that has been reported.
  claim only_reshuffles_kind(old state, state, kind)
  claim if is_sound_but_for(old state, kind) { is_sound(state) }
  claim if is_sound_but_for_queues(old state) { is_sound_but_for_queues(state) }
  claim has_distinct_numbers(state, kind)
  claim every other: Kind {
    if other == kind or is_settled(old state, other) { is_settled(state, other) }
  }

  waiting = waiting_orders(state, kind)
  cars = choose_cars(state, kind, waiting.map(((_, order)) => order.model))
  write_plan(edit state, kind, waiting, cars)
  proof plan_settles(old state, state, kind, waiting, cars)
  proof reshuffle_restores(old state, state, kind)
}

// Reshuffles each kind of part that a car has.
pub fn run_for_car(edit state: State, car: CarId) {
  claim if is_sound_but_for_car(old state, car) { is_sound(state) }
  claim same_yard_but_for_unsent(old state, state)

  ids = state.parts.all().under(car).keys()
  for done, (_, kind) in ids {
    invariant if is_sound_but_for_car(old state, car) {
      is_sound_but_for_queues(state)
        and every other: Kind { ids[done..].has((car, other)) or is_settled(state, other) }
    }

    run(edit state, kind)
  }
}

pub fn waiting_orders(state: State, kind: Kind) -> List<(OrderId, Order)> {
  claim lists_waiting(state, kind, result)

  waiting = state.orders.all_by(it => it.waiting).under(kind).to_list()
  for position in 1..waiting.size {
    invariant every earlier in 1..position {
      waiting[earlier - 1].1.number < waiting[earlier].1.number
    }

    // The store doesn't promise a proof that a walk by an index meets each row only once.
    if waiting[position - 1].1.number == waiting[position].1.number {
      panic("each order has its own number")
    }
  }

  waiting
}

fn write_plan(edit state: State, kind: Kind, waiting: [(OrderId, Order)], cars: [CarId?]) {
  proved require lists_waiting(state, kind, waiting)
  proved require is_feasible(state, kind, waiting.map(((_, order)) => order.model), cars)
  claim only_reshuffles_kind(old state, state, kind)
  claim is_written(state, kind, waiting, cars, waiting.size)

  withdraw_tickets(edit state, kind, except: Set.of(cars.filter_map(car => car)))
  for position, (id, order) in waiting {
    invariant is_written(state, kind, waiting, cars, position)

    if cars[position] is some(car) and state.parts.get((car, kind)) != some(:queued(id)) {
      state.parts.put((car, kind), :queued(id))
    }

    stage: Stage = if cars[position] is none { :unfilled } else { :queued }
    if stage != order.stage { state.set_stage(id, stage) }
  }
}

fn withdraw_tickets(edit state: State, kind: Kind, except: Set<CarId>) {
  claim only_reshuffles_kind(old state, state, kind) and identical(state.orders, (old state).orders)
  claim every car: CarId {
    if state.parts.row((car, kind)) is some(:queued(_)) { except.has(car) }
  }

  queued = state.parts.all_with_key(it => it.queued, kind).keys()
  for done, id in queued {
    invariant only_reshuffles_kind(old state, state, kind)
    invariant every car: CarId {
      if state.parts.row((car, kind)) is some(:queued(_)) {
        except.has(car) or queued[done..].has((car, kind))
      }
    }

    if not except.has(id.0) { state.parts.put(id, :in_stock) }
  }
}
