// Why CLEAR is accepted whenever some plan can do without the car.
part of crushing

// This kind's parts and orders are as they were.
spec fn is_untouched(before: State, after: State, kind: Kind) -> Bool {
  identical(after.cars, before.cars)
    and identical(after.interchange, before.interchange)
    and (every car: CarId {
      after.parts.row((car, kind)) == before.parts.row((car, kind))
    })
    and every id: OrderId {
      if is_waiting(before, id, kind) or is_waiting(after, id, kind) {
        after.orders.row(id) == before.orders.row(id)
      }
    }
}

proof fn plans_carry_over(before: State, after: State, part: PartId) {
  require is_untouched(before, after, part.1)
  claim if can_spare_part(before, part) { can_spare_part(after, part) }
}

// The part is gone, and its kind has been reshuffled.
spec fn only_loses_part(before: State, after: State, part: PartId) -> Bool {
  identical(after.cars, before.cars)
    and identical(after.interchange, before.interchange)
    and identical(after.jobs, before.jobs)
    and after.parts.row(part) is none
    and (every id: PartId {
      id == part
        or after.parts.row(id) == before.parts.row(id)
        or (id.1 == part.1 and is_left(before, id) and is_left(after, id))
    })
    and reshuffle.has_same_line(before, after, part.1)
}

proof fn reshuffle_keeps_covered(before: State, after: State, part: PartId) {
  require is_sound(before), is_sound(after), only_loses_part(before, after, part)
  require can_spare_part(before, part), has_distinct_numbers(after, part.1)
  claim keeps_covered(before, after)

  prove every id: OrderId {
    if is_at(before, id, part.1, :queued) { is_at(after, id, part.1, :queued) }
  } by {
    prove every plan: Plan {
      if does_without(before, part, plan.pairs) { is_at(after, id, part.1, :queued) }
    } by {
      stays_covered(before, after, part, plan, id)
    }
  }
}

// Up to and including this order, as many are covered as before, since the plan covers that many.
// No more of the older ones are, since no part has been added. So this one is among them.
proof fn stays_covered(before: State, after: State, part: PartId, plan: Plan, id: OrderId) {
  require is_sound(before), is_sound(after), only_loses_part(before, after, part)
  require does_without(before, part, plan.pairs), has_distinct_numbers(after, part.1)
  require is_at(before, id, part.1, :queued)
  claim is_at(after, id, part.1, :queued)

  if before.orders.row(id) is some(order) {
    covers_as_many(before, after, part.1, order.number, plan)
    tickets_are_a_plan(after, part.1)
    covers_as_many(after, before, part.1, order.number - 1, unsent_tickets(after, part.1))
    count_last_order(before, part.1, id, order.number)
    count_last_order(after, part.1, id, order.number)
  }
}

// The plan covers the orders that one yard has covered, from the parts that another has on offer.
spec fn reproduces(one: State, other: State, kind: Kind, plan: [(OrderId, CarId)]) -> Bool {
  plan.all_distinct(pair => pair.0)
    and plan.all_distinct(pair => pair.1)
    and (every (id, car) in plan {
      is_waiting(other, id, kind)
        and other.orders.row(id) is some(order)
        and soundness.can_supply(other, car, kind, order.model)
    })
    and every id: OrderId {
      if is_at(one, id, kind, :queued) {
        any pair in plan { pair.0 == id }
      }
    }
}

proof fn covers_as_many(one: State, other: State, kind: Kind, newest: Int, plan: Plan) {
  require is_sound(other), reproduces(one, other, kind, plan.pairs)
  require reshuffle.has_same_line(one, other, kind), newest <= Int.max_value()
  claim covered(one, kind, newest).size <= covered(other, kind, newest).size

  spec oldest =
    plan.pairs.filter(pair => other.orders.row(pair.0) is some(order) and order.number <= newest)
  if newest >= Int.min_value() {
    no_plan_does_better(other, kind, newest, Plan { pairs: oldest })
  }

  lists_covered(one, kind, newest)

  pigeonhole(covered(one, kind, newest), id => id, oldest.map(pair => pair.0))
}

spec fn queued_parts(state: State, kind: Kind) -> [PartId] {
  state.parts.entries()
    .filter(((id, part)) => id.1 == kind and part is :queued(_))
    .map(entry => entry.0)
}

// Each of those parts has a ticket, so the default is never used.
spec fn unsent_tickets(state: State, kind: Kind) -> Plan {
  Plan {
    pairs: queued_parts(state, kind)
      .map(id => (soundness.ticket(state, id, :queued) else OrderId("none"), id.0)),
  }
}

proof fn tickets_are_a_plan(state: State, kind: Kind) {
  require soundness.is_settled(state, kind)
  claim reproduces(state, state, kind, unsent_tickets(state, kind).pairs)

  spec ids = queued_parts(state, kind)
  prove ids.all_distinct(id => id)

  spec plan = unsent_tickets(state, kind).pairs
  prove every i, (id, car) in plan {
    ids[i] == (car, kind) and state.parts.row((car, kind)) == some(:queued(id))
  }

  prove every car: CarId {
    if state.parts.row((car, kind)) is some(:queued(id)) {
      ids.has((car, kind)) and plan.has((id, car))
    }
  }

  prove plan.all_distinct(pair => pair.1)
  prove plan.all_distinct(pair => pair.0)
}

proof fn lists_covered(state: State, kind: Kind, newest: Int) {
  claim covered(state, kind, newest).all_distinct(id => id)
  claim every id: OrderId {
    covered(state, kind, newest).has(id)
      == (is_at(state, id, kind, :queued)
        and state.orders.row(id) is some(order)
        and order.number <= newest)
  }
}

// The orders up to this one have more covered than the older ones do, exactly if it's covered.
proof fn count_last_order(state: State, kind: Kind, id: OrderId, number: Int) {
  require has_distinct_numbers(state, kind), is_waiting(state, id, kind)
  require state.orders.row(id) is some(order) and order.number == number
  claim (covered(state, kind, number).size > covered(state, kind, number - 1).size)
    == is_at(state, id, kind, :queued)

  spec older = covered(state, kind, number - 1)
  lists_covered(state, kind, number - 1)
  lists_covered(state, kind, number)
  if is_at(state, id, kind, :queued) {
    pigeonhole(older + [id], each => each, covered(state, kind, number))
  } else {
    pigeonhole(covered(state, kind, number), each => each, older)
  }
}
