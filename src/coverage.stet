// What `is_sound` means for the customers: as many orders are covered as can be, oldest first.
part of soundness

pub spec data Plan { pairs: [(OrderId, CarId)] }

// Take any plan at all for the waiting orders of one kind, up to any age. It covers no more of them
// than the yard's own tickets do.
pub proof fn no_plan_does_better(state: State, kind: Kind, newest: Int, plan: Plan) {
  require is_sound(state), is_plan(state, kind, newest, plan.pairs)
  claim plan.pairs.size <= covered(state, kind, newest).size

  prove every stuck: Orders {
    if is_shortage(state, kind, newest, stuck.ids) {
      plan.pairs.size <= covered(state, kind, newest).size
    }
  } by {
    shortage_limits_plan(state, kind, newest, stuck.ids, plan.pairs)
  }
}

// It gives some waiting orders a car each, with a part that fits, and that no puller or job has.
pub spec fn is_plan(state: State, kind: Kind, newest: Int, plan: [(OrderId, CarId)]) -> Bool {
  plan.all_distinct(pair => pair.0)
    and plan.all_distinct(pair => pair.1)
    and every (id, car) in plan {
      is_waiting(state, id, kind)
        and state.orders.row(id) is some(order)
        and order.number <= newest
        and can_supply(state, car, kind, order.model)
    }
}

// Every order that has an unsent ticket could still have one without this car.
pub spec fn can_spare(state: State, car: CarId) -> Bool {
  every kind: Kind { can_spare_part(state, (car, kind)) }
}

pub spec fn can_spare_part(state: State, part: PartId) -> Bool {
  any plan: Plan { does_without(state, part, plan.pairs) }
}

// The plan gives each queued order of this part's kind some other part that fits, all to itself.
pub spec fn does_without(state: State, part: PartId, plan: [(OrderId, CarId)]) -> Bool {
  plan.all_distinct(pair => pair.0)
    and plan.all_distinct(pair => pair.1)
    and (every (id, car) in plan {
      car != part.0
        and is_at(state, id, part.1, :queued)
        and state.orders.row(id) is some(order)
        and can_supply(state, car, part.1, order.model)
    })
    and every id: OrderId {
      if is_at(state, id, part.1, :queued) {
        any pair in plan { pair.0 == id }
      }
    }
}

// The orders of this kind, numbered up to `newest`, that have an unsent ticket.
pub spec fn covered(state: State, kind: Kind, newest: Int) -> [OrderId] {
  state.orders.entries()
    .filter(
      ((_, order)) => order.kind == kind and order.stage is :queued and order.number <= newest
    )
    .map(entry => entry.0)
}

// Each order in the plan stands for a different covered order, so there are no more of them.
proof fn shortage_limits_plan(
  state: State,
  kind: Kind,
  newest: Int,
  stuck: [OrderId],
  plan: [(OrderId, CarId)],
) {
  require tickets_match(state, kind, :queued),
    is_shortage(state, kind, newest, stuck),
    is_plan(state, kind, newest, plan)
  claim plan.size <= covered(state, kind, newest).size

  prove every id: OrderId {
    if is_at(state, id, kind, :queued)
        and state.orders.row(id) is some(order)
        and order.number <= newest {
      covered(state, kind, newest).has(id)
    }
  }

  pigeonhole(plan, pair => stand_in(state, kind, stuck, pair), covered(state, kind, newest))
}

// A stuck order stands for the one whose part it would take. Any other is covered already.
spec fn stand_in(state: State, kind: Kind, stuck: [OrderId], pair: (OrderId, CarId)) -> OrderId {
  if stuck.has(pair.0) { ticket(state, (pair.1, kind), :queued) else pair.0 } else { pair.0 }
}
