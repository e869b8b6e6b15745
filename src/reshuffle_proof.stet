// Why writing the plan leaves the yard sound.
part of reshuffle

// The list has each of this kind's waiting orders once, oldest first.
pub spec fn lists_waiting(state: State, kind: Kind, waiting: [(OrderId, Order)]) -> Bool {
  (every (id, order) in waiting {
    state.orders.row(id) == some(order) and is_waiting(state, id, kind)
  })
    and (every id: OrderId {
      if is_waiting(state, id, kind) {
        any entry in waiting { entry.0 == id }
      }
    })
    and every later in 0..waiting.size {
      every earlier in 0..later {
        waiting[earlier].0 != waiting[later].0
          and waiting[earlier].1.number < waiting[later].1.number
      }
    }
}

// The first few orders have what was planned for them, and no ticket is on a car outside the plan.
spec fn is_written(
  state: State,
  kind: Kind,
  waiting: [(OrderId, Order)],
  cars: [CarId?],
  count: Int,
) -> Bool {
  cars.size == waiting.size
    and (every car: CarId {
      if state.parts.row((car, kind)) is some(:queued(_)) { cars.has(some(car)) }
    })
    and every position, (id, order) in waiting {
      if position >= count {
        state.orders.row(id) == some(order)
      } else if cars[position] is some(car) {
        state.orders.row(id)?.stage is some(:queued)
          and state.parts.row((car, kind)) == some(:queued(id))
      } else {
        state.orders.row(id)?.stage is some(:unfilled)
      }
    }
}

proof fn plan_settles(
  before: State,
  after: State,
  kind: Kind,
  waiting: [(OrderId, Order)],
  cars: [CarId?],
) {
  require lists_waiting(before, kind, waiting)
  require is_feasible(before, kind, waiting.map(((_, order)) => order.model), cars)
  require only_reshuffles_kind(before, after, kind),
    is_written(after, kind, waiting, cars, waiting.size)
  require is_best_plan(before, kind, waiting.map(((_, order)) => order.model), cars)
  claim is_settled(after, kind)

  spec models = waiting.map(((_, order)) => order.model)
  prove every newest: Int {
    any stuck: Orders { is_shortage(after, kind, newest, stuck.ids) }
  } by {
    spec count = waiting.find_where(((_, order)) => order.number > newest) else waiting.size
    prove every position, (_, order) in waiting { (position < count) == (order.number <= newest) }
    prove any planned: Positions {
      is_planned_shortage(before, kind, models, cars, count, planned.of)
    }

    prove every planned: Positions {
      if is_planned_shortage(before, kind, models, cars, count, planned.of) {
        any stuck: Orders { is_shortage(after, kind, newest, stuck.ids) }
      }
    } by {
      spec stuck = Orders { ids: planned.of.filter_map(position => waiting.get(position)?.0) }
      prove every position, (id, _) in waiting { stuck.ids.has(id) == planned.of.has(position) }
      prove is_shortage(after, kind, newest, stuck.ids)
    }
  }

  prove is_best(after, kind)
}

proof fn reshuffle_restores(before: State, after: State, kind: Kind) {
  require only_reshuffles_kind(before, after, kind), is_settled(after, kind)
  claim if is_sound_but_for(before, kind) { is_sound(after) }
  claim if is_sound_but_for_queues(before) { is_sound_but_for_queues(after) }
  claim every other: Kind {
    if is_settled(before, other) { is_settled(after, other) }
  }

  prove every other: Kind {
    if other != kind and is_settled(before, other) { is_settled(after, other) }
  } by {
    stays_settled(before, after, other)
  }

  if jobs_match(before) { jobs_still_match(before, after, changed: none) }
}
