// Why the solver's answer is a feasible plan for the yard, and the best one.
part of planning

// The pools are those of just the donors whose part fits the model.
spec fn lists_donors(
  state: State,
  kind: Kind,
  model: Model,
  donors: [Model],
  pools: [Size],
) -> Bool {
  (every pool in pools {
    pool < donors.size and fits(state, kind, donors[pool], model)
  })
    and every donor: Model {
      if fits(state, kind, donor, model) {
        any pool in pools { donors.get(pool) == some(donor) }
      }
    }
}

// The offers are from different cars of this model.
spec fn lists_offers(state: State, kind: Kind, model: Model, offered: [Turn]) -> Bool {
  every position, offer in offered {
    donor_model(state, offer.car, kind) == some(model)
      and every other in 0..position { offered[other].car != offer.car }
  }
}

spec fn has_every_offer(state: State, kind: Kind, model: Model, offered: [Turn]) -> Bool {
  every car: CarId {
    if donor_model(state, car, kind) == some(model) {
      any offer in offered { offer.car == car }
    }
  }
}

proof fn solution_is_best(
  state: State,
  kind: Kind,
  models: [Model],
  donors: [Model],
  problem: Problem<Turn>,
  solution: Matching,
  cars: [CarId?],
) {
  require solution.is_valid(problem), solution.is_best(problem)
  require problem.orders.size == models.size,
    problem.pools.size == donors.size,
    cars.size == models.size
  require every order, model in models {
    lists_donors(state, kind, model, donors, problem.pools_for(order))
  }

  require every pool, offered in problem.pools {
    offered.size > demand_for(problem.groups, problem.orders, pool)
      or has_every_offer(state, kind, donors[pool], offered)
  }

  require every order, given in solution.slot_of {
    cars[order]
      == if given is some(slot) { some(problem.pools[slot.pool][slot.position].car) } else { none }
  }

  claim is_best_plan(state, kind, models, cars)

  prove every pool, offered in problem.pools {
    if solution.is_full(problem, pool) { has_every_offer(state, kind, donors[pool], offered) }
  } by {
    demand_bounds_holders(solution, problem, pool)
  }

  prove every count in 0..=cars.size {
    any stuck: Positions {
      is_planned_shortage(state, kind, models, cars, count, stuck.of)
    }
  } by {
    spec stuck = Positions {
      of: range_list(0, count).filter(order => solution.is_stuck(problem, order, count - 1)),
    }

    prove every order in stuck.of {
      every pool in problem.pools_for(order) { solution.is_exhausted(problem, pool, count - 1) }
    }

    prove every order in 0..count {
      if solution.is_stuck(problem, order, count - 1) { stuck.of.has(order) }
    }

    prove every order in stuck.of {
      every pool in problem.pools_for(order) {
        every position, offer in problem.pools[pool] {
          solution.holder(pool, position) is some(holder)
            and stuck.of.has(holder)
            and cars.get(holder) == some(some(offer.car))
        }
      }
    }

    prove is_planned_shortage(state, kind, models, cars, count, stuck.of)
  }
}
