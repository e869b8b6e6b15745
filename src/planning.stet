// Chooses the cars that are to supply one kind of part, by putting the yard in the solver's terms.
import ./matching { Matching, Problem, demand_bounds_holders, demand_for }
import ./names { CarId, Kind, Model }
import ./numbering { Numbering }
import ./promises { can_supply, donor_model, fits }
import ./state { State }

// A car that can supply a part. The one that will be crushed first is used first, and ties go the
// same way for every kind of part, which gathers tickets on fewer cars.
data Offer { last_day: Int, car: CarId }
Offer is Ordered

// Each order that's given a car has one to itself, with a part on offer that fits.
pub spec fn is_feasible(state: State, kind: Kind, models: [Model], cars: [CarId?]) -> Bool {
  cars.size == models.size and every order, choice in cars {
    if choice is some(car) {
      can_supply(state, car, kind, models[order])
        and every other in 0..order { cars[other] != choice }
    }
  }
}

pub spec data Positions { of: [Int] }

// Like `promises.is_best`, for a plan that hasn't been written yet.
pub spec fn is_best_plan(state: State, kind: Kind, models: [Model], cars: [CarId?]) -> Bool {
  opaque
  every count in 0..=cars.size {
    any stuck: Positions {
      is_planned_shortage(state, kind, models, cars, count, stuck.of)
    }
  }
}

// Like `promises.is_shortage`, among the oldest `count` orders.
pub spec fn is_planned_shortage(
  state: State,
  kind: Kind,
  models: [Model],
  cars: [CarId?],
  count: Int,
  stuck: [Int],
) -> Bool {
  (every order, choice in cars {
    if order < count and choice is none { stuck.has(order) }
  })
    and every order in stuck {
      0 <= order < count and order < models.size and every car: CarId {
        if can_supply(state, car, kind, models[order]) {
          any holder in stuck { cars.get(holder) == some(some(car)) }
        }
      }
    }
}

// Given the model that each order is for, oldest first, returns the car that's to supply it.
pub fn choose_cars(state: State, kind: Kind, models: [Model]) -> List<CarId?> {
  claim is_feasible(state, kind, models, result)
  claim is_best_plan(state, kind, models, result)

  var wanted = Numbering()
  orders = wanted.add_all(models)

  var donors = Numbering(), groups = List<List<Size>>()
  for done, model in wanted.models {
    invariant groups.size == done
    invariant every group, pools in groups {
      lists_donors(state, kind, wanted.models[group], donors.models, pools)
    }

    groups.push(donors.add_all(state.donors(kind, model)))
  }

  demand = matching.count_demand(groups, orders, pool_count: donors.models.size)
  var pools = List<List<Offer>>()
  for done, donor in donors.models {
    invariant pools.size == done
    invariant every pool, offered in pools {
      lists_offers(state, kind, donors.models[pool], offered)
    }

    // With one more than could be used, a pool only runs out if the yard has no more.
    pools.push(offers(state, kind, donor, limit: demand[done] + 1))
  }

  problem = Problem { pools, groups, orders }
  solution = matching.solve(problem)
  cars =
    solution.slot_of.map(given => given.map(slot => problem.pools[slot.pool][slot.position].car))
  proof solution_is_best(state, kind, models, donors.models, problem, solution, cars)
  cars
}

// Returns the first few cars of a model that can supply this kind of part.
fn offers(state: State, kind: Kind, model: Model, limit: Int) -> List<Offer> {
  claim lists_offers(state, kind, model, result)
  claim result.size == limit or has_every_offer(state, kind, model, result)

  var found = List<Offer>(), seen = Set<CarId>()
  for row in state.cars.all_by(it => it.standing).under(model) {
    invariant lists_offers(state, kind, model, found)
    invariant every offer in found { seen.has(offer.car) }
    invariant every car: CarId {
      if donor_model(state, car, kind) == some(model) {
        _rest.rows_left().has(car) or any offer in found { offer.car == car }
      }
    }

    if found.size == limit { break }
    car = row.key()
    prove state.cars.row(car) is some(donor) and donor.model == model and donor.fate is not :cleared
    if state.parts.get((car, kind)) is some(part) and part.is_on_offer() {
      // The store doesn't promise a proof that a walk by an index meets each row only once.
      if not seen.add(car) { panic("a car is in the index once") }
      found.push(Offer { last_day: row.walk_key().1, car })
    }
  }

  found
}

// ## The proof

// The pools are those of just the donors whose part fits the model.
spec fn lists_donors(
  state: State,
  kind: Kind,
  model: Model,
  donors: [Model],
  pools: [Size],
) -> Bool {
  (every pool in pools {
    pool < donors.size and fits(state, kind, donors[pool], model)
  })
    and every donor: Model {
      if fits(state, kind, donor, model) {
        any pool in pools { donors.get(pool) == some(donor) }
      }
    }
}

// The offers are from different cars of this model.
spec fn lists_offers(state: State, kind: Kind, model: Model, offered: [Offer]) -> Bool {
  every position, offer in offered {
    donor_model(state, offer.car, kind) == some(model)
      and every other in 0..position { offered[other].car != offer.car }
  }
}

spec fn has_every_offer(state: State, kind: Kind, model: Model, offered: [Offer]) -> Bool {
  every car: CarId {
    if donor_model(state, car, kind) == some(model) {
      any offer in offered { offer.car == car }
    }
  }
}

proof fn solution_is_best(
  state: State,
  kind: Kind,
  models: [Model],
  donors: [Model],
  problem: Problem<Offer>,
  solution: Matching,
  cars: [CarId?],
) {
  require solution.is_valid(problem), solution.is_best(problem)
  require problem.orders.size == models.size,
    problem.pools.size == donors.size,
    cars.size == models.size
  require every order, model in models {
    lists_donors(state, kind, model, donors, problem.pools_for(order))
  }

  require every pool, offered in problem.pools {
    offered.size > demand_for(problem.groups, problem.orders, pool)
      or has_every_offer(state, kind, donors[pool], offered)
  }

  require every order, given in solution.slot_of {
    cars[order]
      == if given is some(slot) { some(problem.pools[slot.pool][slot.position].car) } else { none }
  }

  claim is_best_plan(state, kind, models, cars)

  prove every pool, offered in problem.pools {
    if solution.is_full(problem, pool) { has_every_offer(state, kind, donors[pool], offered) }
  } by {
    demand_bounds_holders(solution, problem, pool)
  }

  prove every count in 0..=cars.size {
    any stuck: Positions {
      is_planned_shortage(state, kind, models, cars, count, stuck.of)
    }
  } by {
    spec stuck = Positions {
      of: range_list(0, count).filter(order => solution.is_stuck(problem, order, count - 1)),
    }

    prove every order in stuck.of {
      every pool in problem.pools_for(order) { solution.is_exhausted(problem, pool, count - 1) }
    }

    prove every order in 0..count {
      if solution.is_stuck(problem, order, count - 1) { stuck.of.has(order) }
    }

    prove every order in stuck.of {
      every pool in problem.pools_for(order) {
        every position, offer in problem.pools[pool] {
          solution.holder(pool, position) is some(holder)
            and stuck.of.has(holder)
            and cars.get(holder) == some(some(offer.car))
        }
      }
    }

    prove is_planned_shortage(state, kind, models, cars, count, stuck.of)
  }
}
