// Chooses the cars that are to supply one kind of part, by putting the yard in the solver's terms.
part planning_proof

import ./matching { Matching, Problem, demand_bounds_holders, demand_for }
import ./names { CarId, Kind, Model }
import ./numbering { Numbering }
import ./soundness { can_supply, donor_model, fits }
import ./state { State }
import ./turns { Turn }

// Each order that's given a car has one to itself, with a part on offer that fits.
pub spec fn is_feasible(state: State, kind: Kind, models: [Model], cars: [CarId?]) -> Bool {
  cars.size == models.size and every order, choice in cars {
    if choice is some(car) {
      can_supply(state, car, kind, models[order])
        and every other in 0..order { cars[other] != choice }
    }
  }
}

pub spec data Positions { of: [Int] }

// Like `soundness.is_best`, for a plan that hasn't been written yet.
pub spec fn is_best_plan(state: State, kind: Kind, models: [Model], cars: [CarId?]) -> Bool {
  opaque
  every count in 0..=cars.size {
    any stuck: Positions {
      is_planned_shortage(state, kind, models, cars, count, stuck.of)
    }
  }
}

// Like `soundness.is_shortage`, among the oldest `count` orders.
pub spec fn is_planned_shortage(
  state: State,
  kind: Kind,
  models: [Model],
  cars: [CarId?],
  count: Int,
  stuck: [Int],
) -> Bool {
  (every order, choice in cars {
    if order < count and choice is none { stuck.has(order) }
  })
    and every order in stuck {
      0 <= order < count and order < models.size and every car: CarId {
        if can_supply(state, car, kind, models[order]) {
          any holder in stuck { cars.get(holder) == some(some(car)) }
        }
      }
    }
}

// Given the model that each order is for, oldest first, returns the car that's to supply it.
pub fn choose_cars(state: State, kind: Kind, models: [Model]) -> List<CarId?> {
  claim is_feasible(state, kind, models, result)
  claim is_best_plan(state, kind, models, result)

  var wanted = Numbering()
  orders = wanted.add_all(models)

  var donors = Numbering(), groups = List<List<Size>>()
  for done, model in wanted.models {
    invariant groups.size == done
    invariant every group, pools in groups {
      lists_donors(state, kind, wanted.models[group], donors.models, pools)
    }

    groups.push(donors.add_all(state.donors(kind, model)))
  }

  demand = matching.count_demand(groups, orders, pool_count: donors.models.size)
  var pools = List<List<Turn>>()
  for done, donor in donors.models {
    invariant pools.size == done
    invariant every pool, offered in pools {
      lists_offers(state, kind, donors.models[pool], offered)
    }

    // With one more than could be used, a pool only runs out if the yard has no more.
    pools.push(offers(state, kind, donor, limit: demand[done] + 1))
  }

  problem = Problem { pools, groups, orders }
  solution = matching.solve(problem)
  cars =
    solution.slot_of.map(given => given.map(slot => problem.pools[slot.pool][slot.position].car))
  proof solution_is_best(state, kind, models, donors.models, problem, solution, cars)
  cars
}

// Returns the turns of the first few cars of a model that can supply this kind of part.
fn offers(state: State, kind: Kind, model: Model, limit: Int) -> List<Turn> {
  claim lists_offers(state, kind, model, result)
  claim result.size == limit or has_every_offer(state, kind, model, result)

  var found = List<Turn>(), seen = Set<CarId>()
  for row in state.cars.all_by(it => it.standing).under(model) {
    invariant every offer in found { seen.has(offer.car) }
    invariant every car: CarId {
      if donor_model(state, car, kind) == some(model) {
        _rest.rows_left().has(car) or any offer in found { offer.car == car }
      }
    }

    if found.size == limit { break }
    car = row.key()
    prove state.cars.row(car) is some(donor) and donor.model == model and donor.fate is not :cleared
    if state.parts.get((car, kind)) is some(part) and part.is_left_for_orders() {
      // The store doesn't promise a proof that a walk by an index meets each row only once.
      if not seen.add(car) { panic("a car is in the index once") }
      found.push(turns.of_row(row))
    }
  }

  found
}
