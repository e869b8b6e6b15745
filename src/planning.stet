// Chooses the cars that are to supply one kind of part, by putting the yard in the solver's terms.
import ./matching
import ./names { CarId, Kind, Model }
import ./numbering { Numbering }
import ./promises { can_supply, donor_model, fits }
import ./state { State }

// A car that can supply a part. The one that will be crushed first is used first, and ties go the
// same way for every kind of part, which gathers tickets on fewer cars.
data Offer { last_day: Int, car: CarId }
Offer is Ordered

// Each order that's given a car has one to itself, with a part on offer that fits.
pub spec fn is_feasible(state: State, kind: Kind, models: [Model], cars: [CarId?]) -> Bool {
  cars.size == models.size and every order, choice in cars {
    if choice is some(car) {
      can_supply(state, car, kind, models[order])
        and every other in 0..order { cars[other] != choice }
    }
  }
}

// Given the model that each order is for, oldest first, returns the car that's to supply it.
pub fn choose_cars(state: State, kind: Kind, models: [Model]) -> List<CarId?> {
  claim is_feasible(state, kind, models, result)

  var wanted = Numbering()
  orders = wanted.add_all(models)

  var donors = Numbering(), groups = List<List<Size>>()
  for done, model in wanted.models {
    invariant groups.size == done
    invariant every group, pools in groups {
      lists_donors(state, kind, wanted.models[group], donors.models, pools)
    }

    groups.push(donors.add_all(state.donors(kind, model)))
  }

  demand = matching.count_demand(groups, orders, pool_count: donors.models.size)
  var pools = List<List<Offer>>()
  for done, donor in donors.models {
    invariant pools.size == done
    invariant every pool, offered in pools {
      lists_offers(state, kind, donors.models[pool], offered)
    }

    pools.push(offers(state, kind, donor, limit: demand[done]))
  }

  matching.solve(matching.Problem { pools, groups, orders }).slot_of
    .map(given => given.map(slot => pools[slot.pool][slot.position].car))
}

// Returns the first few cars of a model that can supply this kind of part.
fn offers(state: State, kind: Kind, model: Model, limit: Int) -> List<Offer> {
  claim lists_offers(state, kind, model, result)

  var found = List<Offer>(), seen = Set<CarId>()
  for row in state.cars.all_by(it => it.standing).under(model) {
    invariant lists_offers(state, kind, model, found)
    invariant every offer in found { seen.has(offer.car) }

    if found.size == limit { break }
    car = row.key()
    prove state.cars.row(car) is some(donor) and donor.model == model and donor.fate is not :cleared
    if state.parts.get((car, kind)) is some(part) and part.is_on_offer() {
      // The store doesn't promise a proof that a walk by an index meets each row only once.
      if not seen.add(car) { panic("a car is in the index once") }
      found.push(Offer { last_day: row.walk_key().1, car })
    }
  }

  found
}

// ## The proof

// Each of the pools is that of a donor whose part fits the model.
spec fn lists_donors(
  state: State,
  kind: Kind,
  model: Model,
  donors: [Model],
  pools: [Size],
) -> Bool {
  every pool in pools {
    pool < donors.size and fits(state, kind, donors[pool], model)
  }
}

// The offers are from different cars of this model.
spec fn lists_offers(state: State, kind: Kind, model: Model, offered: [Offer]) -> Bool {
  every position, offer in offered {
    donor_model(state, offer.car, kind) == some(model)
      and every other in 0..position { offered[other].car != offer.car }
  }
}
