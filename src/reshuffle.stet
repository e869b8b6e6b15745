// Rematches the waiting orders with the parts that are left. Orders for different kinds of part
// never compete, so a command reshuffles just the kinds that it touched.
import ./matching
import ./names { CarId, Kind, Model }
import ./numbering { Numbering }
import ./parts { PartId }
import ./state { Stage, State }

// A car that can supply a part. The one that will be crushed first is used first, and ties go the
// same way for every kind of part, which gathers tickets on fewer cars.
data Offer { last_day: Int, car: CarId }
Offer is Ordered

spec fn is_unsent(state: State, id: PartId) -> Bool {
  state.parts.row(id) is some(:in_stock | :queued(_))
}

pub spec fn only_unsent_tickets_differ(before: State, after: State) -> Bool {
  identical(after.cars, before.cars) and every id: PartId {
    after.parts.row(id) == before.parts.row(id) or (is_unsent(before, id) and is_unsent(after, id))
  }
}

// Plans this kind's unsent tickets afresh, and writes the ones that differ.
pub fn run(edit state: State, kind: Kind) {
  // It never touches a ticket in a puller's hands, or a part that has been reported.
  claim only_unsent_tickets_differ(old state, state)

  waiting = state.orders.all_by(it => it.waiting).under(kind).to_list()
  cars = choose_cars(state, kind, waiting.map(((_, order)) => order.model))

  withdraw_tickets(edit state, kind, except: Set.of(cars.filter_map(car => car)))
  for position, (id, order) in waiting {
    if cars[position] is some(car) and state.parts.get((car, kind)) != some(:queued(id)) {
      state.parts.put((car, kind), :queued(id))
    }

    stage: Stage = if cars[position] is none { :unfilled } else { :queued }
    if stage != order.stage { state.set_stage(id, stage) }
  }
}

fn withdraw_tickets(edit state: State, kind: Kind, except: Set<CarId>) {
  claim only_unsent_tickets_differ(old state, state)

  for id in state.parts.all_with_key(it => it.queued, kind).keys() {
    invariant only_unsent_tickets_differ(old state, state)

    if not except.has(id.0) { state.parts.put(id, :in_stock) }
  }
}

// Given the model that each order is for, oldest first, returns the car that's to supply it.
fn choose_cars(state: State, kind: Kind, models: [Model]) -> List<CarId?> {
  claim every choice in result {
    if choice is some(car) { is_unsent(state, (car, kind)) }
  }

  var wanted = Numbering()
  orders = wanted.add_all(models)

  var donors = Numbering(), groups = List<List<Size>>()
  for done, model in wanted.models {
    invariant groups.size == done
    invariant every pools in groups {
      every pool in pools { pool < donors.models.size }
    }

    groups.push(donors.add_all(state.donors(kind, model)))
  }

  demand = matching.count_demand(groups, orders, pool_count: donors.models.size)
  var pools = List<List<Offer>>()
  for pool, donor in donors.models {
    invariant pools.size == pool
    invariant every offered in pools {
      every offer in offered { is_unsent(state, (offer.car, kind)) }
    }

    pools.push(offers(state, kind, donor, limit: demand[pool]))
  }

  matching.solve(matching.Problem { pools, groups, orders }).slot_of
    .map(given => given.map(slot => pools[slot.pool][slot.position].car))
}

// Returns the first few cars of a model that can supply this kind of part.
fn offers(state: State, kind: Kind, model: Model, limit: Int) -> List<Offer> {
  claim every offer in result { is_unsent(state, (offer.car, kind)) }

  var found = List<Offer>()
  for row in state.cars.all_by(it => it.standing).under(model) {
    if found.size == limit { break }
    car = row.key()
    if state.parts.get((car, kind)) is some(part) and part.is_on_offer() {
      found.push(Offer { last_day: row.walk_key().1, car })
    }
  }

  found
}
