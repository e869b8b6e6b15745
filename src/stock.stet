// Searches the cars of a model for parts, during one placing of the jobs.
import ./job_plan { JobPlan }
import ./names { Kind, Model }
import ./planning { Offer }
import ./state { State }

// It remembers what it reads, so the State mustn't change, and the plan may only grow.
pub type Stock { fleets: Map<Model, Fleet> = Map() }

// One model's standing cars, in the order that they're used.
type Fleet {
  cars: List<Offer>,
  lacks: Map<Kind, List<Bool>> = Map(),  // Which of them are known to have no such part free.
}

pub fn Stock.new() -> Stock { Stock {} }

// The first car of this model on which all these kinds of part are free.
pub fn Stock.first_car(
  edit self,
  state: State,
  plan: JobPlan,
  model: Model,
  kinds: [Kind],
) -> Offer? {
  edit fleet = @fleets.get_or_insert_by(model, () => Fleet(state, model))
  var position: Size = 0
  loop {
    start = position
    for kind in kinds { position = try fleet.next_with(state, plan, kind, position) }
    if position == start { return fleet.cars[position] }
  }
}

// Counts this model's cars on which this kind of part is free, up to a limit.
pub fn Stock.count(
  edit self,
  state: State,
  plan: JobPlan,
  model: Model,
  kind: Kind,
  limit: Int,
) -> Size {
  edit fleet = @fleets.get_or_insert_by(model, () => Fleet(state, model))
  var count: Size = 0, start: Size = 0
  while count < limit and fleet.next_with(state, plan, kind, start) is some(position) {
    count += 1
    start = position + 1
  }

  count
}

fn Fleet.new(state: State, model: Model) -> Fleet {
  rows = state.cars.all_by(it => it.standing).under(model)
  Fleet { cars: rows.map(row => Offer { last_day: row.walk_key().1, car: row.key() }) }
}

// The first position, from `start` on, of a car whose part of this kind is free.
fn Fleet.next_with(edit self, state: State, plan: JobPlan, kind: Kind, start: Size) -> Size? {
  edit lacks = @lacks.get_or_insert_by(kind, () => List.filled(@cars.size, false))
  for position in start..@cars.size {
    if lacks[position] { continue }
    if plan.is_free(state, (@cars[position].car, kind)) { return position }
    lacks[position] = true
  }

  none
}
