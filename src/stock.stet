// Searches the cars of a model for parts, during one placing of the jobs.
import ./job_plan { JobPlan }
import ./names { Kind, Model }
import ./state { State }
import ./turns { Turn }

// It remembers what it reads, so the State mustn't change, and the plan may only grow.
pub type Stock { fleets: Map<Model, Fleet> = Map() }

// One model's standing cars, in the order that they're used.
type Fleet {
  cars: List<Turn>,
  lacks: Map<Kind, List<Bool>> = Map(),  // Which of them are known to have no such part free.
}

pub fn Stock.new() -> Stock { Stock {} }

// The first car of this model on which all these kinds of part are free. It has to come before
// `to_beat`, if there is one.
pub fn Stock.first_car(
  edit self,
  state: State,
  plan: JobPlan,
  model: Model,
  kinds: [Kind],
  to_beat: Turn?,
) -> Turn? {
  edit fleet = @fleets.get_or_insert_by(model, () => Fleet(state, model))
  count = fleet.cars.partition_point(turn => turn < (to_beat else return true))

  // What's known already rules out most cars, without reading their parts.
  var is_ruled_out = List.filled(count, false)
  for kind in kinds {
    lacks = fleet.lacks.get(kind) else continue
    for position in 0..count {
      is_ruled_out[position] = is_ruled_out[position] or lacks[position]
    }
  }

  for position in 0..count {
    if is_ruled_out[position] { continue }
    if kinds.all(kind => fleet.look_for(state, plan, kind, position)) {
      return fleet.cars[position]
    }
  }

  none
}

// Counts this model's cars on which this kind of part is free, up to a limit.
pub fn Stock.count(
  edit self,
  state: State,
  plan: JobPlan,
  model: Model,
  kind: Kind,
  limit: Int,
) -> Size {
  var count: Size = 0
  for turn in @fleets.get_or_insert_by(model, () => Fleet(state, model)).cars {
    if count == limit { break }
    if plan.is_free(state, (turn.car, kind)) { count += 1 }
  }

  count
}

fn Fleet.new(state: State, model: Model) -> Fleet {
  rows = state.cars.all_by(it => it.standing).under(model)
  Fleet { cars: rows.map(row => turns.of_row(row)) }
}

// Whether the car at this position has such a part free.
fn Fleet.look_for(edit self, state: State, plan: JobPlan, kind: Kind, position: Size) -> Bool {
  if plan.is_free(state, (@cars[position].car, kind)) { return true }
  @lacks.get_or_insert_by(kind, () => List.filled(@cars.size, false))[position] = true
  false
}
