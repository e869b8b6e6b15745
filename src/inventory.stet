// What the office loads. Loading the same thing twice is harmless.
import ./names { CarId, Kind, Model, Place }
import ./rejection { Rejection }
import ./reshuffle
import ./state { Car, Interchange, State }

// These bound the work of one command.
const max_cars = 10_000
const max_parts_per_car = 200
const max_donors = 100

// Adds a car, or corrects one that's already there.
pub fn put_car(edit state: State, id: CarId, model: Model, place: Place) {
  if not state.cars.has(id) {
    if state.cars.all_by(it => it.standing).count() >= max_cars { fail Rejection.too_many_cars }
    return state.cars.insert(id, Car { model, place })
  }

  car = state.standing_car(id)
  if model != car.model and state.parts.count_under(id) > 0 { fail Rejection.has_parts }
  state.cars.put(id, Car { ..car, model, place })
}

pub fn add_parts(edit state: State, car: CarId, kinds: [Kind]) {
  _ = state.standing_car(car)
  for kind in kinds {
    // A known part is left as it is, or loading an old list would bring back a missing one.
    if state.parts.has((car, kind)) { continue }
    if state.parts.count_under(car) >= max_parts_per_car { fail Rejection.too_many_parts }
    state.parts.insert((car, kind), :in_stock)
    reshuffle.run(edit state, kind)
  }
}

// Removes a part that was loaded by mistake, or sold some other way.
pub fn drop_part(edit state: State, car: CarId, kind: Kind) {
  match state.parts.get((car, kind)) else fail Rejection.no_such_part {
    :in_stock | :queued(_) => state.parts.remove((car, kind))
    :sent(_, _) => fail Rejection.in_hand
    :reported(_, _, _) => fail Rejection.already_reported
  }

  reshuffle.run(edit state, kind)
}

// Records that the donor's part fits the model.
pub fn add_fit(edit state: State, kind: Kind, donor: Model, model: Model) {
  var donors = state.other_donors(kind, model)
  if donor == model or donors.has(donor) { return }
  if donors.size >= max_donors { fail Rejection.too_many_donors }
  donors.push(donor)
  state.interchange.put((kind, model), Interchange { donors })
  reshuffle.run(edit state, kind)
}

pub fn remove_fit(edit state: State, kind: Kind, donor: Model, model: Model) {
  var donors = state.other_donors(kind, model)
  _ = donors.remove(donors.find(donor) else fail Rejection.no_such_fit)
  if donors.is_empty() {
    state.interchange.remove((kind, model))
  } else {
    state.interchange.put((kind, model), Interchange { donors })
  }

  reshuffle.run(edit state, kind)
}
