// What the office loads. Loading the same thing twice is harmless.
import ./names { CarId, Model, Place }
import ./rejection { Rejection }
import ./state { Car, State }

const max_cars = 10_000

// Adds a car, or corrects one that's already there.
pub fn put_car(edit state: State, id: CarId, model: Model, place: Place) {
  if not state.cars.has(id) and state.cars.size() >= max_cars { fail Rejection.too_many_cars }
  state.cars.put(id, Car { model, place })
}
