// The order in which cars are used. The one that will be crushed first is used first, and ties go
// the same way for every kind of part, which gathers tickets on fewer cars.
import server/store
import ./names { CarId, Model }
import ./state { Car, State }

// A standing car's turn for the crusher. The index of standing cars sorts each model's this way,
// since its key has the last day, and rows that share a key come in order of id.
pub data Turn { last_day: Int, car: CarId }
pub Turn is Ordered

// The number of the day that the car is to be crushed. One that has no date comes last.
pub fn last_day(car: Car) -> Int {
  if car.fate is :scheduled(date) { date.day_number() } else { Int.max_value() }
}

pub fn of_car(state: State, id: CarId) -> Turn {
  Turn { last_day: last_day(state.cars.get(id) else panic("cars are never removed")), car: id }
}

// The same, for a row of the index of standing cars, without reading the car.
pub fn of_row(row: store.IndexRow<(Model, Int), CarId, Car>) -> Turn {
  (_, day) = row.walk_key()
  Turn { last_day: day, car: row.key() }
}
