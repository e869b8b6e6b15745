import random
import ./script { load }

test "the index of standing cars gives each car's turn, in order" (seed: u64) {
  var state = State {}, rng = random.new(seed)
  ids = ["c", "c1", "c10", "c2", "c-1", "c.1", "c/1", "c_1", "1", "z"]
  dates = ["0000-01-01", "1969-12-31", "1970-01-01", "2027-03-01", "9999-12-31", "none"]
  for id in ids {
    load(edit state, ["CAR {id} civic row", "SCHEDULE {id} {dates[rng.below(dates.size)]}"])
  }

  from_index = state.cars.all_by(it => it.standing).map(row => of_row(row))
  expect from_index == state.cars.all().keys().map(id => of_car(state, id)).sorted()
}
