import ./script { ask, load, yard }

test "parts are loaded once, and can be dropped" {
  var state = yard(["CAR c1 civic row-1", "PARTS c1 starter hood hood", "PARTS c1 hood"])
  expect ask(edit state, "SHOW c1") == "OK 3\nc1 civic row-1 none\nhood in_stock\nstarter in_stock"
  load(edit state, ["DROP c1 hood"])
  expect ask(edit state, "DROP c1 hood") == "ERR no_such_part"
  expect ask(edit state, "PARTS c2 hood") == "ERR no_such_car"
}

test "a car with parts can move, but can't become another model" {
  var state = yard(["CAR c1 civic row-1", "PARTS c1 hood", "CAR c1 civic row-2"])
  expect ask(edit state, "CAR c1 accord row-2") == "ERR has_parts"
  load(edit state, ["DROP c1 hood", "CAR c1 accord row-2"])
}

test "a full car refuses a new part, but not a repeat" {
  var state = yard(["CAR c1 civic row-1"])
  load(edit state, ["PARTS c1 {List.filled_by(200, i => "part-{i}").join(" ")}", "PARTS c1 part-0"])
  expect ask(edit state, "PARTS c1 hood") == "ERR too_many_parts"
}

test "a full row of the interchange table refuses a new donor until one is removed" {
  var state = State {}
  for i in 0..100 { load(edit state, ["FITS hood donor-{i} civic"]) }
  load(edit state, ["FITS hood donor-0 civic", "FITS hood civic civic"])
  expect ask(edit state, "FITS hood accord civic") == "ERR too_many_donors"
  load(edit state, ["UNFIT hood donor-7 civic", "FITS hood accord civic"])
  expect ask(edit state, "UNFIT hood donor-7 civic") == "ERR no_such_fit"
  expect ask(edit state, "UNFIT hood civic civic") == "ERR no_such_fit"
}
