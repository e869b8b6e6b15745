import ./script { ask, load, yard }

test "an order can be repeated, but its id can't be used for another" {
  var state = yard(["ORDER o1 hood civic", "ORDER o1 hood civic"])
  expect ask(edit state, "UNFILLED") == "OK 1\no1 hood civic"
  expect ask(edit state, "ORDER o1 hood accord") == "ERR id_in_use"
  expect ask(edit state, "ORDER o1 starter civic") == "ERR id_in_use"

  load(edit state, ["CANCEL o1", "CANCEL o1"])
  expect ask(edit state, "ORDER o1 hood civic") == "ERR id_in_use"
  expect ask(edit state, "STATUS o1") == "OK canceled"
  expect ask(edit state, "CANCEL o2") == "ERR no_such_order"
}
