import ./script { ask, ask_as, load, three_civics, yard }

test "an order can be repeated, but its id can't be used for another" {
  var state = yard(["ORDER o1 hood civic", "ORDER o1 hood civic"])
  expect ask(edit state, "UNFILLED") == "OK 1\no1 hood civic"
  expect ask(edit state, "ORDER o1 hood accord") == "ERR id_in_use"
  expect ask(edit state, "ORDER o1 starter civic") == "ERR id_in_use"

  load(edit state, ["CANCEL o1", "CANCEL o1"])
  expect ask(edit state, "ORDER o1 hood civic") == "ERR id_in_use"
  expect ask(edit state, "STATUS o1") == "OK canceled"
  expect ask(edit state, "CANCEL o2") == "ERR no_such_order"
}

test "a filled order that's sent again orders nothing" {
  var state = three_civics(["ORDER o1 engine civic"])
  expect ask_as(edit state, "ann", "FETCH") == "OK 1\nc1 civic row-1 engine o1"
  expect ask_as(edit state, "ann", "PULLED c1 engine") == "OK"
  load(edit state, ["ORDER o1 engine civic"])
  expect ask(edit state, "STATUS o1") == "OK filled c1"
  expect ask_as(edit state, "bo", "FETCH") == "OK 0"
  expect ask(edit state, "ORDER o1 ecu civic") == "ERR id_in_use"
}
