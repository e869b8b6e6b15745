import ./script { ask, ask_as, load, yard_with_one_order }

// The ticket for c1's hood was recalled from Ann, and Bo holds it now.
fn after_recall() -> State {
  var state = yard_with_one_order()
  expect ask_as(edit state, "ann", "FETCH") == "OK 1\nc1 civic row-1 hood o1"
  load(edit state, ["RECALL ann"])
  expect ask_as(edit state, "bo", "FETCH") == "OK 1\nc1 civic row-1 hood o1"
  state
}

test "a late pull fills its order once the next puller finds the part missing" {
  var state = after_recall()
  expect ask_as(edit state, "ann", "PULLED c1 hood") == "OK late"
  expect ask_as(edit state, "bo", "FETCH") == "OK 1\nc1 civic row-1 hood o1"
  expect ask_as(edit state, "bo", "MISSING c1 hood") == "OK"
  expect ask(edit state, "STATUS o1") == "OK filled c1"
  expect ask(edit state, "SHOW c1") == "OK 2\nc1 civic row-1 none\nhood pulled o1 ann"
  expect ask_as(edit state, "cy", "FETCH") == "OK 0"
}

test "a late pull fills its order after the next puller has found the part missing" {
  var state = after_recall()
  expect ask_as(edit state, "bo", "MISSING c1 hood") == "OK"
  expect ask(edit state, "STATUS o1") == "OK queued c2"
  expect ask_as(edit state, "bo", "PULLED c1 hood") == "ERR already_reported"
  expect ask_as(edit state, "ann", "PULLED c1 hood") == "OK late"
  expect ask(edit state, "STATUS o1") == "OK filled c1"
  expect ask(edit state, "SHOW c2") == "OK 2\nc2 civic row-2 none\nhood in_stock"
}

test "a missing part that was pulled is surplus if someone has been sent for another" {
  var state = after_recall()
  expect ask_as(edit state, "bo", "MISSING c1 hood") == "OK"
  expect ask_as(edit state, "cy", "FETCH") == "OK 1\nc2 civic row-2 hood o1"
  expect ask_as(edit state, "ann", "PULLED c1 hood") == "OK late"
  expect ask(edit state, "STATUS o1") == "OK sent c2"
  expect ask(edit state, "SHOW c1") == "OK 2\nc1 civic row-1 none\nhood surplus o1 ann"
}

test "a late pull doesn't fill the order that the next puller was sent for" {
  var state = yard_with_one_order()
  expect ask_as(edit state, "ann", "FETCH") == "OK 1\nc1 civic row-1 hood o1"
  load(edit state, ["RECALL ann", "CANCEL o1", "ORDER o2 hood civic"])
  expect ask_as(edit state, "bo", "FETCH") == "OK 1\nc1 civic row-1 hood o2"
  expect ask_as(edit state, "ann", "PULLED c1 hood") == "OK late"
  expect ask_as(edit state, "bo", "MISSING c1 hood") == "OK"
  expect ask(edit state, "SHOW c1") == "OK 2\nc1 civic row-1 none\nhood surplus o1 ann"
  expect ask(edit state, "STATUS o2") == "OK queued c2"
}

test "a pull outranks a report of missing when both are late" {
  var state = after_recall()
  load(edit state, ["RECALL bo"])
  is_missing_first = each(true, false)
  if is_missing_first {
    expect ask_as(edit state, "bo", "MISSING c1 hood") == "OK late"
  }

  expect ask_as(edit state, "ann", "PULLED c1 hood") == "OK late"
  expect ask_as(edit state, "bo", "MISSING c1 hood")
    == if is_missing_first { "OK late" } else { "ERR already_reported" }
  expect ask(edit state, "STATUS o1") == "OK filled c1"
}

test "a pull doesn't outrank a report of damage, or another pull" {
  var state = after_recall()
  (outcome, is_ann_first) = (each("damaged", "pulled"), each(true, false))
  if is_ann_first {
    expect ask_as(edit state, "ann", "PULLED c1 hood") == "OK late"
  }

  expect ask_as(edit state, "bo", "{outcome} c1 hood") == "OK"
  expect ask_as(edit state, "ann", "PULLED c1 hood")
    == if is_ann_first { "OK late" } else { "ERR already_reported" }
  expect ask(edit state, "SHOW c1") == "OK 2\nc1 civic row-1 none\nhood {outcome} o1 bo"
}
