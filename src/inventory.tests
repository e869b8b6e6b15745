import ./script { ask, ask_as, load, three_civics, yard, yard_with_one_order }

test "parts are loaded once, and can be dropped" {
  var state = yard(["CAR c1 civic row-1", "PARTS c1 starter hood hood", "PARTS c1 hood"])
  expect ask(edit state, "SHOW c1") == "OK 3\nc1 civic row-1 none\nhood in_stock\nstarter in_stock"
  load(edit state, ["DROP c1 hood"])
  expect ask(edit state, "DROP c1 hood") == "ERR no_such_part"
  expect ask(edit state, "PARTS c2 hood") == "ERR no_such_car"
}

test "a car's model can be corrected once no puller holds one of its tickets" {
  var state = yard_with_one_order()
  load(edit state, ["PARTS c1 door", "ORDER o2 door accord"])
  expect ask_as(edit state, "ann", "FETCH") == "OK 1\nc1 civic row-1 hood o1"
  expect ask(edit state, "CAR c1 accord row-9") == "ERR in_hand"
  expect ask(edit state, "SHOW c1") == "OK 3\nc1 civic row-1 none\ndoor in_stock\nhood sent o1 ann"

  expect ask_as(edit state, "ann", "DAMAGED c1 hood") == "OK"
  load(edit state, ["ORDER o3 door civic"])
  expect ask(edit state, "STATUS o3") == "OK queued c1"
  load(edit state, ["CAR c1 accord row-9"])
  expect ask(edit state, "STATUS o1") == "OK queued c2"
  expect ask(edit state, "STATUS o2") == "OK queued c1"
  expect ask(edit state, "STATUS o3") == "OK unfilled"
  expect ask(edit state, "SHOW c1")
    == "OK 3\nc1 accord row-9 none\ndoor queued o2\nhood damaged o1 ann"
}

test "a car's place can be corrected under a puller, and a new model leaves a filled order alone" {
  var state = yard_with_one_order()
  expect ask_as(edit state, "ann", "FETCH") == "OK 1\nc1 civic row-1 hood o1"
  load(edit state, ["CAR c1 civic row-9"])
  expect ask_as(edit state, "ann", "FETCH") == "OK 1\nc1 civic row-9 hood o1"
  expect ask_as(edit state, "ann", "PULLED c1 hood") == "OK"
  load(edit state, ["CAR c1 accord row-9"])
  expect ask(edit state, "STATUS o1") == "OK filled c1"
}

test "a late pull goes by the car's corrected model" {
  var state = yard_with_one_order()
  expect ask_as(edit state, "ann", "FETCH") == "OK 1\nc1 civic row-1 hood o1"
  load(edit state, ["RECALL ann", "CAR c1 accord row-1"])
  expect ask_as(edit state, "ann", "PULLED c1 hood") == "OK late"
  expect ask(edit state, "SHOW c1") == "OK 2\nc1 accord row-1 none\nhood surplus o1 ann"
  expect ask(edit state, "STATUS o1") == "OK queued c2"
}

test "a full car refuses a new part, but not a repeat" {
  var state = yard(["CAR c1 civic row-1"])
  load(edit state, ["PARTS c1 {List.filled_by(200, i => "part-{i}").join(" ")}", "PARTS c1 part-0"])
  expect ask(edit state, "PARTS c1 hood") == "ERR too_many_parts"
}

test "a PARTS that's refused loads none of its parts" {
  var state = three_civics(["ORDER o1 hood civic"])
  load(edit state, ["PARTS c1 {List.filled_by(198, i => "p{i + 1}").join(" ")}"])
  for (last, reply) in [("door!", "ERR bad_name"), ("door", "ERR too_many_parts")] {
    expect ask(edit state, "PARTS c1 hood {last}") == reply
    expect ask(edit state, "STATUS o1") == "OK unfilled"
  }

  load(edit state, ["PARTS c1 hood"])
  expect ask(edit state, "STATUS o1") == "OK queued c1"
}

test "a full row of the interchange table refuses a new donor until one is removed" {
  var state = State {}
  for i in 0..100 { load(edit state, ["FITS hood donor-{i} civic"]) }
  load(edit state, ["FITS hood donor-0 civic", "FITS hood civic civic"])
  expect ask(edit state, "FITS hood accord civic") == "ERR too_many_donors"
  load(edit state, ["UNFIT hood donor-7 civic", "FITS hood accord civic"])
  expect ask(edit state, "UNFIT hood donor-7 civic") == "ERR no_such_fit"
  expect ask(edit state, "UNFIT hood civic civic") == "ERR no_such_fit"
}
