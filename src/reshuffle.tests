import ./script { ask, load, yard }

fn two_hoods() -> State {
  yard(["CAR c1 accord row-1", "PARTS c1 hood", "CAR c2 civic row-2", "PARTS c2 hood"])
}

test "an unsent ticket moves to another car, so that one more order is covered" {
  var state = two_hoods()
  load(edit state, ["FITS hood accord civic", "ORDER o1 hood civic"])
  expect ask(edit state, "STATUS o1") == "OK queued c1"
  load(edit state, ["ORDER o2 hood accord"])
  expect ask(edit state, "STATUS o1") == "OK queued c2"
  expect ask(edit state, "SHOW c1") == "OK 2\nc1 accord row-1 none\nhood queued o2"
}

test "interchange goes one way, for one kind of part, and doesn't chain" {
  var state = yard(["CAR c1 accord row-1", "PARTS c1 hood", "ORDER o1 hood civic"])
  load(edit state, ["FITS hood civic accord", "FITS starter accord civic"])
  load(edit state, ["FITS hood accord prelude", "FITS hood prelude civic"])
  expect ask(edit state, "STATUS o1") == "OK unfilled"
  load(edit state, ["FITS hood accord civic"])
  expect ask(edit state, "STATUS o1") == "OK queued c1"
  load(edit state, ["UNFIT hood accord civic"])
  expect ask(edit state, "STATUS o1") == "OK unfilled"
}

test "as parts come and go, the newest orders are the unfilled ones" {
  var state = yard(["ORDER z hood civic", "ORDER m hood civic", "ORDER a hood civic"])
  load(edit state, ["CAR c1 civic row-1", "PARTS c1 hood"])
  expect ask(edit state, "UNFILLED") == "OK 2\nm hood civic\na hood civic"
  load(edit state, ["CANCEL z"])
  expect ask(edit state, "UNFILLED") == "OK 1\na hood civic"
  load(edit state, ["DROP c1 hood"])
  expect ask(edit state, "UNFILLED") == "OK 2\nm hood civic\na hood civic"
}
