import ./script { ask, ask_as, load, statuses, the_job, three_civics }

test "a job goes to the first car that has all its parts" {
  var state = three_civics([the_job])
  expect ask(edit state, "STATUS j1") == "OK queued c2"
  expect ask(edit state, "SHOW c2") == "OK 3\nc2 civic row-2 none\necu queued j1\nengine queued j1"
  load(edit state, ["SCHEDULE c3 2020-01-01"])
  expect ask(edit state, "STATUS j1") == "OK queued c3"
  expect ask(edit state, "SHOW c2") == "OK 3\nc2 civic row-2 none\necu in_stock\nengine in_stock"
  expect ask(edit state, "DUE") == "OK 1\nc3 civic row-3 2020-01-01 2"
}

test "a job that no one car can supply takes nothing, and keeps its place in the line" {
  var state = three_civics([the_job, "JOB j1 civic ecu engine"])
  load(edit state, ["JOB j2 civic hood engine", "ORDER o1 hood civic"])
  expect ask(edit state, "UNFILLED") == "OK 3\nj2 engine civic\nj2 hood civic\no1 hood civic"
  expect ask(edit state, "SHOW c1") == "OK 2\nc1 civic row-1 none\nengine in_stock"
  load(edit state, ["PARTS c1 hood"])
  expect statuses(edit state, "j1 j2 o1") == "queued c2, queued c1, unfilled"
}

test "as parts come and go, jobs move whole, and the newest go without" {
  var state = three_civics([the_job, "JOB j2 civic ecu engine", "JOB j3 civic ecu engine"])
  expect statuses(edit state, "j1 j2 j3") == "queued c2, queued c3, unfilled"
  load(edit state, ["CANCEL j1"])
  expect statuses(edit state, "j1 j2 j3") == "canceled, queued c2, queued c3"
  load(edit state, [each("DROP c2 ecu", "CAR c2 accord row-2")])
  expect statuses(edit state, "j2 j3") == "queued c3, unfilled"
}

test "a job only takes a car on which each of its parts fits" {
  var state = three_civics(["JOB j1 accord ecu engine", "FITS ecu civic accord"])
  expect ask(edit state, "STATUS j1") == "OK unfilled"
  load(edit state, ["FITS engine civic accord"])
  expect ask(edit state, "STATUS j1") == "OK queued c2"
  load(edit state, ["UNFIT ecu civic accord"])
  expect ask(edit state, "STATUS j1") == "OK unfilled"
}

test "a job never costs an older order its part, though it may move one over" {
  var state = three_civics(["ORDER o1 ecu civic", "ORDER o2 ecu civic", the_job])
  expect ask(edit state, "STATUS j1") == "OK unfilled"
  load(edit state, ["CANCEL o2"])
  expect statuses(edit state, "j1 o1") == "queued c2, queued c3"
}

test "a job moves over for a newer order if it can, and otherwise goes first" {
  var state = three_civics(["CAR c2 accord row-2", "FITS ecu accord civic"])
  load(edit state, ["FITS engine accord civic", the_job])
  expect ask(edit state, "STATUS j1") == "OK queued c2"
  load(edit state, ["ORDER o1 ecu accord"])
  expect statuses(edit state, "j1 o1") == "queued c3, queued c2"
  load(edit state, ["DROP c3 engine"])
  expect statuses(edit state, "j1 o1") == "queued c2, unfilled"
}

test "a job takes the car that costs the fewest newer orders, whatever their age" {
  var state = three_civics(["CAR c2 accord row-2", "FITS ecu accord civic"])
  load(edit state, ["FITS engine accord civic", "FITS ecu civic prelude", the_job])
  load(edit state, ["ORDER o1 ecu prelude", "ORDER o2 ecu accord", "ORDER o3 engine accord"])
  expect statuses(edit state, "j1 o1 o2 o3") == "queued c3, unfilled, queued c2, queued c2"
}

test "even a fetch places the jobs afresh" {
  var state = three_civics(["CAR c1 accord row-1", "PARTS c1 ecu", "CAR c2 accord row-2"])
  load(edit state, ["FITS ecu accord civic", "FITS engine accord civic"])
  load(edit state, [the_job, "JOB j2 accord engine ecu", "ORDER o1 ecu accord"])
  for line in ["FETCH", "RETURN"] { expect ask_as(edit state, "ann", line).starts_with("OK") }
  expect statuses(edit state, "j1 j2 o1") == "queued c1, queued c2, unfilled"

  // With c2's ecu gone from the offer, j1 would be taking the last that fits o1.
  expect ask_as(edit state, "ann", "FETCH").starts_with("OK 2\nc2")
  expect statuses(edit state, "j1 j2 o1") == "queued c3, sent c2, queued c1"
}

test "a job and an order follow the crush dates, and stay put when a date is sent again" {
  var state = three_civics([the_job, "ORDER o1 engine civic"])
  for (line, expected) in [
    ("SCHEDULE c3 2027-03-01", "queued c3, queued c1"),
    ("SCHEDULE c3 2027-03-01", "queued c3, queued c1"),
    ("SCHEDULE c2 2027-02-01", "queued c2, queued c3"),
    ("SCHEDULE c2 none", "queued c3, queued c1"),
  ] {
    load(edit state, [line])
    expect statuses(edit state, "j1 o1") == expected
  }
}

test "a job doesn't move over for a newer job, but a crush date can move it" {
  var state = three_civics(["PARTS c2 hood", the_job, "JOB j2 civic engine hood"])
  expect statuses(edit state, "j1 j2") == "queued c2, unfilled"
  load(edit state, ["SCHEDULE c3 2030-01-01"])
  expect statuses(edit state, "j1 j2") == "queued c3, queued c2"
}

test "a short job is queued again as soon as its part is loaded, or fits" {
  var state = three_civics(["FITS ecu civic accord", "FITS engine civic accord"])
  load(edit state, ["JOB j1 accord ecu engine"])
  for line in ["FETCH", "PULLED c2 engine", "RETURN"] {
    expect ask_as(edit state, "ann", line).starts_with("OK")
  }

  (loss, remedy) =
    each(("DROP c2 ecu", "PARTS c2 ecu"), ("UNFIT ecu civic accord", "FITS ecu civic accord"))
  load(edit state, [loss])
  expect statuses(edit state, "j1") == "short c2"
  load(edit state, [remedy])
  expect statuses(edit state, "j1") == "queued c2"
}
