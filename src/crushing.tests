// In these tests, today is 2027-03-01.
import ./script {
  ask, ask_as, load, statuses, the_job, three_civics, with_job_in_hand, yard, yard_with_one_order,
}

test "a car can't be cleared before its date" {
  var state = yard(["CAR c1 civic row-1"])
  expect ask(edit state, "CLEAR c1") == "ERR not_due"
  expect ask(edit state, "SCHEDULE c1 2027-02-29") == "ERR bad_date"
  load(edit state, ["SCHEDULE c1 2027-03-02"])
  expect ask(edit state, "CLEAR c1") == "ERR not_due"
  expect ask(edit state, "DUE") == "OK 0"
  load(edit state, ["SCHEDULE c1 2027-03-01", "CLEAR c1", "CLEAR c1"])
  expect ask(edit state, "DUE") == "OK 0"
}

test "a ticket with nowhere else to go holds up its car, whether or not it has been sent" {
  var state = yard(["CAR c1 civic row-1", "PARTS c1 hood starter", "SCHEDULE c1 2027-02-01"])
  load(edit state, ["ORDER o1 hood civic"])
  expect ask(edit state, "CLEAR c1") == "ERR open_tickets"
  expect ask_as(edit state, "ann", "FETCH") == "OK 1\nc1 civic row-1 hood o1"
  expect ask(edit state, "CLEAR c1") == "ERR open_tickets"
  expect ask(edit state, "DUE") == "OK 1\nc1 civic row-1 2027-02-01 1"

  expect ask_as(edit state, "ann", "MISSING c1 hood") == "OK"
  load(edit state, ["CLEAR c1"])
  expect ask(edit state, "SHOW c1") == "OK 2\nc1 civic row-1 cleared\nhood missing o1 ann"
}

test "an unsent ticket moves off a due car when it's cleared, and not before" {
  var state = yard_with_one_order()
  load(edit state, ["SCHEDULE c2 2020-01-01"])
  expect ask(edit state, "STATUS o1") == "OK queued c2"
  expect ask(edit state, "DUE") == "OK 1\nc2 civic row-2 2020-01-01 1"
  load(edit state, ["CLEAR c2"])
  expect ask(edit state, "STATUS o1") == "OK queued c1"
}

test "a car isn't cleared if its ticket has been sent, or would take another order's part" {
  var state = yard_with_one_order()
  load(edit state, ["SCHEDULE c2 2020-01-01"])
  if each(true, false) {
    load(edit state, ["ORDER o2 hood civic"])
  } else {
    expect ask_as(edit state, "ann", "FETCH") == "OK 1\nc2 civic row-2 hood o1"
  }

  before = [ask(edit state, "SHOW c1"), ask(edit state, "SHOW c2")]
  expect ask(edit state, "CLEAR c2") == "ERR open_tickets"
  expect [ask(edit state, "SHOW c1"), ask(edit state, "SHOW c2")] == before
}

test "other tickets move over to make room for a cleared car's" {
  var state = yard_with_one_order()
  load(edit state, ["CAR c3 accord row-3", "PARTS c3 hood", "FITS hood civic accord"])
  load(edit state, ["SCHEDULE c1 2020-01-01", "ORDER o2 hood accord"])
  expect ask(edit state, "STATUS o1") == "OK queued c1"
  expect ask(edit state, "STATUS o2") == "OK queued c2"
  load(edit state, ["CLEAR c1"])
  expect ask(edit state, "STATUS o1") == "OK queued c2"
  expect ask(edit state, "STATUS o2") == "OK queued c3"
}

test "a cleared car supplies nothing, and can't be brought back" {
  var state = yard(["CAR c1 civic row-1", "PARTS c1 hood", "SCHEDULE c1 2027-03-01", "CLEAR c1"])
  for line in ["CAR c1 civic row-1", "PARTS c1 hood", "SCHEDULE c1 none"] {
    expect ask(edit state, line) == "ERR cleared"
  }

  load(edit state, ["ORDER o1 hood civic"])
  expect ask(edit state, "STATUS o1") == "OK unfilled"
}

test "the car that will be crushed first is used first" {
  var state = yard(["CAR c1 civic row-1", "CAR c2 {each("civic", "accord")} row-2"])
  load(edit state, ["PARTS c1 hood", "PARTS c2 hood", "FITS hood accord civic"])
  load(edit state, ["ORDER o1 hood civic", "SCHEDULE c2 9999-12-31"])
  expect ask(edit state, "STATUS o1") == "OK queued c2"
  load(edit state, ["SCHEDULE c1 {each("0000-01-01", "9999-12-31")}"])
  expect ask(edit state, "STATUS o1") == "OK queued c1"
  load(edit state, ["SCHEDULE c1 none"])
  expect ask(edit state, "STATUS o1") == "OK queued c2"
}

test "an order that moves over doesn't push another onto a later car than a spare one" {
  var state =
    yard(["FITS hood ranger prelude", "FITS hood civic prelude", "FITS hood civic accord"])
  for day, model in ["ranger", "civic", "accord", "civic"] {
    load(edit state, ["CAR c{day} {model} row", "PARTS c{day} hood"])
    load(edit state, ["SCHEDULE c{day} 2027-04-1{day}"])
  }

  load(edit state, ["ORDER o1 hood prelude", "ORDER o2 hood accord", "ORDER o3 hood ranger"])
  expect ask(edit state, "STATUS o3") == "OK queued c0"
  expect ask(edit state, "STATUS o2") == "OK queued c1"  // On c3, it would pass over c2.
  expect ask(edit state, "STATUS o1") == "OK queued c3"
}

// ## Jobs

test "a job moves whole off a car that's cleared" {
  var state = three_civics(["SCHEDULE c2 2020-01-01", the_job])
  expect ask(edit state, "DUE") == "OK 1\nc2 civic row-2 2020-01-01 2"
  load(edit state, ["CLEAR c2"])
  expect ask(edit state, "STATUS j1") == "OK queued c3"
}

test "a job holds up its car if no other has all its parts, or if it would take someone else's" {
  var state = three_civics(["SCHEDULE c2 2020-01-01", the_job])
  load(edit state, [each("DROP c3 engine", "ORDER o1 ecu civic", "JOB j2 civic ecu engine")])
  expect ask(edit state, "CLEAR c2") == "ERR open_tickets"
  expect ask(edit state, "STATUS j1") == "OK queued c2"
}

test "a job moves over to make room for a cleared car's order" {
  var state = three_civics(["CAR c2 accord row-2", "FITS ecu accord civic"])
  load(edit state, ["FITS engine accord civic", "CAR c0 accord row-0", "PARTS c0 ecu"])
  load(edit state, ["SCHEDULE c0 2020-01-01", the_job, "ORDER o1 ecu accord"])
  expect statuses(edit state, "j1 o1") == "queued c2, queued c0"
  load(edit state, ["CLEAR c0"])
  expect statuses(edit state, "j1 o1") == "queued c3, queued c2"
}

test "a started job holds up its car, unless it's short" {
  var state = with_job_in_hand(["ORDER o1 ecu accord"])
  for line in ["PULLED c2 engine", "RETURN"] { expect ask_as(edit state, "ann", line) == "OK" }
  if each(true, false) { load(edit state, ["DROP c3 ecu", "FITS ecu civic accord"]) }
  load(edit state, ["SCHEDULE c2 2020-01-01"])
  expect ask(edit state, "CLEAR c2") == "ERR open_tickets"
  for line in ["DROP c2 ecu", "CLEAR c2"] {
    load(edit state, [line])
    expect ask(edit state, "STATUS j1") == "OK short c2"
  }
}
