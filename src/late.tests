import ./script {
  ask, ask_as, first_ticket, job_tickets, load, statuses, the_job, three_civics, with_job_in_hand,
  with_recalled_ticket, yard_with_one_order,
}

test "a late pull fills its order once the next puller finds the part missing" {
  var state = with_recalled_ticket()
  expect ask_as(edit state, "ann", "PULLED c1 hood") == "OK late"
  expect ask_as(edit state, "bo", "FETCH") == first_ticket
  expect ask_as(edit state, "bo", "MISSING c1 hood") == "OK"
  expect ask(edit state, "STATUS o1") == "OK filled c1"
  expect ask(edit state, "SHOW c1") == "OK 2\nc1 civic row-1 none\nhood pulled o1 ann"
  expect ask_as(edit state, "cy", "FETCH") == "OK 0"
}

test "a late pull fills its order after the next puller has found the part missing" {
  var state = with_recalled_ticket()
  expect ask_as(edit state, "bo", "MISSING c1 hood") == "OK"
  expect ask(edit state, "STATUS o1") == "OK queued c2"
  expect ask_as(edit state, "bo", "PULLED c1 hood") == "ERR already_reported"
  expect ask_as(edit state, "ann", "PULLED c1 hood") == "OK late"
  expect ask(edit state, "STATUS o1") == "OK filled c1"
  expect ask(edit state, "SHOW c2") == "OK 2\nc2 civic row-2 none\nhood in_stock"
}

test "a missing part that was pulled is surplus if someone has been sent for another" {
  var state = with_recalled_ticket()
  expect ask_as(edit state, "bo", "MISSING c1 hood") == "OK"
  expect ask_as(edit state, "cy", "FETCH") == "OK 1\nc2 civic row-2 hood o1"
  expect ask_as(edit state, "ann", "PULLED c1 hood") == "OK late"
  expect ask(edit state, "STATUS o1") == "OK sent c2"
  expect ask(edit state, "SHOW c1") == "OK 2\nc1 civic row-1 none\nhood surplus o1 ann"
}

test "a late pull doesn't fill the order that the next puller was sent for" {
  var state = yard_with_one_order()
  expect ask_as(edit state, "ann", "FETCH") == first_ticket
  load(edit state, ["RECALL ann", "CANCEL o1", "ORDER o2 hood civic"])
  expect ask_as(edit state, "bo", "FETCH") == "OK 1\nc1 civic row-1 hood o2"
  expect ask_as(edit state, "ann", "PULLED c1 hood") == "OK late"
  expect ask_as(edit state, "bo", "MISSING c1 hood") == "OK"
  expect ask(edit state, "SHOW c1") == "OK 2\nc1 civic row-1 none\nhood surplus o1 ann"
  expect ask(edit state, "STATUS o2") == "OK queued c2"
}

test "a pull outranks a report of missing when both are late" {
  var state = with_recalled_ticket()
  load(edit state, ["RECALL bo"])
  is_missing_first = each(true, false)
  if is_missing_first {
    expect ask_as(edit state, "bo", "MISSING c1 hood") == "OK late"
  }

  expect ask_as(edit state, "ann", "PULLED c1 hood") == "OK late"
  expect ask_as(edit state, "bo", "MISSING c1 hood")
    == if is_missing_first { "OK late" } else { "ERR already_reported" }
  expect ask(edit state, "STATUS o1") == "OK filled c1"
}

test "a pull doesn't outrank a report of damage, or another pull" {
  var state = with_recalled_ticket()
  (outcome, is_ann_first) = (each("damaged", "pulled"), each(true, false))
  if is_ann_first {
    expect ask_as(edit state, "ann", "PULLED c1 hood") == "OK late"
  }

  expect ask_as(edit state, "bo", "{outcome} c1 hood") == "OK"
  expect ask_as(edit state, "ann", "PULLED c1 hood")
    == if is_ann_first { "OK late" } else { "ERR already_reported" }
  late = if is_ann_first { " late pulled ann" } else { "" }
  expect ask(edit state, "SHOW c1") == "OK 2\nc1 civic row-1 none\nhood {outcome} o1 bo{late}"
}

test "a late pull fills its order even after its car is cleared" {
  var state = three_civics(["ORDER o1 engine civic", "SCHEDULE c1 2020-01-01"])
  expect ask_as(edit state, "ann", "FETCH") == "OK 1\nc1 civic row-1 engine o1"
  load(edit state, ["RECALL ann", "CLEAR c1"])
  expect statuses(edit state, "o1") == "queued c2"
  expect ask_as(edit state, "ann", "PULLED c1 engine") == "OK late"
  expect statuses(edit state, "o1") == "filled c1"
  expect ask(edit state, "SHOW c1") == "OK 2\nc1 civic row-1 cleared\nengine pulled o1 ann"
  expect ask(edit state, "SHOW c2").ends_with("\nengine in_stock")
}

// ## What the office sees

fn shown_hood(edit state: State) -> Text { ask(edit state, "SHOW c1").lines()[2] }

test "a late pull that waits is shown, and can be rejected once the holder is recalled" {
  var state = with_recalled_ticket()
  expect ask(edit state, "REJECT c1 hood") == "ERR not_pulled"
  expect ask_as(edit state, "ann", "PULLED c1 hood") == "OK late"
  expect shown_hood(edit state) == "hood sent o1 bo late pulled ann"
  expect ask(edit state, "REJECT c1 hood") == "ERR in_hand"
  expect ask_as(edit state, "bo", "FETCH") == first_ticket

  load(edit state, ["RECALL bo"])
  expect shown_hood(edit state) == "hood pulled o1 ann"
  load(edit state, ["REJECT c1 hood"])
  expect shown_hood(edit state) == "hood rejected o1 ann"
  expect ask(edit state, "STATUS o1") == "OK queued c2"
}

test "of two late reports, the one that outranks the other is shown until it counts" {
  var state = with_recalled_ticket()
  load(edit state, ["RECALL bo"])
  expect ask_as(edit state, "cy", "FETCH") == first_ticket
  expect ask_as(edit state, "ann", "MISSING c1 hood") == "OK late"
  expect ask_as(edit state, "bo", "PULLED c1 hood") == "OK late"
  expect shown_hood(edit state) == "hood sent o1 cy late pulled bo"
  expect ask_as(edit state, "cy", "MISSING c1 hood") == "OK"
  expect shown_hood(edit state) == "hood pulled o1 bo"
}

// ## Jobs

// The job's tickets on c2 were recalled from Ann, and it has moved to c3.
fn with_recalled_job() -> State {
  var state = with_job_in_hand([])
  load(edit state, ["RECALL ann", "SCHEDULE c3 2020-01-01"])
  expect ask(edit state, "STATUS j1") == "OK queued c3"
  state
}

test "a late pull starts its job, and brings it back to that car" {
  var state = with_recalled_job()
  expect ask_as(edit state, "ann", "PULLED c2 engine") == "OK late"
  expect ask(edit state, "STATUS j1") == "OK queued c2"
  expect ask_as(edit state, "bo", "FETCH") == "OK 1\nc2 civic row-2 ecu j1"
}

test "a late pull starts its job even on a cleared car, until the part is rejected" {
  var state = three_civics([the_job, "SCHEDULE c2 2020-01-01"])
  expect ask_as(edit state, "ann", "FETCH") == job_tickets(2)
  load(edit state, ["RECALL ann", "CLEAR c2"])
  expect statuses(edit state, "j1") == "queued c3"
  expect ask_as(edit state, "ann", "PULLED c2 engine") == "OK late"
  expect statuses(edit state, "j1") == "short c2"
  expect ask(edit state, "UNFILLED") == "OK 1\nj1 ecu civic"
  load(edit state, ["REJECT c2 engine"])
  expect statuses(edit state, "j1") == "queued c3"
}

test "a late pull is surplus if its job is on another car or canceled, or the part doesn't fit" {
  var state = with_recalled_job()
  status = each("sent c3", "short c3", "canceled", "queued c3")
  match status {
    "canceled" => load(edit state, ["CANCEL j1"])
    "queued c3" => load(edit state, ["CAR c2 accord row-2"])
    else => expect ask_as(edit state, "bo", "FETCH") == job_tickets(3)
  }

  if status == "short c3" {
    for line in ["PULLED c3 ecu", "MISSING c3 engine"] {
      expect ask_as(edit state, "bo", line) == "OK"
    }
  }

  expect ask_as(edit state, "ann", "PULLED c2 engine") == "OK late"
  expect ask(edit state, "STATUS j1") == "OK {status}"
  expect ask(edit state, "SHOW c2").ends_with("\nengine surplus j1 ann")
}

test "a late pull counts for a job that's sent to the same car, whenever it arrives" {
  var state = with_job_in_hand([])
  load(edit state, ["RECALL ann"])
  expect ask_as(edit state, "bo", "FETCH") == job_tickets(2)
  var reports: List<(Str, Str, Str)> = [("bo", "PULLED c2 ecu", "OK")]
  reports.push(("bo", each("MISSING c2 engine", "RETURN"), "OK"))
  reports.insert(each(0..3), ("ann", "PULLED c2 engine", "OK late"))
  for (puller, line, reply) in reports { expect ask_as(edit state, puller, line) == reply }
  expect ask(edit state, "STATUS j1") == "OK filled c2"
}
