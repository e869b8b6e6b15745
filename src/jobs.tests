import ./script {
  ask, ask_as, job_tickets, load, statuses, the_job, three_civics, with_job_in_hand, yard,
}

fn kind_list(count: Size) -> Text { List.filled_by(count, i => "kind-{i}").join(" ") }

test "a job has 2 to 10 different kinds" {
  var state = State {}
  for kinds in ["", "ecu", "ecu ecu", "ecu engine ECU", kind_list(11)] {
    expect ask(edit state, "JOB j1 civic {kinds}") == "ERR bad_job"
  }

  expect ask(edit state, "JOB j1 civic ecu engine!") == "ERR bad_name"
  load(edit state, ["JOB j1 civic {kind_list(2)}", "JOB j2 civic {kind_list(10)}"])
}

test "a job can be repeated, but its id can't be used for another job or an order" {
  var state = yard(["JOB j1 civic engine ecu", "JOB j1 civic ecu engine", "ORDER o1 ecu civic"])
  expect ask(edit state, "UNFILLED") == "OK 3\nj1 ecu civic\nj1 engine civic\no1 ecu civic"
  expect ask(edit state, "JOB j1 civic ecu hood") == "ERR id_in_use"
  expect ask(edit state, "JOB j1 accord ecu engine") == "ERR id_in_use"
  expect ask(edit state, "ORDER j1 ecu civic") == "ERR id_in_use"
  expect ask(edit state, "JOB o1 civic ecu engine") == "ERR id_in_use"

  load(edit state, ["CANCEL j1", "CANCEL j1"])
  expect ask(edit state, "JOB j1 civic engine ecu") == "ERR id_in_use"
  expect ask(edit state, "STATUS j1") == "OK canceled"
  expect ask(edit state, "UNFILLED") == "OK 1\no1 ecu civic"
}

test "jobs and orders stand in one line" {
  var state = yard(["ORDER z hood civic", "JOB y civic hood door", "JOB x civic b a"])
  load(edit state, ["ORDER w door civic"])
  expect ask(edit state, "STATUS y") == "OK unfilled"
  expect ask(edit state, "UNFILLED")
    == "OK 6\nz hood civic\ny door civic\ny hood civic\nx a civic\nx b civic\nw door civic"
}

test "200 jobs may be open, besides the orders" {
  var state = with_job_in_hand([])
  for i in 0..200 { load(edit state, ["JOB j{i} civic engine ecu"]) }
  expect ask(edit state, "JOB extra civic engine ecu") == "ERR too_many_jobs"
  load(edit state, ["JOB j0 civic engine ecu", "ORDER o1 hood civic"])
  load(edit state, ["CANCEL j7", "JOB extra civic engine ecu"])
}

test "a job is sent while any of its tickets is held, and filled once every part is pulled" {
  var state = with_job_in_hand([])
  expect ask_as(edit state, "ann", "PULLED c2 ecu") == "OK"
  expect ask(edit state, "STATUS j1") == "OK sent c2"
  expect ask(edit state, "CANCEL j1") == "ERR in_hand"
  expect ask_as(edit state, "ann", "PULLED c2 engine") == "OK"
  load(edit state, [the_job])
  expect ask(edit state, "STATUS j1") == "OK filled c2"
  expect ask(edit state, "CANCEL j1") == "ERR already_reported"
}

fn with_unusable_ecu() -> State {
  var state = with_job_in_hand([])
  expect ask_as(edit state, "ann", "{each("DAMAGED", "MISSING")} c2 ecu") == "OK"
  expect ask(edit state, "STATUS j1") == "OK sent c2"
  expect ask(edit state, "UNFILLED") == "OK 0"
  expect ask_as(edit state, "bo", "FETCH") == "OK 0"
  state
}

test "a job with an unusable part moves whole once its other tickets are returned" {
  var state = with_unusable_ecu()
  load(edit state, ["JOB j2 civic ecu engine"])
  expect ask_as(edit state, "ann", "RETURN") == "OK"
  expect statuses(edit state, "j1 j2") == "queued c3, unfilled"
  expect ask(edit state, "SHOW c2").ends_with("\nengine in_stock")
}

test "a started job that its car can't finish is short, until it's canceled" {
  var state = with_unusable_ecu()
  expect ask_as(edit state, "ann", "PULLED c2 engine") == "OK"
  expect ask(edit state, "STATUS j1") == "OK short c2"
  expect ask(edit state, "UNFILLED") == "OK 1\nj1 ecu civic"
  expect ask(edit state, "SHOW c3") == "OK 3\nc3 civic row-3 none\necu in_stock\nengine in_stock"
  load(edit state, ["CANCEL j1"])
  expect ask(edit state, "STATUS j1") == "OK canceled"
  expect ask(edit state, "SHOW c2").ends_with("\nengine pulled j1 ann")
}

test "a started job goes ahead of an older order" {
  var state = with_job_in_hand(["ORDER o1 ecu accord"])
  for line in ["PULLED c2 engine", "RETURN"] { expect ask_as(edit state, "ann", line) == "OK" }
  load(edit state, ["DROP c3 ecu", "FITS ecu civic accord"])
  expect statuses(edit state, "j1 o1") == "queued c2, unfilled"
  load(edit state, ["DROP c2 ecu"])
  expect ask(edit state, "STATUS j1") == "OK short c2"
}

test "a fetch goes by the line of orders and jobs, and passes over a job's car too" {
  var state = three_civics(["ORDER o1 engine civic", the_job, "ORDER o2 ecu civic"])
  first = "OK 1\nc1 civic row-1 engine o1"
  for tickets in [first, job_tickets(2), "OK 1\nc3 civic row-3 ecu o2", first] {
    expect ask_as(edit state, "ann", "FETCH") == tickets
    expect ask_as(edit state, "ann", "RETURN") == "OK"
  }
}
