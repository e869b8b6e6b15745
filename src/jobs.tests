import ./script { ask, load, yard }

fn kind_list(count: Size) -> Text { List.filled_by(count, i => "kind-{i}").join(" ") }

test "a job has 2 to 10 different kinds" {
  var state = State {}
  for kinds in ["", "ecu", "ecu ecu", "ecu engine ECU", kind_list(11)] {
    expect ask(edit state, "JOB j1 civic {kinds}") == "ERR bad_job"
  }

  expect ask(edit state, "JOB j1 civic ecu engine!") == "ERR bad_name"
  load(edit state, ["JOB j1 civic {kind_list(2)}", "JOB j2 civic {kind_list(10)}"])
}

test "a job can be repeated, but its id can't be used for another job or an order" {
  var state = yard(["JOB j1 civic engine ecu", "JOB j1 civic ecu engine", "ORDER o1 ecu civic"])
  expect ask(edit state, "UNFILLED") == "OK 3\nj1 ecu civic\nj1 engine civic\no1 ecu civic"
  expect ask(edit state, "JOB j1 civic ecu hood") == "ERR id_in_use"
  expect ask(edit state, "JOB j1 accord ecu engine") == "ERR id_in_use"
  expect ask(edit state, "ORDER j1 ecu civic") == "ERR id_in_use"
  expect ask(edit state, "JOB o1 civic ecu engine") == "ERR id_in_use"

  load(edit state, ["CANCEL j1", "CANCEL j1"])
  expect ask(edit state, "JOB j1 civic engine ecu") == "ERR id_in_use"
  expect ask(edit state, "STATUS j1") == "OK canceled"
  expect ask(edit state, "UNFILLED") == "OK 1\no1 ecu civic"
}

test "jobs and orders stand in one line" {
  var state = yard(["ORDER z hood civic", "JOB y civic hood door", "JOB x civic b a"])
  load(edit state, ["ORDER w door civic"])
  expect ask(edit state, "STATUS y") == "OK unfilled"
  expect ask(edit state, "UNFILLED")
    == "OK 6\nz hood civic\ny door civic\ny hood civic\nx a civic\nx b civic\nw door civic"
}

test "200 jobs may be open, besides the orders" {
  var state = State {}
  for i in 0..200 { load(edit state, ["JOB j{i} civic engine ecu"]) }
  expect ask(edit state, "JOB extra civic engine ecu") == "ERR too_many_jobs"
  load(edit state, ["JOB j0 civic engine ecu", "ORDER o1 hood civic"])
  load(edit state, ["CANCEL j7", "JOB extra civic engine ecu"])
}
