import ./names { Kind, Model, Name }
import ./script {
  ask, ask_as, job_tickets, load, statuses, three_civics, with_job_in_hand, with_recalled_ticket,
}
import ./state { Order }

fn report(edit state: State, puller: Str, lines: [Str]) {
  for line in lines { expect ask_as(edit state, puller, line) == "OK" }
}

// Ann has pulled c1's engine for o1.
fn with_pulled_engine() -> State {
  var state = three_civics(["ORDER o1 engine civic"])
  expect ask_as(edit state, "ann", "FETCH") == "OK 1\nc1 civic row-1 engine o1"
  report(edit state, "ann", ["PULLED c1 engine"])
  state
}

const rejected_engine = "OK 2\nc1 civic row-1 none\nengine rejected o1 ann"

test "a rejected part's order gets a replacement, which nothing said of that part can undo" {
  var state = with_pulled_engine()
  load(edit state, ["REJECT c1 engine"])
  expect statuses(edit state, "o1") == "queued c2"
  expect ask(edit state, "SHOW c1") == rejected_engine
  expect ask_as(edit state, "bo", "FETCH") == "OK 1\nc2 civic row-2 engine o1"
  report(edit state, "bo", ["PULLED c2 engine"])

  load(edit state, ["REJECT c1 engine", "PARTS c1 engine"])
  report(edit state, "ann", ["PULLED c1 engine"])
  expect ask(edit state, "DROP c1 engine") == "ERR already_reported"
  expect ask_as(edit state, "ann", "DAMAGED c1 engine") == "ERR already_reported"
  expect ask_as(edit state, "bo", "PULLED c1 engine") == "ERR not_your_ticket"
  expect ask(edit state, "SHOW c1") == rejected_engine
  expect statuses(edit state, "o1") == "filled c2"
}

test "a reopened order keeps its place in the line" {
  var state = three_civics(["ORDER o1 ecu civic"])
  expect ask_as(edit state, "ann", "FETCH") == "OK 1\nc2 civic row-2 ecu o1"
  report(edit state, "ann", ["PULLED c2 ecu"])
  load(edit state, ["ORDER o2 ecu civic"])
  expect statuses(edit state, "o2") == "queued c3"
  load(edit state, ["REJECT c2 ecu"])
  expect statuses(edit state, "o1") == "queued c3"
  expect ask(edit state, "UNFILLED") == "OK 1\no2 ecu civic"
}

test "only a pulled part can be rejected" {
  var state = three_civics(["ORDER o1 engine civic"])
  expect ask(edit state, "REJECT c1 engine") == "ERR not_pulled"
  for line in ["FETCH", "{each("DAMAGED", "MISSING")} c1 engine"] {
    expect ask_as(edit state, "ann", line).starts_with("OK")
    expect ask(edit state, "REJECT c1 engine") == "ERR not_pulled"
  }

  expect ask(edit state, "REJECT c3 ecu") == "ERR not_pulled"
  expect ask(edit state, "REJECT c1 hood") == "ERR no_such_part"
  expect ask(edit state, "REJECT c9 engine") == "ERR no_such_part"
}

test "a part can be rejected after its car is cleared" {
  var state = with_pulled_engine()
  load(edit state, ["SCHEDULE c1 2020-01-01", "CLEAR c1", "REJECT c1 engine"])
  expect statuses(edit state, "o1") == "queued c2"
  expect ask(edit state, "SHOW c1") == "OK 2\nc1 civic row-1 cleared\nengine rejected o1 ann"
}

// Bo has pulled c2's engine for o1, and Ann's late pull of c1's is surplus.
fn with_surplus_engine() -> State {
  var state = three_civics(["ORDER o1 engine civic"])
  expect ask_as(edit state, "ann", "FETCH") == "OK 1\nc1 civic row-1 engine o1"
  load(edit state, ["RECALL ann", "DROP c1 engine"])
  expect ask_as(edit state, "bo", "FETCH") == "OK 1\nc2 civic row-2 engine o1"
  report(edit state, "bo", ["PULLED c2 engine"])
  expect ask_as(edit state, "ann", "PULLED c1 engine") == "OK late"
  expect ask(edit state, "SHOW c1").ends_with("\nengine surplus o1 ann")
  state
}

test "rejecting a surplus part reopens nothing" {
  var state = with_surplus_engine()
  load(edit state, ["REJECT c1 engine"])
  expect ask(edit state, "SHOW c1") == rejected_engine
  expect statuses(edit state, "o1") == "filled c2"
  expect ask_as(edit state, "ann", "PULLED c1 engine") == "OK late"
  expect ask(edit state, "SHOW c1") == rejected_engine
}

test "a surplus part doesn't replace a rejected one" {
  var state = with_surplus_engine()
  load(edit state, ["REJECT c2 engine"])
  expect ask_as(edit state, "ann", "PULLED c1 engine") == "OK late"
  expect statuses(edit state, "o1") == "queued c3"
}

test "another puller's late pull of a rejected part doesn't fill the order" {
  var state = with_recalled_ticket()
  reply = each("OK late", "ERR already_reported")
  if reply == "OK late" { expect ask_as(edit state, "ann", "PULLED c1 hood") == reply }
  report(edit state, "bo", ["PULLED c1 hood"])
  load(edit state, ["REJECT c1 hood"])
  expect ask_as(edit state, "ann", "PULLED c1 hood") == reply
  late = if reply == "OK late" { " late pulled ann" } else { "" }
  expect ask(edit state, "SHOW c1").ends_with("\nhood rejected o1 bo{late}")
  expect statuses(edit state, "o1") == "queued c2"
}

// ## Jobs

// Ann has pulled c2's engine for j1, and found its ecu damaged.
fn with_short_job() -> State {
  var state = with_job_in_hand([])
  report(edit state, "ann", ["PULLED c2 engine", "DAMAGED c2 ecu"])
  expect statuses(edit state, "j1") == "short c2"
  state
}

fn with_filled_job() -> State {
  var state = with_job_in_hand([])
  report(edit state, "ann", ["PULLED c2 engine", "PULLED c2 ecu"])
  state
}

test "a job with no pulled part left moves whole" {
  var state = with_short_job()
  load(edit state, ["REJECT c2 engine"])
  expect statuses(edit state, "j1") == "queued c3"
  expect ask_as(edit state, "bo", "FETCH") == job_tickets(3)
}

test "a canceled job stays canceled" {
  var state = with_short_job()
  load(edit state, ["CANCEL j1", "REJECT c2 engine"])
  expect statuses(edit state, "j1") == "canceled"
  expect ask(edit state, "SHOW c2").ends_with("\nengine rejected j1 ann")
  expect ask_as(edit state, "bo", "FETCH") == "OK 0"
}

test "a job that has another pulled part isn't split, and keeps its place in the line" {
  var state = with_filled_job()
  load(edit state, ["JOB j2 civic ecu engine", "REJECT c2 engine"])
  expect statuses(edit state, "j1 j2") == "short c2, queued c3"
  expect ask(edit state, "UNFILLED") == "OK 1\nj1 engine civic"
  load(edit state, ["REJECT c2 ecu"])
  expect statuses(edit state, "j1 j2") == "queued c3, unfilled"
}

test "a puller keeps a job's other tickets when one of its parts is rejected" {
  var state = with_job_in_hand([])
  report(edit state, "ann", ["PULLED c2 engine"])
  load(edit state, ["REJECT c2 engine"])
  expect statuses(edit state, "j1") == "sent c2"
  expect ask_as(edit state, "ann", "FETCH") == "OK 1\nc2 civic row-2 ecu j1"
  (line, status) = each(("RETURN", "queued c3"), ("PULLED c2 ecu", "short c2"))
  report(edit state, "ann", [line])
  expect statuses(edit state, "j1") == status
}

// ## Limits

// No car has a hood. Each ORDER reshuffles all the others, so only the last is sent as a command.
fn order_hoods(edit state: State, count: Int) {
  (kind, model) = (Kind("hood"), Model("civic"))
  for i in 1..count {
    order = Order { kind, model, number: state.next_number(), stage: :unfilled }
    state.orders.insert(OrderId(Name("h{i}")), order)
  }

  load(edit state, ["ORDER h{count} hood civic"])
}

test "an order isn't reopened past the limit, but a surplus part can still be rejected" {
  var state = with_pulled_engine()
  load(edit state, ["ORDER o2 ecu civic"])
  expect ask_as(edit state, "bo", "FETCH") == "OK 1\nc2 civic row-2 ecu o2"
  load(edit state, ["RECALL bo", "CANCEL o2"])
  expect ask_as(edit state, "bo", "PULLED c2 ecu") == "OK late"
  order_hoods(edit state, 5_000)

  expect ask(edit state, "REJECT c1 engine") == "ERR too_many_orders"
  expect statuses(edit state, "o1") == "filled c1"
  expect ask(edit state, "SHOW c1").ends_with("\nengine pulled o1 ann")
  load(edit state, ["REJECT c2 ecu", "CANCEL h7", "REJECT c1 engine", "REJECT c1 engine"])
  expect statuses(edit state, "o1 o2") == "queued c2, canceled"
}

fn add_jobs(edit state: State, count: Int) {
  for i in 0..count { load(edit state, ["JOB other{i} civic door hood"]) }
}

test "a filled job isn't reopened past the limit" {
  var state = with_filled_job()
  add_jobs(edit state, 200)
  expect ask(edit state, "REJECT c2 engine") == "ERR too_many_jobs"
  expect statuses(edit state, "j1") == "filled c2"

  // Once it's open, it needs no more room.
  load(edit state, ["CANCEL other7", "REJECT c2 engine", "REJECT c2 engine", "REJECT c2 ecu"])
  expect statuses(edit state, "j1") == "queued c3"
}

test "the limit on jobs doesn't hold for a canceled job's part, or an order's" {
  var state = with_short_job()
  load(edit state, ["CANCEL j1", "ORDER o1 engine civic"])
  expect ask_as(edit state, "ann", "FETCH") == "OK 1\nc1 civic row-1 engine o1"
  report(edit state, "ann", ["PULLED c1 engine"])
  add_jobs(edit state, 200)
  load(edit state, ["REJECT c2 engine", "REJECT c1 engine"])
  expect statuses(edit state, "j1 o1") == "canceled, queued c3"
}
