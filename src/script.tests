// Helpers that play lines of the protocol on a plain State, with no server.
import time
import server/saved_state
import ./commands
import ./names { Name, Puller }
import ./protocol
import ./refusal { Refusal }
import ./replies
import ./state { State }

const today = time.Date { year: 2027, month: 3, day: 1 }

pub fn ask(edit state: State, line: Str) -> Text { ask_as(edit state, "office", line) }

// Returns the reply. As in the store, a refused command's edits are discarded, and any other's
// have to pass the rules.
pub fn ask_as(edit state: State, name: Name, line: Str) -> Text {
  var draft = copy state
  reply = run(edit draft, name, line) catch reason { return "ERR {reason.name}" }
  expect broken_rule(state, draft) is none
  state = draft
  reply
}

fn run(edit state: State, name: Name, line: Str) -> Text fails Refusal {
  match protocol.parse(line) {
    :query(query) => replies.answer(state, query, today)
    :puller(command) => commands.run_for_puller(edit state, Puller(name), command)
    :office(command) => {
      commands.run_for_office(edit state, command, today)
      "OK"
    }
  }
}

pub fn broken_rule(before: State, after: State) -> Text? {
  var tx = saved_state.fake_tx("", Moment.epoch())
  saved_state.run_rules(before, after, edit tx)
  tx.broken_rule.map(rule => "{rule.text()}")
}

pub fn load(edit state: State, lines: [Str]) {
  for line in lines { expect ask(edit state, line) == "OK" }
}

pub fn yard(lines: [Str]) -> State {
  var state = State {}
  load(edit state, lines)
  state
}

// What STATUS says of each of these orders and jobs.
pub fn statuses(edit state: State, ids: Str) -> Text {
  ids.words().map(id => copy ask(edit state, "STATUS {id}").trim_prefix("OK ")).join(", ")
}

// ## The yards that several files use. main.tests sends the same lines to a server.

// Two Civics have a hood, and one is ordered.
pub const one_order_lines: List<Text> = [
  "CAR c1 civic row-1",
  "PARTS c1 hood",
  "CAR c2 civic row-2",
  "PARTS c2 hood",
  "ORDER o1 hood civic",
]

// Each of three Civics has an engine, and the last two have an ecu.
pub const three_civics_lines: List<Text> = [
  "CAR c1 civic row-1",
  "CAR c2 civic row-2",
  "CAR c3 civic row-3",
  "PARTS c1 engine",
  "PARTS c2 ecu engine",
  "PARTS c3 ecu engine",
]

pub const the_job = "JOB j1 civic engine ecu"

pub fn yard_with_one_order() -> State { yard(one_order_lines) }

// The lines are loaded after the cars.
pub fn three_civics(lines: [Str]) -> State {
  var state = yard(three_civics_lines)
  load(edit state, lines)
  state
}

// The ticket for c1's hood was recalled from Ann, and Bo holds it now.
pub fn with_recalled_ticket() -> State {
  var state = yard_with_one_order()
  expect ask_as(edit state, "ann", "FETCH") == first_ticket
  load(edit state, ["RECALL ann"])
  expect ask_as(edit state, "bo", "FETCH") == first_ticket
  state
}

// What FETCH gives for the one order, from each car.
pub const first_ticket = "OK 1\nc1 civic row-1 hood o1"
pub const second_ticket = "OK 1\nc2 civic row-2 hood o1"

// Ann has fetched the job's tickets, on c2. The lines are loaded before the job is.
pub fn with_job_in_hand(lines: [Str]) -> State {
  var state = three_civics(lines)
  load(edit state, [the_job])
  expect ask_as(edit state, "ann", "FETCH") == job_tickets(2)
  state
}

pub fn job_tickets(car: Int) -> Text {
  "OK 2\nc{car} civic row-{car} ecu j1\nc{car} civic row-{car} engine j1"
}
