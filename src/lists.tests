// Loads random lists into yards where orders and jobs wait.
import random
import ./names { Kind, Name }
import ./parts { Part, PartId }
import ./placing
import ./reshuffle
import ./script { ask, ask_as, load }
import ./state { State }

const kinds: List<Text> = ["door", "ecu", "hood"]
const car_count = 12
const model_count = 4

fn some_kind(edit rng: random.Rng) -> Text { kinds[rng.below(kinds.size)] }

fn some_kinds(edit rng: random.Rng, at_least: Int) -> Text {
  var chosen = copy kinds
  rng.shuffle(edit chosen)
  chosen[..at_least + rng.below(kinds.size - at_least + 1)].join(" ")
}

fn some_model(edit rng: random.Rng) -> Text { "m{rng.below(model_count)}" }

fn some_date(edit rng: random.Rng) -> Text {
  if rng.below(5) == 0 { "none" } else { "2027-04-0{1 + rng.below(9)}" }
}

fn some_fit(edit rng: random.Rng) -> Text {
  "FITS {some_kind(edit rng)} {some_model(edit rng)} {some_model(edit rng)}"
}

fn some_order_or_job(edit rng: random.Rng, id: Str) -> Text {
  if rng.below(4) == 0 {
    return "JOB {id} {some_model(edit rng)} {some_kinds(edit rng, 2)}"
  }

  "ORDER {id} {some_kind(edit rng)} {some_model(edit rng)}"
}

// The lines that load a yard. None of them undoes another.
fn some_yard(edit rng: random.Rng) -> List<Text> {
  var lines = List<Text>()
  for car in 0..car_count {
    lines.push("CAR c{car} {some_model(edit rng)} row")
    lines.push("PARTS c{car} {some_kinds(edit rng, 1)}")
    lines.push("SCHEDULE c{car} {some_date(edit rng)}")
  }

  for _ in 0..rng.below(24) { lines.push(some_fit(edit rng)) }
  for id in 0..rng.below(24) { lines.push(some_order_or_job(edit rng, "w{id}")) }
  lines
}

fn all_parts(state: State) -> List<(PartId, Part)> { state.parts.all().to_list() }

// After a fetch, the orders that are left may not have the parts that a reshuffle would give them.
test "a line that's sent again moves no ticket" (seed: u64) {
  var state = State {}, rng = random.new(seed), lines = some_yard(edit rng)
  load(edit state, lines)
  for puller in ["ann", "bo", "cy"] {
    _ = ask_as(edit state, puller, "FETCH")
    before = all_parts(state)
    for line in lines {
      load(edit state, [line])
      expect all_parts(state) == before
    }
  }
}

// Places the jobs and reshuffles every kind of part, as if any of them might have to move.
fn planned_afresh(state: State) -> State {
  var fresh = copy state
  placing.run(edit fresh)
  for kind in kinds { reshuffle.run(edit fresh, Kind(Name(kind))) }
  fresh
}

// It may be refused. Some of the cars are new.
fn some_line(edit rng: random.Rng, step: Int) -> Text {
  car = "c{rng.below(car_count + 6)}"
  match rng.below(16) {
    0..=1 => "CAR {car} {some_model(edit rng)} row-{rng.below(2)}"
    2..=5 => "PARTS {car} {some_kinds(edit rng, 1)}"
    6..=9 => "SCHEDULE {car} {some_date(edit rng)}"
    10..=12 => some_fit(edit rng)
    13 => "DROP {car} {some_kind(edit rng)}"
    else => some_order_or_job(edit rng, "new{step}")
  }
}

// A puller starts on a car, and leaves the rest of its tickets.
fn pull_one_part(edit state: State) {
  ticket = ask_as(edit state, "ann", "FETCH").lines().get(1) else return
  [car, _, _, kind, _] = ticket.words().list()[..] else panic("a ticket has five words")
  expect ask_as(edit state, "ann", "PULLED {car} {kind}") == "OK"
  _ = ask(edit state, "RECALL ann")
}

test "after every line of a list, each ticket is where planning afresh would put it" (seed: u64) {
  var rng = random.new(seed)
  for _ in 0..3 {
    var state = State {}
    load(edit state, some_yard(edit rng))
    for _ in 0..rng.below(3) { pull_one_part(edit state) }
    state = planned_afresh(state)
    for step in 0..30 {
      _ = ask(edit state, some_line(edit rng, step))
      expect all_parts(state) == all_parts(planned_afresh(state))
    }
  }
}
