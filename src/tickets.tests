import random
import ./script { ask, ask_as, load, three_civics, yard, yard_with_one_order }

// An Accord's hood fits a Civic too. Ann has been sent for the only one, for a Civic.
fn with_ann_at_work() -> State {
  var state = yard(["CAR c1 accord row-1", "PARTS c1 hood", "FITS hood accord civic"])
  load(edit state, ["ORDER o1 hood civic"])
  expect ask_as(edit state, "ann", "FETCH") == "OK 1\nc1 accord row-1 hood o1"
  state
}

test "a fetch gives all of one car's tickets, starting with the oldest order's car" {
  var state = yard(["CAR c1 civic row-1", "PARTS c1 hood", "CAR c2 ranger row-2"])
  load(edit state, ["PARTS c2 hood starter wheel"])
  expect ask_as(edit state, "ann", "FETCH") == "OK 0"
  load(edit state, ["ORDER o1 starter ranger", "ORDER o2 hood civic", "ORDER o3 hood ranger"])
  expect ask_as(edit state, "ann", "FETCH")
    == "OK 2\nc2 ranger row-2 hood o3\nc2 ranger row-2 starter o1"

  expect ask_as(edit state, "ann", "PULLED c2 hood") == "OK"
  expect ask(edit state, "STATUS o3") == "OK filled c2"
  expect ask_as(edit state, "ann", "FETCH") == "OK 1\nc2 ranger row-2 starter o1"
  expect ask_as(edit state, "bo", "FETCH") == "OK 1\nc1 civic row-1 hood o2"
}

test "a sent ticket stays put, even when moving it would cover another order" {
  var state = with_ann_at_work()
  load(edit state, ["CAR c2 civic row-2", "PARTS c2 hood", "ORDER o2 hood accord"])
  expect ask(edit state, "UNFILLED") == "OK 1\no2 hood accord"
  expect ask(edit state, "CANCEL o1") == "ERR in_hand"
  expect ask(edit state, "DROP c1 hood") == "ERR in_hand"
  load(edit state, ["UNFIT hood accord civic"])
  expect ask(edit state, "STATUS o1") == "OK sent c1"
  expect ask(edit state, "SHOW c1") == "OK 2\nc1 accord row-1 none\nhood sent o1 ann"
}

test "an unusable part's order goes ahead of newer ones, and the part never comes back" {
  var state = with_ann_at_work()
  outcome = each("damaged", "missing")
  load(edit state, ["CAR c2 civic row-2", "PARTS c2 hood", "ORDER o2 hood civic"])
  expect ask_as(edit state, "ann", "{outcome} c1 hood") == "OK"
  expect ask(edit state, "STATUS o1") == "OK queued c2"

  expect ask(edit state, "DROP c1 hood") == "ERR already_reported"
  load(edit state, ["CAR c1 accord row-1", "PARTS c1 hood"])
  expect ask(edit state, "UNFILLED") == "OK 1\no2 hood civic"
  expect ask(edit state, "SHOW c1") == "OK 2\nc1 accord row-1 none\nhood {outcome} o1 ann"
}

test "only a ticket's holder can report it, and can repeat that but not change it" {
  var state = with_ann_at_work()
  expect ask_as(edit state, "bo", "PULLED c1 hood") == "ERR not_your_ticket"
  for _ in 0..2 { expect ask_as(edit state, "ann", "PULLED c1 hood") == "OK" }
  expect ask_as(edit state, "ann", "MISSING c1 hood") == "ERR already_reported"
  expect ask_as(edit state, "bo", "PULLED c1 hood") == "ERR not_your_ticket"
  expect ask(edit state, "CANCEL o1") == "ERR already_reported"
}

test "a ticket that's returned or recalled is reshuffled, and only its old holder can report it" {
  var state = with_ann_at_work()
  load(edit state, ["CAR c2 civic row-2", "PARTS c2 hood", "ORDER o2 hood accord"])
  expect ask_as(edit state, "bo", "RETURN") == "ERR no_tickets"
  expect ask(edit state, "RECALL anne") == "ERR no_tickets"

  reply = if each(true, false) {
    ask_as(edit state, "ann", "RETURN")
  } else {
    ask(edit state, "RECALL ann")
  }

  expect reply == "OK"
  expect ask_as(edit state, "bo", "FETCH") == "OK 1\nc2 civic row-2 hood o1"
  expect ask_as(edit state, "bo", "PULLED c1 hood") == "ERR not_your_ticket"
  expect ask(edit state, "STATUS o2") == "OK queued c1"

  // Bo has been sent for o1 by now, so Ann's hood fills nothing.
  expect ask_as(edit state, "ann", "PULLED c1 hood") == "OK late"
  expect ask(edit state, "SHOW c1") == "OK 2\nc1 accord row-1 none\nhood surplus o1 ann"
  expect ask(edit state, "STATUS o1") == "OK sent c2"
  expect ask(edit state, "STATUS o2") == "OK unfilled"
}

test "a part that's reported just after a recall isn't offered again" {
  var state = with_ann_at_work()
  load(edit state, ["RECALL ann"])
  _ = ask_as(edit state, "ann", "{each("MISSING", "DAMAGED", "PULLED")} c1 hood")
  load(edit state, ["ORDER o2 hood accord"])
  expect ask_as(edit state, "bo", "FETCH") == "OK 0"
}

test "a part that's pulled late fills its order, unless the office has found that it doesn't fit" {
  var state = with_ann_at_work()
  load(edit state, ["CAR c0 civic row-0", "PARTS c0 hood", "RECALL ann"])
  still_fits = each(true, false)
  if not still_fits { load(edit state, ["UNFIT hood accord civic"]) }
  expect ask(edit state, "STATUS o1") == "OK queued c0"
  expect ask_as(edit state, "ann", "PULLED c1 hood") == "OK late"
  expect ask(edit state, "STATUS o1") == if still_fits { "OK filled c1" } else { "OK queued c0" }
}

test "a late report leaves another puller's ticket alone, and counts once that's handed back" {
  var state = with_ann_at_work()
  load(edit state, ["RECALL ann"])
  expect ask_as(edit state, "bo", "FETCH") == "OK 1\nc1 accord row-1 hood o1"
  for _ in 0..2 {
    expect ask_as(edit state, "ann", "MISSING c1 hood") == "OK late"
  }

  expect ask_as(edit state, "ann", "PULLED c1 hood") == "ERR already_reported"
  expect ask(edit state, "STATUS o1") == "OK sent c1"

  expect ask_as(edit state, "bo", "RETURN") == "OK"
  expect ask(edit state, "SHOW c1") == "OK 2\nc1 accord row-1 none\nhood missing o1 ann"
  expect ask(edit state, "STATUS o1") == "OK unfilled"
}

test "a part that's dropped, and then reported late, can't be loaded again" {
  var state = with_ann_at_work()
  load(edit state, ["RECALL ann", "DROP c1 hood"])
  expect ask_as(edit state, "ann", "MISSING c1 hood") == "OK late"
  load(edit state, ["PARTS c1 hood"])
  expect ask(edit state, "STATUS o1") == "OK unfilled"
}

// Ann has handed back c1, which has the oldest of three orders, and now holds c2's ticket.
fn with_blocked_car() -> State {
  var state = yard_with_one_order()
  load(edit state, ["CAR c3 civic row-3", "PARTS c3 hood"])
  load(edit state, ["ORDER o2 hood civic", "ORDER o3 hood civic"])
  expect ask_as(edit state, "ann", "FETCH") == "OK 1\nc1 civic row-1 hood o1"
  expect ask_as(edit state, "ann", "RETURN") == "OK"
  expect ask_as(edit state, "ann", "FETCH") == "OK 1\nc2 civic row-2 hood o2"
  state
}

test "a car that one puller has handed back is still the first for another" {
  var state = with_blocked_car()
  expect ask_as(edit state, "bo", "FETCH") == "OK 1\nc1 civic row-1 hood o1"
}

test "a puller goes back to a car once they've reported a ticket that they held" {
  var state = with_blocked_car()
  expect ask_as(edit state, "ann", "{each("PULLED", "DAMAGED", "MISSING")} c2 hood") == "OK"
  expect ask_as(edit state, "ann", "FETCH") == "OK 1\nc1 civic row-1 hood o1"
}

test "a recall, a late report or a repeated one doesn't change which cars are passed over" {
  var state = with_blocked_car()
  load(edit state, ["RECALL ann"])
  expect ask_as(edit state, "ann", "FETCH") == "OK 1\nc2 civic row-2 hood o2"
  if each(true, false) {
    load(edit state, ["RECALL ann"])
    expect ask_as(edit state, "ann", "PULLED c2 hood") == "OK late"
  } else {
    expect ask_as(edit state, "ann", "PULLED c2 hood") == "OK"
    expect ask_as(edit state, "ann", "FETCH") == "OK 1\nc1 civic row-1 hood o1"
    expect ask_as(edit state, "ann", "RETURN") == "OK"
    expect ask_as(edit state, "ann", "PULLED c2 hood") == "OK"
  }

  expect ask_as(edit state, "ann", "FETCH") == "OK 1\nc3 civic row-3 hood o3"
}

test "a fetch that hands out nothing forgets no car" {
  var state = three_civics(["ORDER o1 engine civic", "ORDER o2 ecu civic"])
  expect ask_as(edit state, "ann", "FETCH") == "OK 1\nc1 civic row-1 engine o1"
  expect ask_as(edit state, "ann", "RETURN") == "OK"
  load(edit state, ["CANCEL o1", "CANCEL o2"])
  expect ask_as(edit state, "ann", "FETCH") == "OK 0"
  load(edit state, ["ORDER o3 engine civic", "ORDER o4 ecu civic"])
  expect ask_as(edit state, "ann", "FETCH") == "OK 1\nc2 civic row-2 ecu o4"
}

test "nor does a fetch that only lists the tickets in hand" {
  var state = with_blocked_car()
  load(edit state, ["CANCEL o3"])
  expect ask_as(edit state, "ann", "FETCH") == "OK 1\nc2 civic row-2 hood o2"
  load(edit state, ["RECALL ann"])
  expect ask_as(edit state, "ann", "FETCH") == "OK 1\nc2 civic row-2 hood o2"
}

// Each car has the only parts for an order or a job. Bo's visits mustn't affect Ann's.
test "however many cars are blocked, every round of fetches reaches them all" (seed: u64) {
  var state = State {}, rng = random.new(seed), cars = List.filled_by(1 + rng.below(6), n => "c{n}")
  rng.shuffle(edit cars)
  for car in cars {
    load(edit state, ["CAR {car} {car} row", "PARTS {car} door hood"])
    line = if rng.below(2) == 0 { "ORDER {car} hood {car}" } else { "JOB {car} {car} door hood" }
    load(edit state, [line])
  }

  for _ in 0..4 {
    for car in cars {
      for _ in 0..rng.below(3) { _ = visit(edit state, "bo") }
      expect visit(edit state, "ann") == car
    }
  }
}

// The puller fetches a car, and hands it back.
fn visit(edit state: State, puller: Str) -> Text {
  tickets = ask_as(edit state, puller, "FETCH")
  expect ask_as(edit state, puller, "RETURN") == "OK"
  tickets.lines()[1].cut(' ').0
}
