// Plays random days in a small yard. A plain record, written from the spec and kept from the
// replies alone, says what each reply has to be, and the whole yard is audited after every command.
import random
import ./script { ask, ask_as, load }

const models: List<Text> = ["accord", "civic", "prelude"]
const pullers: List<Text> = ["ann", "bo", "cy"]
const outcomes: List<Text> = ["pulled", "damaged", "missing"]
const car_count = 6  // They're named 0 to 5.

// These sort as text, in the order of crushing.
const today = "2027-03-01"
const dates: List<Text> = ["2026-12-31", "2027-02-28", today, "2027-03-02", "9999-12-31", "none"]

data Want { kind: Text, model: Text }
data Promise { order: Text, car: Int, kind: Text }
data Report { puller: Text, car: Int, kind: Text, outcome: Text }  // What a puller says of a part.

data Job { model: Text, needs: List<Text>, started_on: Int? = none, is_canceled: Bool = false }

type Record {
  kinds: List<Text> = ["hood", "starter"],
  line: List<Text> = [],         // every order and job, oldest first
  jobs: Map<Text, Job> = Map(),  // oldest first
  fits: Set<(Text, Text, Text)> = Set(),
  on_offer: Set<(Int, Text)> = Set(),
  closed: Map<(Int, Text), Text> = Map(),  // as SHOW words them
  open_orders: Map<Text, Want> = Map(),    // oldest first
  filled_orders: Map<Text, Want> = Map(),
  in_hand: List<(Text, Promise)> = [],
  ever_sent: Map<(Text, Int, Text), Text> = Map(),  // each puller's latest order for each part
  heard: List<(Report, Text)> = [],                 // the accepted reports, with their replies
  handed_back: Set<(Text, Int)> = Set(),
  car_models: List<Text> = List.filled_by(car_count, car => models[car % 3]),
  crush_dates: List<Text> = List.filled(car_count, "none"),
  cleared: Set<Int> = Set(),
}

fn Record.can_supply(self, car: Int, kind: Text, want: Want) -> Bool {
  donor = @car_models[car]
  kind == want.kind and (donor == want.model or @fits.has((kind, donor, want.model)))
}

fn Record.is_sent(self, order: Str) -> Bool { @in_hand.any(((_, held)) => held.order == order) }

fn Record.is_held(self, car: Int, kind: Str) -> Bool {
  @in_hand.any(((_, held)) => held.car == car and held.kind == kind)
}

fn Record.has_puller(self, car: Int) -> Bool { @in_hand.any(((_, held)) => held.car == car) }

fn Record.reports_of(self, car: Int, kind: Str) -> List<(Report, Text)> {
  @heard.filter(((report, _)) => report.car == car and report.kind == kind)
}

// The holder's report is believed, or else the first. But if that says missing, a pull outranks it.
fn Record.believed(self, car: Int, kind: Str) -> Report? {
  reports = @reports_of(car, kind)
  (report, _) = reports.first_where(((_, reply)) => reply == "OK") else try reports.first()
  if report.outcome != "missing" { return report }
  reports.first_where(((other, _)) => other.outcome == "pulled")?.0 else report
}

// The late report that's waiting, or that the holder's counted instead of.
fn Record.unheeded(self, car: Int, kind: Str) -> Report? {
  late = @reports_of(car, kind).filter(((_, reply)) => reply == "OK late").map(heard => heard.0)
  report = late.first_where(other => other.outcome == "pulled") else try late.first()
  if @is_held(car, kind) or @believed(car, kind) != some(report) { report } else { none }
}

fn Record.is_due(self, car: Int) -> Bool { @crush_dates[car] <= today }

fn Record.open_tickets(self, car: Int, queued: [Promise]) -> Int {
  queued.count(promise => promise.car == car) + @in_hand.count(((_, held)) => held.car == car)
}

// Tries every way to give each of the orders a part of its own.
fn Record.can_cover(self, wants: [Want], used: List<(Int, Text)>) -> Bool {
  want = wants.first() else return true
  @on_offer.any(part => {
    not used.has(part)
      and @can_supply(part.0, part.1, want)
      and @can_cover(wants[1..], used + [part])
  })
}

// The waiting orders that can be covered without these parts. The oldest have first call.
fn Record.covered_orders(self, used: List<(Int, Text)>) -> List<Text> {
  var covered = List<Text>()
  for order, want in @open_orders {
    rivals = covered.map(other => @open_orders[other]).filter(other => other.kind == want.kind)
    if not @is_sent(order) and @can_cover([want] + rivals, used) { covered.push(order) }
  }

  covered
}

fn parts_of(promises: [Promise]) -> List<(Int, Text)> {
  promises.map(promise => (promise.car, promise.kind))
}

fn Record.is_waiting(self, id: Str, job: Job) -> Bool {
  not job.is_canceled and not job.needs.is_empty() and not @is_sent(id)
}

// Tries every car for each waiting job, and counts the orders afresh each time.
fn Record.place_jobs(self) -> List<Promise> {
  var placed = List<Promise>()
  for id in @jobs.keys().sorted_by(id => @jobs[id].started_on is none) {
    job = @jobs[id]
    if not @is_waiting(id, job) { continue }
    (used, older) = (parts_of(placed), @line[..@line.find(id) else panic("it's in the line")])
    older_covered = @covered_orders(used).count(order => older.has(order))
    var choices = List<(Int, Text, Int)>()
    for car in 0..car_count {
      parts = job.needs.map(kind => (Int(car), kind))
      if not @on_offer.has_all(Set.of(parts)) or parts.any(part => used.has(part)) { continue }
      if not job.needs.all(kind => @can_supply(car, kind, Want { kind, model: job.model })) {
        continue
      }

      covered = @covered_orders(used + parts)
      is_allowed = match job.started_on {
        some(own) => car == own
        none => covered.count(order => older.has(order)) == older_covered
      }

      if is_allowed { choices.push((-covered.size, @crush_dates[car], car)) }
    }

    (_, _, car) = choices.min() else continue
    for kind in job.needs { placed.push(Promise { order: id, car, kind }) }
  }

  placed
}

fn job_status(job: Job, tickets: [Promise]) -> Text {
  if job.is_canceled { return "canceled" }
  if tickets.first() is some(ticket) { return "queued {ticket.car}" }
  car = job.started_on else return "unfilled"
  if job.needs.is_empty() { "filled {car}" } else { "short {car}" }
}

// Checks the state against the record, and returns the unsent tickets, oldest first.
fn Record.audit(self, edit state: State) -> List<Promise> {
  for (_, held) in @in_hand {
    expect ask(edit state, "STATUS {held.order}") == "OK sent {held.car}"
  }

  for order, want in @filled_orders {
    status = ask(edit state, "STATUS {order}")
    car = status.trim_prefix("OK filled ").to_int() else panic("a filled order stays filled")
    expect @closed[(car, want.kind)].starts_with("pulled {order} ")
  }

  reserved = @place_jobs()
  covered = @covered_orders(parts_of(reserved))
  var queued = List<Promise>(), unfilled = List<Text>()
  for order in @line {
    if @is_sent(order) { continue }
    if @jobs.get(order) is some(job) {
      tickets = reserved.filter(promise => promise.order == order)
      expect ask(edit state, "STATUS {order}") == "OK {job_status(job, tickets)}"
      if tickets.is_empty() and @is_waiting(order, job) {
        for kind in job.needs { unfilled.push("\n{order} {kind} {job.model}") }
      }

      queued.extend(tickets)
    }

    want = @open_orders.get(order) else continue
    if not covered.has(order) {
      unfilled.push("\n{order} {want.kind} {want.model}")
      continue
    }

    status = ask(edit state, "STATUS {order}")
    car = status.trim_prefix("OK queued ").to_int() else panic("an order could have been covered")
    expect @on_offer.has((car, want.kind)) and @can_supply(car, want.kind, want)
    expect @believed(car, want.kind) is none  // Nobody has said that it's gone or unusable.
    expect not parts_of(queued + reserved).has((car, want.kind))
    queued.push(Promise { order, car, kind: want.kind })
  }

  expect ask(edit state, "UNFILLED") == "OK {unfilled.size}{unfilled.join("")}"
  @audit_choice_of_cars(queued)
  queued
}

// No order's ticket passes over a spare part that fits, on a car that will be crushed sooner.
fn Record.audit_choice_of_cars(self, queued: [Promise]) {
  for (car, kind) in @on_offer {
    if queued.any(promise => promise.car == car and promise.kind == kind) { continue }
    for promise in queued {
      if @open_orders.get(promise.order) is some(want) and @can_supply(car, kind, want) {
        expect (@crush_dates[promise.car][..], promise.car) < (@crush_dates[car][..], car)
      }
    }
  }
}

fn Record.describe_car(self, car: Int) -> Text {
  "{car} {@car_models[car]} row {if @cleared.has(car) { "cleared" } else { @crush_dates[car] }}"
}

fn Record.describe_part(self, car: Int, kind: Text, queued: [Promise]) -> Text? {
  for (holder, held) in @in_hand {
    if held.car == car and held.kind == kind { return "sent {held.order} {holder}" }
  }

  for promise in queued {
    if promise.car == car and promise.kind == kind { return "queued {promise.order}" }
  }

  if @on_offer.has((car, kind)) { "in_stock" } else { @closed.get((car, kind)) }
}

fn Record.show(self, edit state: State, car: Int, queued: [Promise]) {
  lines = @kinds.filter_map(kind => {
    late = @unheeded(car, kind).map(report => " late {report.outcome} {report.puller}")
    "\n{kind} {try @describe_part(car, kind, queued)}{late else ""}"
  })

  expect ask(edit state, "SHOW {car}")
    == "OK {lines.size + 1}\n{@describe_car(car)}{lines.join("")}"
}

fn Record.list_due(self, edit state: State, queued: [Promise]) {
  lines = List
    .filled_by(car_count, car => car)
    .filter(car => @is_due(car) and not @cleared.has(car))
    .sorted_by(car => @crush_dates[car][..])
    .map(car => "\n{@describe_car(car)} {@open_tickets(car, queued)}")
  expect ask(edit state, "DUE") == "OK {lines.size}{lines.join("")}"
}

fn Record.fetch(edit self, edit state: State, puller: Text, queued: [Promise]) {
  if not @in_hand.any(((holder, _)) => holder == puller) and not queued.is_empty() {
    if queued.all(promise => @handed_back.has((puller, promise.car))) {
      @handed_back.retain(((name, _)) => name != puller)
    }

    oldest = queued.first_where(promise => not @handed_back.has((puller, promise.car)))
      else panic("some car isn't passed over")
    for promise in queued.filter(promise => promise.car == oldest.car) {
      @on_offer.swap_remove((promise.car, promise.kind))
      @in_hand.push((puller, promise))
      @ever_sent[(puller, promise.car, promise.kind)] = promise.order
    }
  }

  lines = @in_hand
    .filter(((holder, _)) => holder == puller)
    .map(((_, held)) => "\n{held.car} {@car_models[held.car]} row {held.kind} {held.order}")
  expect ask_as(edit state, puller, "FETCH") == "OK {lines.size}{lines.sorted().join("")}"
}

fn Record.correct_model(edit self, edit state: State, car: Int, model: Text) {
  reply = ask(edit state, "CAR {car} {model} row")
  if @cleared.has(car) {
    expect reply == "ERR cleared"
  } else if model != @car_models[car] and @has_puller(car) {
    expect reply == "ERR in_hand"
  } else {
    expect reply == "OK"
    @car_models[car] = model
  }
}

fn Record.can_spare(self, car: Int, queued: [Promise]) -> Bool {
  if @jobs.is_empty() {
    return @kinds.all(kind => {
      covered = queued.filter(promise => promise.kind == kind)
      @can_cover(covered.map(promise => @open_orders[promise.order]), used: [(car, kind)])
    })
  }

  var without = copy self
  without.on_offer.retain(part => part.0 != car)
  reserved = without.place_jobs()
  still_queued = reserved.map(promise => promise.order) + without.covered_orders(parts_of(reserved))
  queued.all(promise => still_queued.has(promise.order))
}

fn Record.clear(edit self, edit state: State, car: Int, queued: [Promise]) {
  is_allowed = @is_due(car) and not @has_puller(car) and @can_spare(car, queued)
  if accepts(edit state, "CLEAR {car}", is_allowed) {
    @cleared.add(car)
    @on_offer.retain(part => part.0 != car)
  }
}

fn Record.hand_back(edit self, edit state: State, puller: Text) {
  for (holder, held) in @in_hand {
    if holder == puller { @handed_back.add((puller, held.car)) }
  }

  @take_back(ask_as(edit state, puller, "RETURN"), puller)
}

fn Record.take_back(edit self, reply: Str, puller: Text) {
  expect reply
    == if @in_hand.any(((holder, _)) => holder == puller) { "OK" } else { "ERR no_tickets" }
  while @in_hand.find_where(((holder, _)) => holder == puller) is some(position) {
    (_, held) = @in_hand.remove(position)
    @on_offer.add((held.car, held.kind))
    if @believed(held.car, held.kind) is some(report) { @close_late(report) }
  }
}

// Whoever was sent for a part can say what became of it, once. Its present holder always can. The
// others can if nobody has yet, or to say that they pulled a part that's believed to be missing.
fn Record.report(edit self, edit state: State, report: Report) {
  Report { puller, car, kind, outcome } = report
  reply = ask_as(edit state, puller, "{outcome} {car} {kind}")
  order = @ever_sent.get((puller, car, kind)) else {
    expect reply == "ERR not_your_ticket"
    return
  }

  if @reports_of(car, kind).first_where(((said, _)) => said.puller == puller) is some(own) {
    expect reply == if own.0 == report { own.1 } else { "ERR already_reported" }
    return
  }

  earlier = @believed(car, kind)
  if @in_hand.find((puller, Promise { order, car, kind })) is some(position) {
    expect reply == "OK"
    _ = @in_hand.remove(position)
    @handed_back.retain(((name, _)) => name != puller)
    @close(report, order)
    if outcome == "missing" and earlier is some(pull) and pull.outcome == "pulled" {
      @close_late(pull)
    }
  } else if earlier is none or (earlier?.outcome == "missing" and outcome == "pulled") {
    expect reply == "OK late"
    if not @is_held(car, kind) { @close_late(report) }
  } else {
    expect reply == "ERR already_reported"
    return
  }

  @heard.push((report, reply))
}

fn Record.close(edit self, report: Report, order: Text) {
  @closed[(report.car, report.kind)] = "{report.outcome} {order} {report.puller}"
  if report.outcome != "pulled" { return }
  if @open_orders.get(order) is some(want) { @filled_orders[order] = want }
  @open_orders.retain((id, _) => id != order)
  if edit @jobs.get(order) is some(job) {
    job.needs.retain(kind => kind != report.kind)
    job.started_on = report.car
  }
}

fn Record.is_wanted(self, order: Text, car: Int, kind: Text) -> Bool {
  if @jobs.get(order) is some(job) {
    is_elsewhere = (job.started_on is some(own) and own != car)
      or @in_hand.any(((_, held)) => held.order == order and held.car != car)
    return not job.is_canceled
      and job.needs.has(kind)
      and @can_supply(car, kind, Want { kind, model: job.model })
      and not is_elsewhere
  }

  @open_orders.get(order) is some(want) and not @is_sent(order) and @can_supply(car, kind, want)
}

fn Record.close_late(edit self, report: Report) {
  Report { puller, car, kind, outcome } = report
  order = @ever_sent[(puller, car, kind)]
  @on_offer.swap_remove((car, kind))
  if outcome == "pulled" and not @is_wanted(order, car, kind) {
    @closed[(car, kind)] = "surplus {order} {puller}"
  } else {
    @close(report, order)
  }
}

fn Record.reject(edit self, edit state: State, car: Int, kind: Text) {
  reply = ask(edit state, "REJECT {car} {kind}")
  shown = @describe_part(car, kind, queued: []) else {
    expect reply == "ERR no_such_part"
    return
  }

  match shown.words().list()[..] {
    [word, order, puller] if ["pulled", "surplus", "rejected"].has(word) => {
      expect reply == "OK"
      @closed[(car, kind)] = "rejected {order} {puller}"
      if word == "pulled" { @reopen(order, kind) }
    }
    ["sent", ..] if @unheeded(car, kind)?.outcome == "pulled" => expect reply == "ERR in_hand"
    else => expect reply == "ERR not_pulled"
  }
}

fn Record.reopen(edit self, order: Text, kind: Text) {
  if edit @jobs.get(order) is some(job) {
    job.needs = (job.needs + [kind]).sorted()
    if not @closed.any((_, shown) => shown.starts_with("pulled {order} ")) { job.started_on = none }
    return
  }

  @open_orders[order] = @filled_orders.swap_remove(order) else panic("its part had filled it")
  @open_orders = Map.of_pairs(@line.filter_map(id => (id, try @open_orders.get(id))))
}

fn Record.order(edit self, edit state: State, id: Text, want: Want) {
  load(edit state, ["ORDER {id} {want.kind} {want.model}"])
  @open_orders[id] = want
  @line.push(id)
}

// It's for all three kinds, or for two of them.
fn Record.add_job(edit self, edit state: State, edit rng: random.Rng, id: Text) {
  var kinds = copy @kinds
  rng.shuffle(edit kinds)
  kinds.truncate(2 + rng.below(2))
  model = models[rng.below(3)]
  load(edit state, ["JOB {id} {model} {kinds.join(" ")}"])
  @jobs[id] = Job { model, needs: kinds.sorted() }
  @line.push(id)
}

fn Record.cancel_job(edit self, edit state: State, id: Text) {
  if accepts(edit state, "CANCEL {id}", not @is_sent(id) and not @jobs[id].needs.is_empty()) {
    @jobs[id].is_canceled = true
  }
}

// Sends an office command, and expects it to be accepted exactly if it's allowed.
fn accepts(edit state: State, line: Str, is_allowed: Bool) -> Bool {
  expect (ask(edit state, line) == "OK") == is_allowed
  is_allowed
}

// The actions that send, report and take back tickets are numbered from 13 to 21.
const reject_action = 27
const action_count = 28
const job_action_count = 4  // These come after the others.

fn Record.take_step(edit self, edit state: State, edit rng: random.Rng, step: Int, action: Int) {
  queued = @audit(edit state)
  car = rng.below(car_count)
  (kind, puller) = (@kinds[rng.below(@kinds.size)], pullers[rng.below(3)])
  (donor, model) = (models[rng.below(3)], models[rng.below(3)])
  outcome = outcomes[rng.below(3)]
  @show(edit state, car, queued)
  @list_due(edit state, queued)
  match action {
    0..=3 => if accepts(edit state, "PARTS {car} {kind}", not @cleared.has(car)) {
      if not @is_held(car, kind) and not @closed.has((car, kind)) { @on_offer.add((car, kind)) }
    }
    4 => _ = accepts(edit state, "DROP {car} {kind}", @on_offer.swap_remove((car, kind)))
    5..=6 => {
      load(edit state, ["FITS {kind} {donor} {model}"])
      if donor != model { @fits.add((kind, donor, model)) }
    }
    7 => _ =
      accepts(edit state, "UNFIT {kind} {donor} {model}", @fits.swap_remove((kind, donor, model)))
    8..=11 => @order(edit state, "o{step}", Want { kind, model })
    12 => if rng.choice(@open_orders.keys()) is some(order) {
      if accepts(edit state, "CANCEL {order}", not @is_sent(order)) {
        @open_orders.retain((id, _) => id != order)
      }
    }
    13..=14 => @fetch(edit state, puller, queued)
    15..=16 => if rng.choice(@in_hand) is some((holder, held)) {
      @report(edit state, Report { puller: holder, car: held.car, kind: held.kind, outcome })
    }
    17 => @take_back(ask(edit state, "RECALL {puller}"), puller)
    18 => @hand_back(edit state, puller)
    19..=20 => if rng.choice(@ever_sent.keys()) is some(sent) {
      @report(edit state, Report { puller: sent.0, car: sent.1, kind: sent.2, outcome })
    }
    21 => @report(edit state, Report { puller, car, kind, outcome })
    22..=24 => {
      date = dates[rng.below(dates.size)]
      if accepts(edit state, "SCHEDULE {car} {date}", not @cleared.has(car)) {
        @crush_dates[car] = date
      }
    }
    25 => @correct_model(edit state, car, model)
    26 => @clear(edit state, car, queued)
    27 => {
      part = if rng.below(4) == 0 { none } else { rng.choice(@closed.keys()) }
      (tested_car, tested_kind) = part else (car, kind)
      @reject(edit state, tested_car, tested_kind)
      @show(edit state, tested_car, @audit(edit state))
    }
    28 => if rng.choice(@jobs.keys()) is some(id) { @cancel_job(edit state, id) }
    else => @add_job(edit state, edit rng, "j{step}")
  }
}

test "the yard agrees with a plain record" (seed: u64) {
  var state = State {}, record = Record {}, rng = random.new(seed)
  for car in 0..car_count { load(edit state, ["CAR {car} {models[car % 3]} row"]) }
  for step in 0..120 {
    record.take_step(edit state, edit rng, step, rng.below(action_count))
  }

  _ = record.audit(edit state)
}

// A random day seldom has one ticket pass through several hands.
test "the yard agrees with the record when tickets keep changing hands" (seed: u64) {
  var state = State {}, record = Record {}, rng = random.new(seed)
  for car in 0..car_count {
    load(edit state, ["CAR {car} {models[car % 3]} row"])
    for kind in copy record.kinds {
      load(edit state, ["PARTS {car} {kind}"])
      record.on_offer.add((car, kind))
      record.order(edit state, "{kind}{car}", Want { kind, model: models[car % 3] })
    }
  }

  for step in 0..80 {
    action = if step % 3 == 0 { rng.below(action_count) } else { 13 + rng.below(9) }
    record.take_step(edit state, edit rng, step, action)
  }

  _ = record.audit(edit state)
}

// Nor do three pullers often report one part.
test "the yard agrees with the record when everyone was sent for the same part" (seed: u64) {
  var rng = random.new(seed)
  for _ in 0..10 {
    var state = State {}, record = Record {}
    for car in 0..car_count {
      load(edit state, ["CAR {car} {models[car % 3]} row", "PARTS {car} hood"])
      record.on_offer.add((car, "hood"))
    }

    record.order(edit state, "first", Want { kind: "hood", model: "accord" })
    for puller in pullers {
      record.fetch(edit state, puller, record.audit(edit state))
      if puller != "cy" { record.take_back(ask(edit state, "RECALL {puller}"), puller) }
    }

    for step in 0..8 {
      match rng.below(6) {
        0 => record.take_back(ask(edit state, "RECALL cy"), "cy")
        1 => record.take_step(edit state, edit rng, step, rng.below(action_count))
        2 => record.reject(edit state, 0, "hood")
        else => {}
      }

      (puller, outcome) = (pullers[rng.below(3)], outcomes[rng.below(3)])
      record.report(edit state, Report { puller, car: 0, kind: "hood", outcome })
      record.show(edit state, 0, record.audit(edit state))
    }
  }
}

// A random day seldom has several orders that compete while parts are still to spare.
test "in a full yard, orders take the cars that will be crushed first, and move for a CLEAR" (
  seed: u64,
) {
  var rng = random.new(seed)
  for _ in 0..10 {
    var state = State {}, record = Record {}
    for car in 0..car_count {
      record.crush_dates[car] = dates[rng.below(dates.size)]
      record.on_offer.add((car, "hood"))
      load(edit state, ["CAR {car} {models[car % 3]} row", "PARTS {car} hood"])
      load(edit state, ["SCHEDULE {car} {record.crush_dates[car]}"])
    }

    for _ in 0..4 {
      (donor, model) = (models[rng.below(3)], models[rng.below(3)])
      load(edit state, ["FITS hood {donor} {model}"])
      record.fits.add(("hood", donor, model))
    }

    for order in 0..5 {
      model = models[rng.below(3)]
      record.order(edit state, "o{order}", Want { kind: "hood", model })
      queued = record.audit(edit state)

      // Each CLEAR is tried on a copy, so that the yard stays full.
      var cleared_state = copy state, cleared_record = copy record
      cleared_record.clear(edit cleared_state, rng.below(car_count), queued)
      _ = cleared_record.audit(edit cleared_state)
    }
  }
}

// ## Jobs

// Most cars have most parts, and many of those fit other models.
fn yard_for_jobs(edit state: State, edit rng: random.Rng) -> Record {
  var record = Record { kinds: ["door", "hood", "starter"] }
  for car in 0..car_count {
    record.crush_dates[car] = dates[rng.below(dates.size)]
    load(edit state, [
      "CAR {car} {models[car % 3]} row",
      "SCHEDULE {car} {record.crush_dates[car]}",
    ])
    for kind in record.kinds.filter(_ => rng.below(6) > 0) {
      load(edit state, ["PARTS {car} {kind}"])
      record.on_offer.add((car, kind))
    }
  }

  for _ in 0..rng.below(40) {
    (kind, donor, model) = (record.kinds[rng.below(3)], models[rng.below(3)], models[rng.below(3)])
    load(edit state, ["FITS {kind} {donor} {model}"])
    if donor != model { record.fits.add((kind, donor, model)) }
  }

  record
}

test "a yard with jobs agrees with the record, even as tickets keep changing hands" (seed: u64) {
  var state = State {}, rng = random.new(seed), record = yard_for_jobs(edit state, edit rng)
  for job in 0..3 { record.add_job(edit state, edit rng, "first{job}") }
  pace = 1 + rng.below(3)
  for step in 0..80 {
    action = if step % pace == 0 {
      rng.below(action_count + job_action_count)
    } else {
      13 + rng.below(9)
    }

    record.take_step(edit state, edit rng, step, action)
  }

  _ = record.audit(edit state)
}

test "in a full yard, jobs compete with orders, and are placed afresh for a CLEAR or a FETCH" (
  seed: u64,
) {
  var rng = random.new(seed)
  for _ in 0..3 {
    var state = State {}, record = yard_for_jobs(edit state, edit rng)
    for step in 0..14 {
      if rng.below(4) == 0 {
        record.add_job(edit state, edit rng, "j{step}")
      } else {
        want = Want { kind: record.kinds[rng.below(3)], model: models[rng.below(3)] }
        record.order(edit state, "o{step}", want)
      }

      queued = record.audit(edit state)
      var tried_state = copy state, tried_record = copy record
      if rng.below(3) == 0 {
        tried_record.fetch(edit tried_state, "ann", queued)
      } else {
        tried_record.clear(edit tried_state, rng.below(car_count), queued)
      }

      _ = tried_record.audit(edit tried_state)
    }
  }
}

// ## Rejected parts

// A random day seldom fills a job.
test "the yard agrees with the record when many parts are pulled, and then rejected" (seed: u64) {
  var state = State {}, rng = random.new(seed), record = yard_for_jobs(edit state, edit rng)
  for i in 0..4 {
    record.add_job(edit state, edit rng, "job{i}")
    want = Want { kind: record.kinds[rng.below(3)], model: models[rng.below(3)] }
    record.order(edit state, "order{i}", want)
  }

  for step in 0..60 {
    match rng.below(6) {
      0 => record.fetch(edit state, pullers[rng.below(3)], record.audit(edit state))
      1..=2 => if rng.choice(record.in_hand) is some((puller, Promise { car, kind, .. })) {
        record.report(edit state, Report { puller, car, kind, outcome: "pulled" })
      }
      3 => {
        started = record.jobs.keys().filter(id => record.jobs[id].started_on is not none)
        if rng.below(3) == 0 and rng.choice(started) is some(id) {
          record.cancel_job(edit state, id)
        }

        record.take_step(edit state, edit rng, step, reject_action)
      }
      4 => record.take_step(edit state, edit rng, step, 13 + rng.below(9))
      else =>
        record.take_step(edit state, edit rng, step, rng.below(action_count + job_action_count))
    }
  }

  _ = record.audit(edit state)
}
