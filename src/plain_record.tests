// A plain record of a small yard, written from the spec and kept from the replies alone. It says
// what each reply has to be, and shares no code with the server. audit.tests holds the whole yard
// to it, and commands.tests plays random days with it.
import random
import ./script { ask, ask_as, load }
import ./state { State }

pub const models: List<Text> = ["accord", "civic", "prelude"]
pub const car_count = 6  // They're named 0 to 5.

// These sort as text, in the order of crushing.
const today = "2027-03-01"

pub const dates: List<Text> = [
  "2026-12-31",
  "2027-02-28",
  today,
  "2027-03-02",
  "9999-12-31",
  "none",
]

pub data Want { kind: Text, model: Text }
pub data Promise { order: Text, car: Int, kind: Text }

// What a puller says of a part.
pub data Report { puller: Text, car: Int, kind: Text, outcome: Text }

pub data Job { model: Text, needs: List<Text>, started_on: Int? = none, is_canceled: Bool = false }

pub data Record {
  kinds: List<Text> = ["hood", "starter"],
  line: List<Text> = [],         // every order and job, oldest first
  jobs: Map<Text, Job> = Map(),  // oldest first
  fits: Set<(Text, Text, Text)> = Set(),
  on_offer: Set<(Int, Text)> = Set(),
  closed: Map<(Int, Text), Text> = Map(),  // as SHOW words them
  open_orders: Map<Text, Want> = Map(),    // oldest first
  filled_orders: Map<Text, Want> = Map(),
  in_hand: List<(Text, Promise)> = [],
  ever_sent: Map<(Text, Int, Text), Text> = Map(),  // each puller's latest order for each part
  heard: List<(Report, Text)> = [],                 // the accepted reports, with their replies
  handed_back: Set<(Text, Int)> = Set(),
  car_models: List<Text> = List.filled_by(car_count, car => models[car % 3]),
  crush_dates: List<Text> = List.filled(car_count, "none"),
  cleared: Set<Int> = Set(),
}

// ## What the rules say

pub fn Record.can_supply(self, car: Int, kind: Text, want: Want) -> Bool {
  donor = @car_models[car]
  kind == want.kind and (donor == want.model or @fits.has((kind, donor, want.model)))
}

pub fn Record.is_sent(self, order: Str) -> Bool { @in_hand.any(((_, held)) => held.order == order) }

fn Record.is_held(self, car: Int, kind: Str) -> Bool {
  @in_hand.any(((_, held)) => held.car == car and held.kind == kind)
}

fn Record.has_puller(self, car: Int) -> Bool { @in_hand.any(((_, held)) => held.car == car) }

fn Record.reports_of(self, car: Int, kind: Str) -> List<(Report, Text)> {
  @heard.filter(((report, _)) => report.car == car and report.kind == kind)
}

// The holder's report is believed, or else the first. But if that says missing, a pull outranks it.
pub fn Record.believed(self, car: Int, kind: Str) -> Report? {
  reports = @reports_of(car, kind)
  (report, _) = reports.first_where(((_, reply)) => reply == "OK") else try reports.first()
  if report.outcome != "missing" { return report }
  reports.first_where(((other, _)) => other.outcome == "pulled")?.0 else report
}

// The late report that's waiting, or that the holder's counted instead of.
pub fn Record.unheeded(self, car: Int, kind: Str) -> Report? {
  late = @reports_of(car, kind).filter(((_, reply)) => reply == "OK late").map(heard => heard.0)
  report = late.first_where(other => other.outcome == "pulled") else try late.first()
  if @is_held(car, kind) or @believed(car, kind) != some(report) { report } else { none }
}

pub fn Record.is_due(self, car: Int) -> Bool { @crush_dates[car] <= today }

pub fn Record.open_tickets(self, car: Int, queued: [Promise]) -> Int {
  queued.count(promise => promise.car == car) + @in_hand.count(((_, held)) => held.car == car)
}

// Tries every way to give each of the orders a part of its own.
fn Record.can_cover(self, wants: [Want], used: List<(Int, Text)>) -> Bool {
  want = wants.first() else return true
  @on_offer.any(part => {
    not used.has(part)
      and @can_supply(part.0, part.1, want)
      and @can_cover(wants[1..], used + [part])
  })
}

// The waiting orders that can be covered without these parts. The oldest have first call.
pub fn Record.covered_orders(self, used: List<(Int, Text)>) -> List<Text> {
  var covered = List<Text>()
  for order, want in @open_orders {
    rivals = covered.map(other => @open_orders[other]).filter(other => other.kind == want.kind)
    if not @is_sent(order) and @can_cover([want] + rivals, used) { covered.push(order) }
  }

  covered
}

pub fn parts_of(promises: [Promise]) -> List<(Int, Text)> {
  promises.map(promise => (promise.car, promise.kind))
}

pub fn Record.is_waiting(self, id: Str, job: Job) -> Bool {
  not job.is_canceled and not job.needs.is_empty() and not @is_sent(id)
}

// Tries every car for each waiting job, and counts the orders afresh each time.
pub fn Record.place_jobs(self) -> List<Promise> {
  var placed = List<Promise>()
  for id in @jobs.keys().sorted_by(id => @jobs[id].started_on is none) {
    job = @jobs[id]
    if not @is_waiting(id, job) { continue }
    (used, older) = (parts_of(placed), @line[..@line.find(id) else panic("it's in the line")])
    older_covered = @covered_orders(used).count(order => older.has(order))
    var choices = List<(Int, Text, Int)>()
    for car in 0..car_count {
      parts = job.needs.map(kind => (Int(car), kind))
      if not @on_offer.has_all(Set.of(parts)) or parts.any(part => used.has(part)) { continue }
      if not job.needs.all(kind => @can_supply(car, kind, Want { kind, model: job.model })) {
        continue
      }

      covered = @covered_orders(used + parts)
      is_allowed = match job.started_on {
        some(own) => car == own
        none => covered.count(order => older.has(order)) == older_covered
      }

      if is_allowed { choices.push((-covered.size, @crush_dates[car], car)) }
    }

    (_, _, car) = choices.min() else continue
    for kind in job.needs { placed.push(Promise { order: id, car, kind }) }
  }

  placed
}

pub fn Record.describe_part(self, car: Int, kind: Text, queued: [Promise]) -> Text? {
  for (holder, held) in @in_hand {
    if held.car == car and held.kind == kind { return "sent {held.order} {holder}" }
  }

  for promise in queued {
    if promise.car == car and promise.kind == kind { return "queued {promise.order}" }
  }

  if @on_offer.has((car, kind)) { "in_stock" } else { @closed.get((car, kind)) }
}

// ## The commands
//
// Each sends its line, checks the reply, and brings the record up to date.

pub fn Record.add_part(edit self, edit state: State, car: Int, kind: Text) {
  if accepts(edit state, "PARTS {car} {kind}", not @cleared.has(car)) {
    if not @is_held(car, kind) and not @closed.has((car, kind)) { @on_offer.add((car, kind)) }
  }
}

pub fn Record.drop_part(edit self, edit state: State, car: Int, kind: Text) {
  _ = accepts(edit state, "DROP {car} {kind}", @on_offer.swap_remove((car, kind)))
}

pub fn Record.add_fit(edit self, edit state: State, kind: Text, donor: Text, model: Text) {
  load(edit state, ["FITS {kind} {donor} {model}"])
  if donor != model { @fits.add((kind, donor, model)) }
}

pub fn Record.remove_fit(edit self, edit state: State, kind: Text, donor: Text, model: Text) {
  _ = accepts(edit state, "UNFIT {kind} {donor} {model}", @fits.swap_remove((kind, donor, model)))
}

pub fn Record.schedule(edit self, edit state: State, car: Int, date: Text) {
  if accepts(edit state, "SCHEDULE {car} {date}", not @cleared.has(car)) {
    @crush_dates[car] = date
  }
}

pub fn Record.fetch(edit self, edit state: State, puller: Text, queued: [Promise]) {
  if not @in_hand.any(((holder, _)) => holder == puller) and not queued.is_empty() {
    if queued.all(promise => @handed_back.has((puller, promise.car))) {
      @handed_back.retain(((name, _)) => name != puller)
    }

    oldest = queued.first_where(promise => not @handed_back.has((puller, promise.car)))
      else panic("some car isn't passed over")
    for promise in queued.filter(promise => promise.car == oldest.car) {
      @on_offer.swap_remove((promise.car, promise.kind))
      @in_hand.push((puller, promise))
      @ever_sent[(puller, promise.car, promise.kind)] = promise.order
    }
  }

  lines = @in_hand
    .filter(((holder, _)) => holder == puller)
    .map(((_, held)) => "\n{held.car} {@car_models[held.car]} row {held.kind} {held.order}")
  expect ask_as(edit state, puller, "FETCH") == "OK {lines.size}{lines.sorted().join("")}"
}

pub fn Record.correct_model(edit self, edit state: State, car: Int, model: Text) {
  reply = ask(edit state, "CAR {car} {model} row")
  if @cleared.has(car) {
    expect reply == "ERR cleared"
  } else if model != @car_models[car] and @has_puller(car) {
    expect reply == "ERR in_hand"
  } else {
    expect reply == "OK"
    @car_models[car] = model
  }
}

fn Record.can_spare(self, car: Int, queued: [Promise]) -> Bool {
  if @jobs.is_empty() {
    return @kinds.all(kind => {
      covered = queued.filter(promise => promise.kind == kind)
      @can_cover(covered.map(promise => @open_orders[promise.order]), used: [(car, kind)])
    })
  }

  var without = copy self
  without.on_offer.retain(part => part.0 != car)
  reserved = without.place_jobs()
  still_queued = reserved.map(promise => promise.order) + without.covered_orders(parts_of(reserved))
  queued.all(promise => still_queued.has(promise.order))
}

pub fn Record.clear(edit self, edit state: State, car: Int, queued: [Promise]) {
  is_allowed = @is_due(car) and not @has_puller(car) and @can_spare(car, queued)
  if accepts(edit state, "CLEAR {car}", is_allowed) {
    @cleared.add(car)
    @on_offer.retain(part => part.0 != car)
  }
}

pub fn Record.hand_back(edit self, edit state: State, puller: Text) {
  for (holder, held) in @in_hand {
    if holder == puller { @handed_back.add((puller, held.car)) }
  }

  @take_back(ask_as(edit state, puller, "RETURN"), puller)
}

pub fn Record.take_back(edit self, reply: Str, puller: Text) {
  expect reply
    == if @in_hand.any(((holder, _)) => holder == puller) { "OK" } else { "ERR no_tickets" }
  while @in_hand.find_where(((holder, _)) => holder == puller) is some(position) {
    (_, held) = @in_hand.remove(position)
    @on_offer.add((held.car, held.kind))
    if @believed(held.car, held.kind) is some(report) { @close_late(report) }
  }
}

// Whoever was sent for a part can say what became of it, once. Its present holder always can. The
// others can if nobody has yet, or to say that they pulled a part that's believed to be missing.
pub fn Record.report(edit self, edit state: State, report: Report) {
  Report { puller, car, kind, outcome } = report
  reply = ask_as(edit state, puller, "{outcome} {car} {kind}")
  order = @ever_sent.get((puller, car, kind)) else {
    expect reply == "ERR not_your_ticket"
    return
  }

  if @reports_of(car, kind).first_where(((said, _)) => said.puller == puller) is some(own) {
    expect reply == if own.0 == report { own.1 } else { "ERR already_reported" }
    return
  }

  earlier = @believed(car, kind)
  if @in_hand.find((puller, Promise { order, car, kind })) is some(position) {
    expect reply == "OK"
    _ = @in_hand.remove(position)
    @handed_back.retain(((name, _)) => name != puller)
    @close(report, order)
    if outcome == "missing" and earlier is some(pull) and pull.outcome == "pulled" {
      @close_late(pull)
    }
  } else if earlier is none or (earlier?.outcome == "missing" and outcome == "pulled") {
    expect reply == "OK late"
    if not @is_held(car, kind) { @close_late(report) }
  } else {
    expect reply == "ERR already_reported"
    return
  }

  @heard.push((report, reply))
}

fn Record.close(edit self, report: Report, order: Text) {
  @closed[(report.car, report.kind)] = "{report.outcome} {order} {report.puller}"
  if report.outcome != "pulled" { return }
  if @open_orders.get(order) is some(want) { @filled_orders[order] = want }
  @open_orders.retain((id, _) => id != order)
  if edit @jobs.get(order) is some(job) {
    job.needs.retain(kind => kind != report.kind)
    job.started_on = report.car
  }
}

fn Record.is_wanted(self, order: Text, car: Int, kind: Text) -> Bool {
  if @jobs.get(order) is some(job) {
    is_elsewhere = (job.started_on is some(own) and own != car)
      or @in_hand.any(((_, held)) => held.order == order and held.car != car)
    return not job.is_canceled
      and job.needs.has(kind)
      and @can_supply(car, kind, Want { kind, model: job.model })
      and not is_elsewhere
  }

  @open_orders.get(order) is some(want) and not @is_sent(order) and @can_supply(car, kind, want)
}

fn Record.close_late(edit self, report: Report) {
  Report { puller, car, kind, outcome } = report
  order = @ever_sent[(puller, car, kind)]
  @on_offer.swap_remove((car, kind))
  if outcome == "pulled" and not @is_wanted(order, car, kind) {
    @closed[(car, kind)] = "surplus {order} {puller}"
  } else {
    @close(report, order)
  }
}

pub fn Record.reject(edit self, edit state: State, car: Int, kind: Text) {
  reply = ask(edit state, "REJECT {car} {kind}")
  shown = @describe_part(car, kind, queued: []) else {
    expect reply == "ERR no_such_part"
    return
  }

  match shown.words().list()[..] {
    [word, order, puller] if ["pulled", "surplus", "rejected"].has(word) => {
      expect reply == "OK"
      @closed[(car, kind)] = "rejected {order} {puller}"
      if word == "pulled" { @reopen(order, kind) }
    }
    ["sent", ..] if @unheeded(car, kind)?.outcome == "pulled" => expect reply == "ERR in_hand"
    else => expect reply == "ERR not_pulled"
  }
}

fn Record.reopen(edit self, order: Text, kind: Text) {
  if edit @jobs.get(order) is some(job) {
    job.needs = (job.needs + [kind]).sorted()
    if not @closed.any((_, shown) => shown.starts_with("pulled {order} ")) { job.started_on = none }
    return
  }

  @open_orders[order] = @filled_orders.swap_remove(order) else panic("its part had filled it")
  @open_orders = Map.of_pairs(@line.filter_map(id => (id, try @open_orders.get(id))))
}

pub fn Record.order(edit self, edit state: State, id: Text, want: Want) {
  load(edit state, ["ORDER {id} {want.kind} {want.model}"])
  @open_orders[id] = want
  @line.push(id)
}

pub fn Record.cancel_order(edit self, edit state: State, order: Text) {
  if accepts(edit state, "CANCEL {order}", not @is_sent(order)) {
    @open_orders.retain((id, _) => id != order)
  }
}

// It's for all three kinds, or for two of them.
pub fn Record.add_job(edit self, edit state: State, edit rng: random.Rng, id: Text) {
  var kinds = copy @kinds
  rng.shuffle(edit kinds)
  kinds.truncate(2 + rng.below(2))
  model = models[rng.below(3)]
  load(edit state, ["JOB {id} {model} {kinds.join(" ")}"])
  @jobs[id] = Job { model, needs: kinds.sorted() }
  @line.push(id)
}

pub fn Record.cancel_job(edit self, edit state: State, id: Text) {
  if accepts(edit state, "CANCEL {id}", not @is_sent(id) and not @jobs[id].needs.is_empty()) {
    @jobs[id].is_canceled = true
  }
}

// Sends an office command, and expects it to be accepted exactly if it's allowed.
fn accepts(edit state: State, line: Str, is_allowed: Bool) -> Bool {
  expect (ask(edit state, line) == "OK") == is_allowed
  is_allowed
}
