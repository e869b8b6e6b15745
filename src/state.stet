// The stored data, and the rules that every change to it has to follow.
import time
import server/saved_state
import server/store
import ./change_terms {
  accounts_for_sent_tickets, believes_pulls, has_sent_ticket, is_queued_job, keeps_reports,
  respects_clearing, sends_only_queued_tickets,
}
import ./names { CarId, Kind, Model, OrderId, Place, Puller }
import ./parts { Outcome, Part, PartId, Timing }
import ./refusal { Refusal }
import ./safety
import ./soundness { cleared_cars_are_closed, is_sound_and_placed }
import ./turns

// A car is *standing* until it's cleared for crushing.
pub type Fate = kept | scheduled(time.Date) | cleared

pub data Car { model: Model, place: Place, fate: Fate = :kept }

// A row of the interchange table: the other models whose part of some kind fits some model.
pub data Interchange { donors: List<Model> }

// An order is *waiting* while it's unfilled or queued.
pub type Stage = unfilled | queued | sent | filled | canceled

// Orders are numbered as they arrive, and are never removed.
pub data Order { kind: Kind, model: Model, number: Int, stage: Stage }

// An open job is *waiting* while no puller holds any of its tickets.
pub type JobStage = waiting | sent | filled | canceled

// Jobs share the orders' ids and numbers. One is *started* while a pulled part counts for it.
pub data Job {
  model: Model,
  kinds: List<Kind>,  // sorted
  number: Int,
  stage: JobStage,
  remaining: List<Kind>,  // The kinds that no pulled part counts for.
  car: CarId?,            // It's only tied to a car while it's sent or started.
}

// A puller's latest ticket for some part that was returned or recalled.
pub data OldTicket { order: OrderId }

// The first report on a part that came from such a ticket, unless a pull has taken its place.
pub data LateReport { order: OrderId, puller: Puller, outcome: Outcome }

// What one puller reported of a part, and which reply they got.
pub data Receipt { outcome: Outcome, timing: Timing }

pub type State {
  pub cars: store.Table<CarId, Car, store.InMemory, CarIndexes> = store.Table(),
  pub parts: store.Table<PartId, Part, store.InMemory, PartIndexes> = store.Table(),
  pub orders: store.Table<OrderId, Order, store.InMemory, OrderIndexes> = store.Table(),
  pub jobs: store.Table<OrderId, Job, store.InMemory, JobIndexes> = store.Table(),
  pub interchange: store.Table<(Kind, Model), Interchange> = store.Table(),
  pub taken_back: store.Table<(CarId, Kind, Puller), OldTicket> = store.Table(),
  pub late_reports: store.Table<PartId, LateReport> = store.Table(),
  // The receipts that can no longer be read from `parts` or `late_reports`, because a late pull or
  // a REJECT has overwritten the row. They let each puller repeat their report.
  pub kept_receipts: store.Table<(CarId, Kind, Puller), Receipt> = store.Table(),
  // The cars that each puller has handed back, until they report a ticket that they held or have
  // no other car to go to.
  pub passed_over: store.Table<(Puller, CarId), ()> = store.Table(),
}

pub State is store.Tables { kept_receipts as "outranked" }

pub const database = saved_state.Database<State>.new()

pub State is saved_state.Stored {
  fn rules(before: State, after: State, edit tx: saved_state.Tx) {
    safety.check_change(before, after, edit tx)

    // These never run. They're proved of every change to the store, even one that's added later.
    if not tx.skips_proof {
      proved require sends_only_queued_tickets(before, after)
      proved require accounts_for_sent_tickets(before, after)
      proved require keeps_reports(before, after)
      proved require believes_pulls(before, after)
      proved require respects_clearing(before, after)
      proved require if cleared_cars_are_closed(before) { cleared_cars_are_closed(after) }
      proved require if is_sound_and_placed(before) { is_sound_and_placed(after) }
    }
  }
}

// ## Indexes

pub data CarIndexes {
  standing: store.Index<(Model, Int)>,  // Each model's cars, in the order of their turns.
  scheduled: store.Index<time.Date>,
}

pub CarIndexes is store.Indexes<CarId, Car> {
  fn add_keys(edit self, _id: CarId, car: Car) {
    if car.fate is not :cleared { @standing.add((car.model, turns.last_day(car))) }
    if car.fate is :scheduled(date) { @scheduled.add(date) }
  }
}

pub data PartIndexes {
  order: store.Index<OrderId>,
  queued: store.Index<Kind>,       // The single orders' unsent tickets.
  reserved: store.Index<OrderId>,  // Each job's unsent tickets.
  puller: store.Index<Puller>,     // The tickets in each puller's hands.
  open: store.Index<CarId>,        // Each car's open tickets.
}

pub PartIndexes is store.Indexes<PartId, Part> {
  fn add_keys(edit self, id: PartId, part: Part) {
    if part.order() is some(order) { @order.add(order) }
    if part is :queued(_) { @queued.add(id.1) }
    if part is :reserved(job) { @reserved.add(job) }
    if part is :sent(_, puller) { @puller.add(puller) }
    if part is :queued(_) | :reserved(_) | :sent(_, _) { @open.add(id.0) }
  }
}

// Both have the oldest orders first.
pub data OrderIndexes { stage: store.Index<(Text, Int)>, waiting: store.Index<(Kind, Int)> }

pub OrderIndexes is store.Indexes<OrderId, Order> {
  fn add_keys(edit self, _id: OrderId, order: Order) {
    @stage.add((order.stage.name, order.number))
    if order.stage is :unfilled | :queued { @waiting.add((order.kind, order.number)) }
  }
}

pub data JobIndexes { stage: store.Index<(Text, Int)> }  // oldest first

pub JobIndexes is store.Indexes<OrderId, Job> {
  fn add_keys(edit self, _id: OrderId, job: Job) { @stage.add((job.stage.name, job.number)) }
}

// ## Lookups

pub fn State.car(self, id: CarId) -> Car { @cars.get(id) else fail Refusal.no_such_car }

pub fn State.standing_car(self, id: CarId) -> Car {
  car = @car(id)
  if car.fate is :cleared { fail Refusal.cleared }
  car
}

pub fn State.open_ticket_count(self, car: CarId) -> Int { @parts.count_by(it => it.open, car) }

// Whether a puller holds one of this car's tickets.
pub fn State.is_in_hand(self, car: CarId) -> Bool {
  claim result == has_sent_ticket(self, car)

  @parts.all_with_key(it => it.open, car).to_list().any(((_, part)) => part is :sent(_, _))
}

// The report of this part that was accepted from the puller, if there is one.
pub fn State.receipt(self, puller: Puller, id: PartId) -> Receipt? {
  if @kept_receipts.get((id.0, id.1, puller)) is some(receipt) { return receipt }
  if @late_reports.get(id) is some(report) and report.puller == puller {
    return Receipt { outcome: report.outcome, timing: :late }
  }

  some(:reported(_, reporter, outcome)) = @parts.get(id) else return none
  if reporter == puller { Receipt { outcome, timing: :in_time } } else { none }
}

pub fn State.other_donors(self, kind: Kind, model: Model) -> List<Model> {
  @interchange.get((kind, model))?.donors else []
}

// The models whose part of this kind fits the model.
pub fn State.donors(self, kind: Kind, model: Model) -> List<Model> {
  [model] + @other_donors(kind, model)
}

// Whether the donor's part of this kind fits the model.
pub fn State.fits(self, kind: Kind, donor: Model, model: Model) -> Bool {
  donor == model or @other_donors(kind, model).has(donor)
}

pub fn State.order(self, id: OrderId) -> Order { @orders.get(id) else fail Refusal.no_such_order }

// The car whose part is promised to this order, or has filled it.
pub fn State.car_for(self, order: OrderId) -> CarId? {
  @parts.all_with_key(it => it.order, order).keys().first()?.0
}

pub fn State.unfilled_orders(self) -> List<(OrderId, Order)> {
  claim every (id, order) in result { @orders.row(id) == some(order) and order.stage is :unfilled }

  claim every id: OrderId {
    if @orders.row(id)?.stage is some(:unfilled) {
      any entry in result { entry.0 == id }
    }
  }

  @orders.all_by(it => it.stage).under(Stage.unfilled.name).to_list()
}

pub fn State.count_orders_at(self, stage: Stage) -> Size {
  @orders.all_by(it => it.stage).under(stage.name).count()
}

pub fn State.set_stage(edit self, id: OrderId, stage: Stage) {
  if not @orders.update(id, order => { order.stage = stage }) { panic("orders are never removed") }
}

// The place at the end of the line.
pub fn State.next_number(self) -> Int { @orders.size() + @jobs.size() }

pub fn State.job(self, id: OrderId) -> Job { @jobs.get(id) else panic("jobs are never removed") }

pub fn State.count_jobs_at(self, stage: JobStage) -> Size {
  @jobs.all_by(it => it.stage).under(stage.name).count()
}

// They're listed oldest first.
pub fn State.waiting_jobs(self) -> List<(OrderId, Job)> {
  claim every (id, job) in result { @jobs.row(id) == some(job) and job.stage is :waiting }
  claim every id: OrderId {
    if @jobs.row(id)?.stage is some(:waiting) {
      any entry in result { entry.0 == id }
    }
  }

  @jobs.all_by(it => it.stage).under(JobStage.waiting.name).to_list()
}

// The car that has this job's unsent tickets.
pub fn State.reserved_car(self, job: OrderId) -> CarId? {
  claim (result is not none) == is_queued_job(self, job)

  @parts.all_with_key(it => it.reserved, job).keys().first()?.0
}
