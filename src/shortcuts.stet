// Tells which work a line of the office's lists can skip. Each ticket has to end up where it would
// if the work were done. shortcuts_proof.stet shows that as many orders are covered, and
// lists.tests checks that the tickets are the same.
//
// A *spare* part is one that's in stock, with no ticket. An order that has one to fall back on
// gains nothing by another.
part shortcuts_proof

import ./job_plan { JobPlan }
import ./job_planning
import ./names { CarId, Kind, Model, OrderId }
import ./parts { Part, PartId }
import ./placing { Placement }
import ./reshuffle
import ./soundness { Orders, donor_model, fits, is_settled, is_shortage, is_waiting }
import ./state { Job, State }
import ./turns

// ## Whether a kind of part needs a reshuffle

// Whether an order might want this spare part. It has to fit one, and a model's are used in turn.
// The quickest tests come first.
pub fn is_wanted(state: State, id: PartId, donor: Model) -> Bool {
  claim result or is_unwanted(state, id, donor)

  (car, kind) = id
  if state.orders.all_by(it => it.waiting).under(kind).next() is none { return false }
  if first_spare(state, kind, donor) is some(first) and first != car { return false }
  reshuffle.waiting_orders(state, kind).any(((_, order)) => state.fits(kind, donor, order.model))
}

// Now that its car has a new date, an order may leave this part for an earlier one, or come to it.
pub fn date_matters(state: State, id: PartId, part: Part, donor: Model) -> Bool {
  part is :queued(_) or (part is :in_stock and is_wanted(state, id, donor))
}

// How the waiting orders for one kind and model are supplied.
pub type Supply =
  | unordered  // There are none, so a new donor needs no reshuffle.
  | ample      // A spare part fits them, so a new donor can only offer an earlier car.
  | scarce     // No spare part does, so a new donor may let more orders be covered.

pub fn supply(state: State, kind: Kind, model: Model) -> Supply {
  claim if result is :unordered { has_no_order(state, kind, model) }

  is_ordered = reshuffle.waiting_orders(state, kind).any(((_, order)) => order.model == model)
  if not is_ordered { return :unordered }
  has_spare = state.donors(kind, model).any(donor => first_spare(state, kind, donor) is not none)
  if has_spare { :ample } else { :scarce }
}

// Of this model's cars that have such a part to spare, the one that would be used first.
fn first_spare(state: State, kind: Kind, donor: Model) -> CarId? {
  claim if result is some(car) { is_spare(state, car, kind, donor) }

  for row in state.cars.all_by(it => it.standing).under(donor) {
    if state.parts.get((row.key(), kind)) is some(:in_stock) { return row.key() }
  }

  none
}

// ## Whether the jobs need placing afresh
//
// A waiting job's car depends on three things, so a change that leaves them alone moves no job:
// 1. which cars could supply the job,
// 2. how many single orders would go without if it took each one, which is that car's *cost*, and
// 3. among the cheapest, which will be crushed first.

// If the new order has a part, the jobs cost it nothing where they are, so no other car has become
// a better choice. If it goes without, a job may be able to move over for it.
pub fn after_order(state: State, id: OrderId) -> Placement {
  if state.orders.get(id)?.stage is some(:queued) { :current } else { :stale }
}

// A new part that an order wants may free another on any car, and so make that car cheaper, even
// for a job that couldn't use this one. The others only matter to a job that this car could supply.
pub fn after_parts(state: State, car: CarId, is_any_wanted: Bool) -> Placement {
  if is_any_wanted { return :stale }
  if state.waiting_jobs().any(((_, job)) => could_supply(state, car, job)) { return :stale }
  :current
}

// If the orders were short of parts, the new donor's may make other cars cheaper. Otherwise the row
// only matters to a job that needs it, and that has all its other rows for this donor.
pub fn after_fit(state: State, kind: Kind, donor: Model, model: Model, was: Supply) -> Placement {
  if was is :scarce { return :stale }
  is_needed = state.waiting_jobs().any(((_, job)) => {
    job.model == model
      and job.remaining.has(kind)
      and job_planning.common_donors(state, job).has(donor)
  })

  if is_needed { :stale } else { :current }
}

// A date can move orders, but doesn't change how many are covered, so it only breaks ties. It
// matters to a job that's on this car, or could be and has one that's now to be crushed later.
pub fn after_date(state: State, car: CarId) -> Placement {
  could_move = state.waiting_jobs().any(((id, job)) => {
    could_supply(state, car, job)
      and state.reserved_car(id) is some(own)
      and turns.of_car(state, car) <= turns.of_car(state, own)
  })

  if could_move { :stale } else { :current }
}

// The plan is empty because placing starts afresh. A part that some job has now still counts as
// free, since this job may be placed ahead of that one, or that one may move.
fn could_supply(state: State, car: CarId, job: Job) -> Bool { JobPlan().has_room(state, job, car) }
