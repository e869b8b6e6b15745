// Takes the reports that arrive after their ticket was returned or recalled, as they do from a
// handheld that was out of range. What the puller found is still true.
//
// A part has at most one late report on record, and `status` says how that has fared.
// `report` takes it. If it has to wait, tickets.stet calls `close_part` when the holder gives up
// the ticket, or `weigh_against_holder` when they report it.
import ./change_terms { keeps_orders, only_reports, rejects_nothing, respects_tickets }
import ./names { OrderId, Puller }
import ./owners { is_unowned, only_part_differs, stays_agreed }
import ./parts { Outcome, Part, PartId }
import ./refusal { Refusal }
import ./reshuffle
import ./soundness {
  is_reported, is_sound, is_sound_but_for, jobs_and_other_kinds_hold, owners_agree,
}
import ./state { LateReport, State }

pub type Status =
  | waiting  // Another puller holds the part's ticket.
  | counts   // The part was closed by this report.
  | lost     // It was closed by the holder's instead.

// This takes the part that was reported, which is never on offer.
pub fn status(late_report: LateReport, part: Part) -> Status {
  match part {
    :sent(_, _) => :waiting
    :reported(_, puller, _) | :surplus(_, puller) | :rejected(_, puller)
      if puller == late_report.puller => :counts
    else => :lost
  }
}

pub fn waiting_report(state: State, id: PartId) -> LateReport? {
  late_report = try state.late_reports.get(id)
  if status(late_report, try state.parts.get(id)) is :waiting { late_report } else { none }
}

pub fn report(edit state: State, puller: Puller, id: PartId, outcome: Outcome) {
  proved require state.receipt(puller, id) is none
  claim respects_tickets(old state, state) and rejects_nothing(old state, state)
  claim only_reports(old state, state, puller, id)
  claim if is_sound(old state) {
    is_sound(state) and keeps_orders(old state, state, canceling: none)
  }

  // Someone who was sent for the part is only refused if it already has a report. To refuse a pull,
  // that has to be a report of something other than missing.
  spec was_sent = (old state).taken_back.row((id.0, id.1, puller)) is not none
  claim if fails and was_sent {
    is_reported(old state, id) or (old state).late_reports.row(id) is not none
  }

  claim if fails and was_sent and outcome is :pulled {
    (old state).parts.row(id)
        is some(:reported(_, _, :pulled | :damaged) | :surplus(_, _) | :rejected(_, _))
      or (old state).late_reports.row(id)?.outcome is some(:pulled | :damaged)
  }

  ticket = state.taken_back.get((id.0, id.1, puller)) else fail Refusal.not_your_ticket
  if not can_accept(state, id, outcome) { fail Refusal.already_reported }
  keep_receipts(edit state, id)
  late_report = LateReport { order: ticket.order, puller, outcome }
  state.late_reports.put(id, late_report)
  proof owners.nobody_is_affected(old state, state)

  // Another puller's ticket stands, so this report waits to see what becomes of it.
  if waiting_report(state, id) is not none {
    proof jobs_and_other_kinds_hold(old state, state, none)
    return
  }

  // A part that was dropped meanwhile is closed too, or an old list could bring it back.
  close_part(edit state, id, late_report)
  prove if is_sound(old state) { is_sound_but_for(state, id.1) } by {
    owners.needs_one_reshuffle(old state, state, id)
  }

  reshuffle.run(edit state, id.1)
}

// A late report has to be the part's first, or outrank the one that counts. Older data may call a
// part missing though its pull is on record, and a second pull mustn't replace that one.
fn can_accept(state: State, id: PartId, outcome: Outcome) -> Bool {
  earlier = state.late_reports.get(id)?.outcome
  match state.parts.get(id) {
    some(:reported(_, _, recorded)) => outcome.outranks(recorded) and earlier is not some(:pulled)
    some(:surplus(_, _) | :rejected(_, _)) => false
    some(:in_stock | :queued(_) | :reserved(_) | :sent(_, _)) | none =>
      outcome.outranks(earlier else return true)
  }
}

// The holder has just reported the part. The report that was waiting counts if it outranks theirs,
// and has lost otherwise.
pub fn weigh_against_holder(
  edit state: State,
  id: PartId,
  waiting: LateReport,
  holder: Puller,
  found: Outcome,
) {
  claim only_part_differs(old state, state, id) and rejects_nothing(old state, state)
  claim if owners_agree(old state) and is_unowned(old state, id) {
    stays_agreed(old state, state, id.1)
  }

  if waiting.outcome.outranks(found) {
    keep_receipt(edit state, holder, id)
    proof owners.nobody_is_affected(old state, state)
    close_part(edit state, id, waiting)
  }
}

// Saves a part's reports before they're overwritten, so that each can still be repeated.
pub fn keep_receipts(edit state: State, id: PartId) {
  if state.late_reports.get(id) is some(earlier) { keep_receipt(edit state, earlier.puller, id) }
  if state.parts.get(id) is some(:reported(_, puller, _)) { keep_receipt(edit state, puller, id) }
}

fn keep_receipt(edit state: State, puller: Puller, id: PartId) {
  receipt = state.receipt(puller, id) else panic("this puller has reported the part")
  state.kept_receipts.put((id.0, id.1, puller), receipt)
}

// Takes a part that nobody holds off offer for good. Its kind then needs a reshuffle.
pub fn close_part(edit state: State, id: PartId, late_report: LateReport) {
  claim only_part_differs(old state, state, id) and rejects_nothing(old state, state)
  claim if owners_agree(old state) and is_unowned(old state, id) {
    stays_agreed(old state, state, id.1)
  }

  LateReport { order, puller, outcome } = late_report
  if outcome is :pulled and can_fill(state, id, order) {
    return owners.put_part(edit state, id, order, :reported(order, puller, outcome))
  }

  state.parts.put(
    id,
    if outcome is :pulled { :surplus(order, puller) } else { :reported(order, puller, outcome) },
  )
  prove if owners_agree(old state) and is_unowned(old state, id) { owners_agree(state) } by {
    owners.nobody_is_affected(old state, state)
  }
}

// The order may have been canceled or sent again since, or recalled because the part doesn't fit.
// A job may also have been started on another car, but one that's sent to this car can use it.
fn can_fill(state: State, id: PartId, order_id: OrderId) -> Bool {
  car = state.cars.get(id.0) else panic("cars are never removed")
  if state.jobs.get(order_id) is some(job) {
    return job.stage is :waiting | :sent
      and job.remaining.has(id.1)
      and (job.car is none or job.car == some(id.0))
      and state.fits(id.1, car.model, job.model)
  }

  order = state.orders.get(order_id) else panic("orders are never removed")
  order.stage is :unfilled | :queued
    and order.kind == id.1
    and state.fits(order.kind, car.model, order.model)
}
