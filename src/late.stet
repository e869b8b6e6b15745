// Takes the reports that arrive after their ticket was returned or recalled, as they do from a
// handheld that was out of range. What the puller found is still true.
import ./guarantees { is_reported, keeps_orders }
import ./names { OrderId, Puller }
import ./parts { Outcome, PartId }
import ./promises { is_sound, is_sound_but_for, others_stay_settled }
import ./rejection { Rejection }
import ./reshuffle
import ./state { LateReport, State }

pub fn report(edit state: State, puller: Puller, id: PartId, outcome: Outcome) {
  claim if is_sound(old state) {
    is_sound(state) and keeps_orders(old state, state, canceling: none)
  }

  // Someone who was sent for the part is only refused if it already has a report.
  claim if fails and (old state).taken_back.row((id.0, id.1, puller)) is not none {
    is_reported(old state, id) or (old state).late_reports.row(id) is not none
  }

  ticket = state.taken_back.get((id.0, id.1, puller)) else fail Rejection.not_your_ticket
  late_report = LateReport { order: ticket.order, puller, outcome }
  if state.late_reports.get(id) is some(earlier) {
    if earlier != late_report { fail Rejection.already_reported }
    return
  }

  match state.parts.get(id) {
    some(:reported(_, _, _) | :surplus(_, _)) => fail Rejection.already_reported
    // Another puller's ticket stands. This report only takes effect if that one is taken back too.
    some(:sent(_, _)) => {
      state.late_reports.insert(id, late_report)
      proof others_stay_settled(old state, state, none)
    }
    // A part that was dropped meanwhile is closed too, or an old list could bring it back.
    some(:in_stock | :queued(_)) | none => {
      state.late_reports.insert(id, late_report)
      close_part(edit state, id, late_report)
      proof others_stay_settled(old state, state, id.1)
      prove if is_sound(old state) { is_sound_but_for(state, id.1) }
      reshuffle.run(edit state, id.1)
    }
  }
}

pub fn has_reported(state: State, puller: Puller, id: PartId) -> Bool {
  state.late_reports.get(id)?.puller == puller
}

// Takes a part that nobody holds off offer for good. Its kind then needs a reshuffle.
pub fn close_part(edit state: State, id: PartId, late_report: LateReport) {
  LateReport { order, puller, outcome } = late_report
  if outcome is :pulled {
    if not can_fill(state, id, order) { return state.parts.put(id, :surplus(order, puller)) }
    state.set_stage(order, :filled)
  }

  state.parts.put(id, :reported(order, puller, outcome))
}

// The order may have been canceled or sent again since, or recalled because the part doesn't fit.
fn can_fill(state: State, id: PartId, order_id: OrderId) -> Bool {
  order = state.orders.get(order_id) else panic("orders are never removed")
  car = state.cars.get(id.0) else panic("cars are never removed")
  order.stage is :unfilled | :queued
    and order.kind == id.1
    and state.donors(order.kind, order.model).has(car.model)
}
