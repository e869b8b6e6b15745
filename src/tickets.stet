// Hands tickets to pullers, one car at a time, and takes their reports.
import ./change_terms {
  is_pulled_late, is_rejected, is_wrongly_missing, keeps_orders, only_reports, rejects_nothing,
  respects_tickets,
}
import ./late
import ./names { CarId, Kind, OrderId, Puller }
import ./owners
import ./parts { Outcome, PartId, Timing }
import ./placing { Placement }
import ./refusal { Refusal }
import ./reshuffle
import ./soundness {
  is_on_offer, is_reported, is_sound, is_sound_and_placed, is_sound_but_for,
  jobs_and_other_kinds_hold,
}
import ./state { Car, OldTicket, Receipt, Stage, State }

// What a handheld shows.
pub data Ticket { car_id: CarId, car: Car, kind: Kind, order: OrderId }

// What came of a report that was accepted.
pub data Accepted { timing: Timing, placement: Placement }

// Only a puller who has no tickets gets more, so a handheld that lost the reply can fetch again.
pub fn fetch(edit state: State, puller: Puller) -> Placement {
  claim if is_sound_and_placed(old state) {
    is_sound(state) and keeps_orders(old state, state, canceling: none)
  }

  claim only_sends(old state, state, puller)
  claim if result is :current { identical(state, old state) }

  if state.parts.count_by(it => it.puller, puller) > 0 { return :current }
  car = next_car(state, puller) else return :current

  // The puller has been around every car that has a ticket, and starts another round.
  if state.passed_over.has((puller, car)) { forget_handed_back(edit state, puller) }
  send_to_car(edit state, puller, car)
  :stale
}

// The car that has the oldest order's or job's unsent ticket. One that this puller has handed back
// may be blocked, so it's only chosen if there's no other.
fn next_car(state: State, puller: Puller) -> CarId? {
  var queued =
    state.waiting_jobs().filter_map(((id, job)) => (job.number, try state.reserved_car(id)))
  for row in state.orders.all_by(it => it.stage).under(Stage.queued.name) {
    car = state.car_for(row.key()) else panic("a queued order has a ticket")
    queued.push((row.walk_key().1, car))
    if not state.passed_over.has((puller, car)) { break }
  }

  queued.min_by(((number, car)) => (state.passed_over.has((puller, car)), number))?.1
}

fn forget_handed_back(edit state: State, puller: Puller) {
  _ = state.passed_over.remove_range(:under(puller))
}

// This needs no reshuffle, since what's left of a best matching is a best matching of what's left.
fn send_to_car(edit state: State, puller: Puller, car: CarId) {
  claim if is_sound_and_placed(old state) {
    is_sound(state) and keeps_orders(old state, state, canceling: none)
  }

  claim only_sends(old state, state, puller)

  for id in state.parts.all().under(car).keys() {
    invariant if is_sound_and_placed(old state) {
      can_send(state, car) and keeps_orders(old state, state, canceling: none)
    }

    invariant only_sends(old state, state, puller)

    if state.parts.get(id) is some(:queued(order) | :reserved(order)) {
      send_ticket(edit state, puller, id, order)
    }
  }
}

fn send_ticket(edit state: State, puller: Puller, id: PartId, order: OrderId) {
  proved require state.parts.row(id) == some(:queued(order))
    or state.parts.row(id) == some(:reserved(order))
  claim if can_send(old state, id.0) {
    can_send(state, id.0) and keeps_orders(old state, state, canceling: none)
  }

  prove if can_send(state, id.0) { owners.can_own(state, id, order) }
  owners.put_part(edit state, id, order, :sent(order, puller))
  proof jobs_and_other_kinds_hold(old state, state, none)
}

// The yard is sound, and each job with an unsent ticket on this car is free to go there.
spec fn can_send(state: State, car: CarId) -> Bool {
  is_sound(state) and every kind: Kind {
    if state.parts.row((car, kind)) is some(:reserved(id)) {
      owners.suits_job(state, (car, kind), id)
    }
  }
}

// No part has changed, except that unsent tickets may have gone to this puller.
spec fn only_sends(before: State, after: State, puller: Puller) -> Bool {
  identical(after.cars, before.cars) and every id: PartId {
    after.parts.row(id) == before.parts.row(id)
      or (before.parts.row(id) is some(:queued(order) | :reserved(order))
        and after.parts.row(id) == some(:sent(order, puller)))
  }
}

pub fn held_by(state: State, puller: Puller) -> List<Ticket> {
  // A handheld is only told of parts that are on record as sent to its puller, for that order.
  claim every ticket in result {
    state.parts.row((ticket.car_id, ticket.kind)) == some(:sent(ticket.order, puller))
  }

  state.parts
    .all_with_key(it => it.puller, puller)
    .to_list()
    .map((((car_id, kind), part)) => Ticket {
      car_id,
      car: state.cars.get(car_id) else panic("cars are never removed"),
      kind,
      order: part.order() else panic("a sent ticket has an order"),
    })
}

pub fn report(edit state: State, puller: Puller, id: PartId, outcome: Outcome) -> Accepted {
  claim if is_sound(old state) {
    is_sound(state) and keeps_orders(old state, state, canceling: none)
  }

  claim respects_tickets(old state, state) and rejects_nothing(old state, state)
  claim only_reports(old state, state, puller, id)
  claim if succeeds and result.placement is :current { identical(state, old state) }

  // A ticket's holder can always report it, and an accepted report is on record.
  spec is_holder = (old state).parts.row(id) is some(:sent(_, holder)) and holder == puller
  claim if is_holder { succeeds and result.timing is :in_time }
  claim if succeeds and (is_holder or (old state).kept_receipts.row((id.0, id.1, puller)) is none) {
    match result.timing {
      :in_time => (state.parts.row(id) is some(:reported(_, _, recorded)) and recorded == outcome)
        or (outcome is :missing and is_pulled_late(state, id))
      :late => state.late_reports.row(id)?.outcome == some(outcome)
    }
  }

  // A puller's first report gets a receipt. After that they can only repeat it, to the same reply.
  claim match (old state).receipt(puller, id) {
    none => if succeeds {
      state.receipt(puller, id) == some(Receipt { outcome, timing: result.timing })
    }
    some(receipt) => if not is_holder {
      identical(state, old state)
        and succeeds == (outcome == receipt.outcome)
        and if succeeds {
          result == Accepted { timing: receipt.timing, placement: :current }
        }
    }
  }

  // A report of a rejected part is accepted only as a repeat, and changes nothing.
  claim if is_rejected(old state, id) {
    identical(state, old state)
      and succeeds == ((old state).receipt(puller, id)?.outcome == some(outcome))
      and if succeeds { result.placement is :current }
  }

  // Nobody can report a part that they weren't sent for.
  claim if succeeds {
    is_holder
      or (old state).taken_back.row((id.0, id.1, puller)) is not none
      or (old state).receipt(puller, id) is not none
  }

  if state.parts.get(id) is some(:sent(order, holder)) and holder == puller {
    close_ticket(edit state, puller, id, order, outcome)
    return Accepted { timing: :in_time, placement: :stale }
  }

  // A handheld that lost the reply sends the same report again.
  if state.receipt(puller, id) is some(receipt) {
    if receipt.outcome != outcome { fail Refusal.already_reported }
    return Accepted { timing: receipt.timing, placement: :current }
  }

  late.report(edit state, puller, id, outcome)
  Accepted { timing: :late, placement: :stale }
}

// If the part is unusable, its order waits again, in its old place in the line. A job does once
// none of its tickets is held.
fn close_ticket(edit state: State, puller: Puller, id: PartId, order: OrderId, outcome: Outcome) {
  proved require state.parts.row(id) == some(:sent(order, puller))
  claim state.parts.row(id) == some(:reported(order, puller, outcome))
    or (outcome is :missing and is_pulled_late(state, id))
  claim if (old state).receipt(puller, id) is none {
    state.receipt(puller, id) == some(Receipt { outcome, timing: :in_time })
  }

  claim respects_tickets(old state, state) and rejects_nothing(old state, state)
  claim only_reports(old state, state, puller, id)
  claim if is_sound(old state) {
    is_sound(state) and keeps_orders(old state, state, canceling: none)
  }

  forget_handed_back(edit state, puller)
  proof owners.nobody_is_affected(old state, state)
  waiting = late.waiting_report(state, id)
  owners.put_part(edit state, id, order, :reported(order, puller, outcome))
  if outcome is :pulled {
    proof jobs_and_other_kinds_hold(old state, state, none)
    return
  }

  if waiting is some(late_report) {
    late.weigh_against_holder(edit state, id, late_report, puller, outcome)
  }

  prove if is_sound(old state) { is_sound_but_for(state, id.1) } by {
    owners.needs_one_reshuffle(old state, state, id)
  }

  reshuffle.run(edit state, id.1)
}

// A puller gives up their tickets, and their next fetches pass over that car.
pub fn hand_back(edit state: State, puller: Puller) -> Placement {
  claim if is_sound(old state) {
    is_sound(state) and keeps_orders(old state, state, canceling: none)
  }

  claim only_takes_back(old state, state, puller)
  claim respects_tickets(old state, state) and rejects_nothing(old state, state)

  for (car, _) in state.parts.all_with_key(it => it.puller, puller).keys() {
    state.passed_over.put((puller, car), ())
  }

  proof jobs_and_other_kinds_hold(old state, state, none)

  // Passing over a car changes no ticket. The proof is slow without this step.
  prove if is_sound(old state) { is_sound(state) }
  take_back(edit state, puller)
}

// Takes back all of a puller's tickets, at the end of a shift or when a handheld is lost.
pub fn take_back(edit state: State, puller: Puller) -> Placement {
  claim if is_sound(old state) {
    is_sound(state) and keeps_orders(old state, state, canceling: none)
  }

  claim only_takes_back(old state, state, puller)
  claim respects_tickets(old state, state) and rejects_nothing(old state, state)

  held = state.parts.all_with_key(it => it.puller, puller).keys()
  if held.is_empty() { fail Refusal.no_tickets }  // so that a misspelled name gets noticed
  for id in held {
    invariant if is_sound(old state) {
      is_sound(state) and keeps_orders(old state, state, canceling: none)
    }

    invariant only_takes_back(old state, state, puller)

    some(:sent(order, _)) = state.parts.get(id) else panic("a puller holds only sent tickets")
    spec before = state
    state.taken_back.put((id.0, id.1, puller), OldTicket { order })
    proof owners.nobody_is_affected(before, state)
    waiting = late.waiting_report(state, id)
    owners.put_part(edit state, id, order, :in_stock)
    if waiting is some(late_report) { late.close_part(edit state, id, late_report) }

    // A late report of this part has closed it. The proof is slow without this step.
    prove state.late_reports.row(id) is none or is_reported(state, id)
    prove if is_sound(before) { is_sound_but_for(state, id.1) } by {
      owners.needs_one_reshuffle(before, state, id)
    }

    reshuffle.run(edit state, id.1)
  }

  :stale
}

// This puller's parts may be back on offer or closed, and unsent tickets may have moved.
spec fn only_takes_back(before: State, after: State, puller: Puller) -> Bool {
  identical(after.cars, before.cars) and every id: PartId {
    after.parts.row(id) == before.parts.row(id)
      or (is_on_offer(before, id) and is_on_offer(after, id))
      or (before.parts.row(id) is some(:sent(order, holder))
        and holder == puller
        and after.taken_back.row((id.0, id.1, puller))?.order == some(order)
        and not is_wrongly_missing(after, id)
        and (is_on_offer(after, id) or (is_reported(after, id) and not is_rejected(after, id))))
  }
}
