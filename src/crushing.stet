// Sets the dates for crushing, and clears cars for the crusher.
import time
import ./guarantees {
  cleared_cars_are_closed, has_open_ticket, has_sent_ticket, is_cleared, is_due, keeps_covered,
  keeps_orders, only_moves_unsent, respects_clearing,
}
import ./names { CarId }
import ./parts { PartId }
import ./promises { can_spare, is_sound, is_unsent, others_stay_settled }
import ./rejection { Rejection }
import ./reshuffle
import ./state { Car, Fate, State }

// With no date, the car is kept. Unsent tickets move toward the cars that will be crushed first.
pub fn schedule(edit state: State, id: CarId, date: time.Date?) {
  claim if is_sound(old state) {
    is_sound(state) and keeps_orders(old state, state, canceling: none)
  }

  claim only_moves_unsent(old state, state, except: none)
  claim respects_clearing(old state, state)
  claim if cleared_cars_are_closed(old state) { cleared_cars_are_closed(state) }

  fate: Fate = if date is some(day) { :scheduled(day) } else { :kept }
  state.cars.put(id, Car { ..state.standing_car(id), fate })
  proof others_stay_settled(old state, state, none)
  reshuffle.run_for_car(edit state, id)
}

// This is final, though it can be repeated. The car's row stays, so that it can't be loaded again.
pub fn clear(edit state: State, id: CarId, today: time.Date) {
  claim if is_sound(old state) { is_sound(state) }
  claim if cleared_cars_are_closed(old state) { cleared_cars_are_closed(state) }
  claim respects_clearing(old state, state)

  claim if succeeds { is_cleared(old state, id) or is_due(old state, id, today) }
  claim if fails {
    not is_cleared(old state, id)
      and (not is_due(old state, id, today)
        or has_sent_ticket(old state, id)
        or (has_open_ticket(old state, id)
          and not (is_sound(old state) and can_spare(old state, id))))
  }

  claim if succeeds { is_cleared(state, id) and keeps_covered(old state, state) }

  // If a ticket can't be moved, the store discards the draft. Other refusals come before any edit.
  claim if not is_due(old state, id, today) or has_sent_ticket(old state, id) {
    identical(state, old state)
  }

  // Nothing is lost but this car's unsold parts.
  claim keeps_orders(old state, state, canceling: none)
  claim identical(state.interchange, (old state).interchange)
  claim every car: CarId {
    car == id or state.cars.row(car) == (old state).cars.row(car)
  }

  claim every part: PartId {
    state.parts.row(part) == (old state).parts.row(part)
      or (is_unsent(old state, part) and is_unsent(state, part))
      or (part.0 == id and is_unsent(old state, part) and state.parts.row(part) is none)
  }

  car = state.car(id)
  match car.fate {
    :cleared => return
    :kept => fail Rejection.not_due
    :scheduled(date) => if today < date { fail Rejection.not_due }
  }

  if state.is_in_hand(id) { fail Rejection.open_tickets }
  remove_stock(edit state, id)
  state.cars.put(id, Car { ..car, fate: :cleared })
}

// Fails if that costs an order its part.
fn remove_stock(edit state: State, car: CarId) {
  for id in state.parts.all().under(car).keys() {
    match state.parts.get(id) {
      some(:in_stock) => state.parts.remove(id)
      some(:queued(_)) => remove_queued(edit state, id)
      else => {}
    }
  }
}

// A reshuffle favors the same orders as before, so it covers them all again if any plan can.
fn remove_queued(edit state: State, id: PartId) {
  waiting = state.orders.all_by(it => it.waiting).under(id.1).to_list()
  state.parts.remove(id)
  reshuffle.run(edit state, id.1)
  for (order, was) in waiting {
    if was.stage is :queued and state.order(order).stage is not :queued {
      fail Rejection.open_tickets
    }
  }
}
