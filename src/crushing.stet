// Sets the dates for crushing, and clears cars for the crusher.
import time
import ./guarantees {
  cleared_cars_are_closed, has_open_ticket, is_cleared, is_due, keeps_orders, only_moves_unsent,
  respects_clearing,
}
import ./names { CarId }
import ./parts { PartId }
import ./promises { is_sound, others_stay_settled }
import ./rejection { Rejection }
import ./reshuffle
import ./state { Car, Fate, State }

// With no date, the car is kept. Unsent tickets move toward the cars that will be crushed first.
pub fn schedule(edit state: State, id: CarId, date: time.Date?) {
  claim if is_sound(old state) {
    is_sound(state) and keeps_orders(old state, state, canceling: none)
  }

  claim only_moves_unsent(old state, state, except: none)
  claim respects_clearing(old state, state)
  claim if cleared_cars_are_closed(old state) { cleared_cars_are_closed(state) }

  fate: Fate = if date is some(day) { :scheduled(day) } else { :kept }
  state.cars.put(id, Car { ..state.standing_car(id), fate })
  proof others_stay_settled(old state, state, none)
  reshuffle.run_for_car(edit state, id)
}

// This is final, though it can be repeated. The car's row stays, so that it can't be loaded again.
pub fn clear(edit state: State, id: CarId, today: time.Date) {
  claim if is_sound(old state) { is_sound(state) }
  claim if cleared_cars_are_closed(old state) { cleared_cars_are_closed(state) }

  claim succeeds
    == (is_cleared(old state, id)
      or (is_due(old state, id, today) and not has_open_ticket(old state, id)))
  claim if succeeds { is_cleared(state, id) } else { identical(state, old state) }

  // Nothing is lost but this car's unsold parts.
  claim identical(state.orders, (old state).orders)
  claim identical(state.interchange, (old state).interchange)
  claim every car: CarId {
    car == id or state.cars.row(car) == (old state).cars.row(car)
  }

  claim every part: PartId {
    state.parts.row(part) == (old state).parts.row(part)
      or (part.0 == id
        and (old state).parts.row(part) is some(:in_stock)
        and state.parts.row(part) is none)
  }

  car = state.car(id)
  match car.fate {
    :cleared => return
    :kept => fail Rejection.not_due
    :scheduled(date) => if today < date { fail Rejection.not_due }
  }

  // No order has the parts that go with the car, so there's nothing to reshuffle.
  if state.open_ticket_count(id) > 0 { fail Rejection.open_tickets }
  for part in state.parts.all().under(id).keys() {
    if state.parts.get(part) is some(:in_stock) { state.parts.remove(part) }
  }

  state.cars.put(id, Car { ..car, fate: :cleared })
  proof others_stay_settled(old state, state, none)
}
