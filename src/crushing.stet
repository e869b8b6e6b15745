// Sets the dates for crushing, and clears cars for the crusher.
import time
import ./names { CarId }
import ./rejection { Rejection }
import ./reshuffle
import ./state { Car, Fate, State }

// With no date, the car is kept. Unsent tickets move toward the cars that will be crushed first.
pub fn schedule(edit state: State, id: CarId, date: time.Date?) {
  fate: Fate = if date is some(day) { :scheduled(day) } else { :kept }
  state.cars.put(id, Car { ..state.standing_car(id), fate })
  for (_, kind) in state.parts.all().under(id).keys() { reshuffle.run(edit state, kind) }
}

// This is final, though it can be repeated. The car's row stays, so that it can't be loaded again.
pub fn clear(edit state: State, id: CarId, today: time.Date) {
  car = state.car(id)
  match car.fate {
    :cleared => return
    :kept => fail Rejection.not_due
    :scheduled(date) => if today < date { fail Rejection.not_due }
  }

  // No order has the parts that go with the car, so there's nothing to reshuffle.
  if state.open_ticket_count(id) > 0 { fail Rejection.open_tickets }
  for part in state.parts.all().under(id).keys() {
    if state.parts.get(part) is some(:in_stock) { state.parts.remove(part) }
  }

  state.cars.put(id, Car { ..car, fate: :cleared })
}
