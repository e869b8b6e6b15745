// Sets the dates for crushing, and clears cars for the crusher.
part crushing_proof

import time
import ./change_terms {
  clears_nothing, has_open_ticket, has_sent_ticket, is_cleared, is_due, keeps_covered,
  keeps_jobs_queued, keeps_orders, respects_clearing, same_orders_but_for_unsent,
  same_parts_but_for_unsent,
}
import ./names { CarId, Kind, OrderId }
import ./owners
import ./parts { PartId }
import ./placing { Placement }
import ./refusal { Refusal }
import ./reshuffle
import ./shortcuts
import ./soundness {
  Plan, can_spare, can_spare_part, cleared_cars_are_closed, covered, does_without,
  has_distinct_numbers, is_at, is_left, is_on_offer, is_sound, is_waiting,
  jobs_and_other_kinds_hold, jobs_are_placed, jobs_stay_placed, leaves_placing, no_job_waits,
  no_plan_does_better,
}
import ./state { Car, Fate, State }

// With no date, the car is kept. Unsent tickets move toward the cars that will be crushed first.
pub fn schedule(edit state: State, id: CarId, date: time.Date?) -> Placement {
  claim if is_sound(old state) {
    is_sound(state) and keeps_orders(old state, state, canceling: none)
  }

  claim same_parts_but_for_unsent(old state, state, except: none)
  claim clears_nothing(old state, state)
  claim if cleared_cars_are_closed(old state) { cleared_cars_are_closed(state) }
  claim if jobs_are_placed(old state) { jobs_are_placed(state) } by {
    jobs_stay_placed(old state, state)
  }

  claim if has_date(old state, id, date) {
    identical(state, old state) and (fails or result is :current)
  }

  fate: Fate = if date is some(day) { :scheduled(day) } else { :kept }
  car = state.standing_car(id)
  if fate == car.fate { return :current }
  state.cars.put(id, Car { ..car, fate })
  proof owners.nobody_is_affected(old state, state)
  proof jobs_and_other_kinds_hold(old state, state, none)
  for (part_id, part) in state.parts.all().under(id).to_list() {
    invariant if is_sound(old state) { is_sound(state) }
    invariant leaves_placing(old state, state)

    if shortcuts.date_matters(state, part_id, part, car.model) {
      reshuffle.run(edit state, part_id.1)
    }
  }

  shortcuts.after_date(state, id)
}

pub spec fn has_date(state: State, id: CarId, date: time.Date?) -> Bool {
  match state.cars.row(id)?.fate {
    some(:kept) => date is none
    some(:scheduled(day)) => date == some(day)
    some(:cleared) | none => false
  }
}

// This is final, though it can be repeated. The car's row stays, so that it can't be loaded again.
pub fn clear(edit state: State, id: CarId, today: time.Date) -> Placement {
  claim if is_sound(old state) { is_sound(state) }
  claim if cleared_cars_are_closed(old state) { cleared_cars_are_closed(state) }
  claim respects_clearing(old state, state)
  claim if jobs_are_placed(old state) { jobs_are_placed(state) }
  claim if succeeds { result is :current }

  // While no job waits, a due car is only refused for a sent ticket, or if no plan at all can do
  // without it.
  claim if succeeds { is_cleared(old state, id) or is_due(old state, id, today) }
  claim if fails {
    not is_cleared(old state, id)
      and (not is_due(old state, id, today)
        or has_sent_ticket(old state, id)
        or not no_job_waits(old state)
        or (has_open_ticket(old state, id)
          and not (is_sound(old state) and can_spare(old state, id))))
  }

  claim if succeeds { is_cleared(state, id) and keeps_covered(old state, state) }
  claim if fails or is_cleared(old state, id) { identical(state, old state) }
  claim only_loses_stock(old state, state, id)

  car = state.car(id)
  match car.fate {
    :cleared => return :current
    :kept => fail Refusal.not_due
    :scheduled(date) => if today < date { fail Refusal.not_due }
  }

  if state.is_in_hand(id) { fail Refusal.open_tickets }

  // Whether the car can go depends on where the jobs would then be, so this is the one command that
  // has to try a placing. It does so in a copy, which shares its rows, so a refusal changes
  // nothing.
  var trial = copy state
  remove_stock(edit trial, id)
  placing.run(edit trial)
  if not (orders_stay_queued(state, trial) and jobs_stay_queued(state, trial)) {
    fail Refusal.open_tickets
  }

  state = trial
  spec stripped = state
  state.cars.put(id, Car { ..car, fate: :cleared })
  proof jobs_and_other_kinds_hold(stripped, state, none)
  :current  // The trial has placed them.
}

// Nothing is lost but this car's unsold parts, though unsent tickets may have moved.
pub spec fn only_loses_stock(before: State, after: State, car: CarId) -> Bool {
  keeps_orders(before, after, canceling: none)
    and same_orders_but_for_unsent(before, after)
    and identical(after.interchange, before.interchange)
    and (every other: CarId {
      other == car or after.cars.row(other) == before.cars.row(other)
    })
    and every id: PartId {
      after.parts.row(id) == before.parts.row(id)
        or (is_on_offer(before, id)
          and (is_on_offer(after, id) or (id.0 == car and after.parts.row(id) is none)))
    }
}

fn orders_stay_queued(before: State, after: State) -> Bool {
  claim if same_orders_but_for_unsent(before, after) { result == keeps_covered(before, after) }

  after.unfilled_orders().all(((id, _)) => before.orders.get(id)?.stage is not some(:queued))
}

fn jobs_stay_queued(before: State, after: State) -> Bool {
  claim result == keeps_jobs_queued(before, after)

  before.parts.all_by(it => it.reserved).to_list().all(((_, part)) => {
    part is :reserved(job) and after.reserved_car(job) is not none
  })
}

fn remove_stock(edit state: State, car: CarId) {
  claim if is_sound(old state) { is_sound(state) }
  claim only_loses_stock(old state, state, car)
  claim every kind: Kind { not is_on_offer(state, (car, kind)) }
  claim if no_job_waits(old state) { no_job_waits(state) }

  spec is_spare =
    not has_open_ticket(old state, car) or (is_sound(old state) and can_spare(old state, car))
  claim if is_spare { keeps_covered(old state, state) }

  ids = state.parts.all().under(car).keys()
  for done, id in ids {
    invariant if is_sound(old state) { is_sound(state) }
    invariant only_loses_stock(old state, state, car)
    invariant if is_spare { keeps_covered(old state, state) }
    invariant every kind: Kind {
      if is_on_offer(state, (car, kind)) {
        ids[done..].has((car, kind)) and is_untouched(old state, state, kind)
      }
    }

    spec before = state
    match state.parts.get(id) {
      some(:in_stock | :reserved(_)) => {
        state.parts.remove(id)
        proof jobs_and_other_kinds_hold(before, state, none)
      }
      some(:queued(_)) => {
        proof plans_carry_over(old state, state, id)
        remove_queued(edit state, id)
      }
      some(:sent(_, _) | :reported(_, _, _) | :surplus(_, _) | :rejected(_, _)) | none => {}
    }
  }
}

// A reshuffle favors the same orders as before, so it covers them all again if any plan can.
fn remove_queued(edit state: State, id: PartId) {
  proved require is_left(state, id)
  claim if is_sound(old state) { is_sound(state) }
  claim only_loses_part(old state, state, id)
  claim if is_sound(old state) and can_spare_part(old state, id) { keeps_covered(old state, state) }

  state.parts.remove(id)
  proof owners.nobody_is_affected(old state, state)
  proof jobs_and_other_kinds_hold(old state, state, id.1)
  prove if is_sound(old state) { soundness.is_sound_but_for(state, id.1) }
  reshuffle.run(edit state, id.1)
  prove if is_sound(old state) and can_spare_part(old state, id) {
    keeps_covered(old state, state)
  } by {
    reshuffle_keeps_covered(old state, state, id)
  }
}
