// What the office loads. Loading the same thing twice is harmless.
import ./change_terms { clears_nothing, has_sent_ticket, keeps_orders, same_parts_but_for_unsent }
import ./names { CarId, Kind, Model, Place }
import ./owners
import ./parts { PartId }
import ./placing { Placement }
import ./refusal { Refusal }
import ./reshuffle
import ./shortcuts
import ./soundness {
  cleared_cars_are_closed, is_on_offer, is_settled, is_sound, is_sound_but_for,
  jobs_and_other_kinds_hold, jobs_are_placed, jobs_stay_placed, leaves_placing, stays_settled,
}
import ./state { Car, Interchange, State }

// These bound the work of one command.
const max_cars = 10_000
const max_parts_per_car = 200
const max_donors = 100

// Adds a car, or corrects one that's already there.
pub fn put_car(edit state: State, id: CarId, model: Model, place: Place) -> Placement {
  claim if is_sound(old state) { is_sound(state) }
  claim keeps_orders(old state, state, canceling: none)
  claim same_parts_but_for_unsent(old state, state, except: none)
  claim clears_nothing(old state, state)
  claim if cleared_cars_are_closed(old state) { cleared_cars_are_closed(state) }
  claim if succeeds {
    state.cars.row(id) is some(car) and car.model == model and car.place == place
  } else {
    identical(state, old state)
  }

  // A standing car can always be corrected, unless that would change its model under a puller.
  claim if (old state).cars.row(id) is some(car) and car.fate is not :cleared {
    fails == (model != car.model and has_sent_ticket(old state, id))
  }

  claim if succeeds and result is :current and jobs_are_placed(old state) {
    jobs_are_placed(state)
  } by {
    jobs_stay_placed(old state, state)
  }

  if not state.cars.has(id) {
    if state.cars.all_by(it => it.standing).count() >= max_cars { fail Refusal.too_many_cars }
    state.cars.insert(id, Car { model, place })
    proof jobs_and_other_kinds_hold(old state, state, none)
    return :current  // It has no parts yet.
  }

  car = state.standing_car(id)
  if model == car.model and place == car.place { return :current }
  is_new_model = model != car.model
  if is_new_model and state.is_in_hand(id) { fail Refusal.in_hand }
  state.cars.put(id, Car { ..car, model, place })
  prove every kind: Kind {
    if is_sound(old state) and (not is_new_model or state.parts.row((id, kind)) is none) {
      is_settled(state, kind)
    }
  } by {
    stays_settled(old state, state, kind)
  }

  if not is_new_model { return :current }  // No ticket depends on where a car stands.
  reshuffle.run_for_car(edit state, id)
  :stale
}

pub fn add_parts(edit state: State, car: CarId, kinds: [Kind]) -> Placement {
  claim if is_sound(old state) {
    is_sound(state) and keeps_orders(old state, state, canceling: none)
  }

  claim only_adds_stock(old state, state)
  claim if jobs_are_placed(old state) { jobs_are_placed(state) } by {
    jobs_stay_placed(old state, state)
  }

  claim if every kind in kinds { (old state).parts.row((car, kind)) is not none } {
    identical(state, old state) and (fails or result is :current)
  }

  donor = state.standing_car(car).model
  if kinds.all(kind => state.parts.has((car, kind))) { return :current }
  var is_any_wanted = false
  for kind in kinds {
    invariant if is_sound(old state) {
      is_sound(state) and keeps_orders(old state, state, canceling: none)
    }

    invariant leaves_placing(old state, state)

    // A known part is left as it is, or loading an old list would bring back a missing one.
    if state.parts.has((car, kind)) { continue }
    if state.parts.count_under(car) >= max_parts_per_car { fail Refusal.too_many_parts }
    spec before = state
    state.parts.insert((car, kind), :in_stock)
    proof owners.nobody_is_affected(before, state)
    proof jobs_and_other_kinds_hold(before, state, kind)
    prove if is_sound(before) { is_sound_but_for(state, kind) }
    if shortcuts.is_wanted(state, (car, kind), donor) {
      reshuffle.run(edit state, kind)
      is_any_wanted = true
    } else {
      prove if is_sound(before) { is_settled(state, kind) } by {
        shortcuts.unwanted_part_stays_settled(before, state, (car, kind), donor)
      }
    }
  }

  shortcuts.after_parts(state, car, is_any_wanted)
}

// Parts may have come on offer on standing cars, and unsent tickets may have moved.
spec fn only_adds_stock(before: State, after: State) -> Bool {
  identical(after.cars, before.cars) and every id: PartId {
    after.parts.row(id) == before.parts.row(id)
      or (is_on_offer(after, id)
        and if before.parts.row(id) is none {
          before.cars.row(id.0) is some(car) and car.fate is not :cleared
        } else {
          is_on_offer(before, id)
        })
  }
}

// Removes a part that was loaded by mistake, or sold some other way.
pub fn drop_part(edit state: State, car: CarId, kind: Kind) -> Placement {
  claim if is_sound(old state) { is_sound(state) }
  claim keeps_orders(old state, state, canceling: none)

  match state.parts.get((car, kind)) else fail Refusal.no_such_part {
    :in_stock | :queued(_) | :reserved(_) => state.parts.remove((car, kind))
    :sent(_, _) => fail Refusal.in_hand
    :reported(_, _, _) | :surplus(_, _) | :rejected(_, _) => fail Refusal.already_reported
  }

  proof owners.nobody_is_affected(old state, state)
  proof jobs_and_other_kinds_hold(old state, state, kind)
  reshuffle.run(edit state, kind)
  :stale
}

// Records that the donor's part fits the model.
pub fn add_fit(edit state: State, kind: Kind, donor: Model, model: Model) -> Placement {
  claim if is_sound(old state) { is_sound(state) }
  claim keeps_orders(old state, state, canceling: none)
  claim if jobs_are_placed(old state) { jobs_are_placed(state) }

  if state.fits(kind, donor, model) { return :current }
  var donors = state.other_donors(kind, model)
  if donors.size >= max_donors { fail Refusal.too_many_donors }
  supply = shortcuts.supply(state, kind, model)
  donors.push(donor)
  state.interchange.put((kind, model), Interchange { donors })
  proof jobs_and_other_kinds_hold(old state, state, kind)
  prove if is_sound(old state) and supply is :unordered { is_settled(state, kind) } by {
    shortcuts.unordered_fit_stays_settled(old state, state, kind, model)
  }

  if supply is not :unordered { reshuffle.run(edit state, kind) }
  shortcuts.after_fit(state, kind, donor, model, was: supply)
}

pub fn remove_fit(edit state: State, kind: Kind, donor: Model, model: Model) -> Placement {
  claim if is_sound(old state) { is_sound(state) }
  claim keeps_orders(old state, state, canceling: none)

  var donors = state.other_donors(kind, model)
  _ = donors.remove(donors.find(donor) else fail Refusal.no_such_fit)
  if donors.is_empty() {
    state.interchange.remove((kind, model))
  } else {
    state.interchange.put((kind, model), Interchange { donors })
  }

  proof jobs_and_other_kinds_hold(old state, state, kind)
  reshuffle.run(edit state, kind)
  :stale
}
