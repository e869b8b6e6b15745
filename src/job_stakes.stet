// Tells whether a waiting job has a stake in a change to the yard. A job's car depends on which
// cars could supply it, on what each would cost the single orders, and only then on crush dates.
// spares.stet tells when those costs stay the same.
import ./job_plan { JobPlan }
import ./job_planning
import ./names { CarId, Kind, Model }
import ./planning { Offer }
import ./state { State }

// Whether this car has all that some job needs.
pub fn in_car(state: State, car: CarId) -> Bool {
  state.waiting_jobs().any(((_, job)) => JobPlan().has_room(state, job, car))
}

// Whether some job needs this row of the interchange table, and has all the others for that donor.
pub fn in_fit(state: State, kind: Kind, donor: Model, model: Model) -> Bool {
  state.waiting_jobs().any(((_, job)) => {
    job.model == model
      and job.remaining.has(kind)
      and job_planning.common_donors(state, job).has(donor)
  })
}

// Whether some job is on this car, or could be and has one that's now to be crushed later.
pub fn in_date(state: State, car: CarId) -> Bool {
  state.waiting_jobs().any(((id, job)) => {
    JobPlan().has_room(state, job, car)
      and state.reserved_car(id) is some(own)
      and offer(state, car) <= offer(state, own)
  })
}

// These sort as the index of standing cars does.
fn offer(state: State, id: CarId) -> Offer {
  car = state.cars.get(id) else panic("cars are never removed")
  last_day = if car.fate is :scheduled(date) { date.day_number() } else { Int.max_value() }
  Offer { last_day, car: id }
}
