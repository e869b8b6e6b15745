// The parts that are to go to the waiting jobs.
import ./names { CarId, OrderId }
import ./parts { PartId }
import ./soundness { can_use, fits, is_on_offer }
import ./state { Job, State }

pub type JobPlan { pub readonly parts: Map<PartId, OrderId> = Map(), placed: Set<OrderId> = Set() }

pub fn JobPlan.new() -> JobPlan { JobPlan {} }

// Like `soundness.jobs_are_placed`, for a plan that hasn't been written yet.
pub spec fn JobPlan.is_feasible(self, state: State) -> Bool {
  every id: PartId {
    if @parts.get(id) is some(owner) {
      is_on_offer(state, id)
        and @placed.has(owner)
        and state.jobs.row(owner) is some(job)
        and can_use(state, job, id)
        and (every kind in job.remaining { @parts.get((id.0, kind)) == some(owner) })
        and every other: PartId {
          if @parts.get(other) == some(owner) { other.0 == id.0 }
        }
    }
  }
}

// A part is *free* if it's on offer, and hasn't gone to a job in this plan.
pub fn JobPlan.is_free(self, state: State, id: PartId) -> Bool {
  state.parts.get(id) is some(part) and part.is_on_offer() and not @parts.has(id)
}

// Whether each part that the job still needs is free on this car, and fits.
pub fn JobPlan.has_room(self, state: State, job: Job, car: CarId) -> Bool {
  claim if result {
    state.cars.row(car) is some(row) and every kind in job.remaining {
      is_on_offer(state, (car, kind))
        and not @parts.has((car, kind))
        and fits(state, kind, row.model, job.model)
    }
  }

  donor = state.cars.get(car) else panic("cars are never removed")
  job.remaining.all(kind => {
    @is_free(state, (car, kind)) and state.fits(kind, donor.model, job.model)
  })
}

pub fn JobPlan.add(edit self, state: State, id: OrderId, job: Job, car: CarId) {
  proved require state.jobs.row(id) == some(job) and job.stage is :waiting
  proved require job.car is none or job.car == some(car)
  proved require @is_feasible(state)
  claim @is_feasible(state)

  // Whatever chose the car, the proofs only rely on this check.
  if not @has_room(state, job, car) { panic("a job's car has all that it needs") }
  if not @placed.add(id) { panic("a job is in the index once") }
  for done, kind in job.remaining {
    invariant every part: PartId {
      @parts.get(part)
        == if part.0 == car and job.remaining[..done].has(part.1) {
          some(id)
        } else {
          (old @parts).get(part)
        }
    }

    @parts[(car, kind)] = id
  }
}
