// The parts that are to go to the waiting jobs.
import ./names { CarId, OrderId }
import ./parts { PartId }
import ./state { Job, State }

pub type JobPlan { pub readonly parts: Map<PartId, OrderId> = Map(), placed: Set<OrderId> = Set() }

pub fn JobPlan.new() -> JobPlan { JobPlan {} }

// A part is *free* if it's on offer, and hasn't gone to a job in this plan.
pub fn JobPlan.is_free(self, state: State, id: PartId) -> Bool {
  state.parts.get(id) is some(part) and part.is_on_offer() and not @parts.has(id)
}

// Whether each part that the job still needs is free on this car, and fits.
pub fn JobPlan.has_room(self, state: State, job: Job, car: CarId) -> Bool {
  donor = state.cars.get(car) else panic("cars are never removed")
  job.remaining.all(kind => {
    @is_free(state, (car, kind)) and state.donors(kind, job.model).has(donor.model)
  })
}

pub fn JobPlan.add(edit self, state: State, id: OrderId, job: Job, car: CarId) {
  // Whatever chose the car, the proofs only rely on this check.
  if not @has_room(state, job, car) { panic("a job's car has all that it needs") }
  if not @placed.add(id) { panic("a job is in the index once") }
  for kind in job.remaining { @parts[(car, kind)] = id }
}
