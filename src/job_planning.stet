// Chooses a car for each waiting job.
import ./job_plan { JobPlan }
import ./names { Model }
import ./state { Job, State }
import ./stock { Stock }

pub fn make_plan(state: State) -> JobPlan {
  var plan = JobPlan(), stock = Stock()
  for (id, job) in state.waiting_jobs() {
    offers = common_donors(state, job)
      .filter_map(donor => stock.first_car(state, plan, donor, job.remaining))
    if offers.min() is some(offer) { plan.add(state, id, job, offer.car) }
  }

  plan
}

// The models on which every part that the job needs would fit.
fn common_donors(state: State, job: Job) -> List<Model> {
  var donors = state.donors(job.remaining[0], job.model)
  for kind in job.remaining[1..] {
    fitting = Set.of(state.donors(kind, job.model))
    donors.retain(donor => fitting.has(donor))
  }

  donors
}
