// Chooses a car for each waiting job.
import ./job_plan { JobPlan }
import ./names { CarId, Kind, Model }
import ./rivals { Rivals }
import ./state { Job, State }
import ./stock { Stock }
import ./turns { Turn }

type Search { jobs: List<Job>, stock: Stock = Stock(), rivals: Map<Kind, Rivals> = Map() }

// The least of these is the best.
data Candidate { orders_lost: Int, turn: Turn, donor: Model }
Candidate is Ordered

// Started jobs go first, ahead of any order.
pub fn make_plan(state: State) -> JobPlan {
  claim result.is_feasible(state)

  waiting = state.waiting_jobs()
  var plan = JobPlan()
  for (id, job) in waiting {
    if job.car is some(car) and plan.has_room(state, job, car) { plan.add(state, id, job, car) }
  }

  unstarted = waiting.filter(((_, job)) => job.car is none)
  var search = Search { jobs: unstarted.map(((_, job)) => job) }
  for (id, job) in unstarted {
    if search.take_car(state, plan, job) is some(car) { plan.add(state, id, job, car) }
  }

  plan
}

// The jobs have to come oldest first. To the orders, all of a model's cars are alike, so only its
// first is a candidate.
fn Search.take_car(edit self, state: State, plan: JobPlan, job: Job) -> CarId? {
  var candidates = List<Candidate>(), to_beat: Turn? = none
  for donor in common_donors(state, job) {
    turn = @stock.first_car(state, plan, donor, job.remaining, to_beat) else continue
    orders_lost = @orders_lost(state, plan, job, donor) else continue
    candidates.push(Candidate { orders_lost, turn, donor })
    if orders_lost == 0 { to_beat = turn }
  }

  best = try candidates.min()
  for kind in job.remaining { @rivals[kind].remove_part(best.donor) }
  best.turn.car
}

// How many fewer orders could be covered if the job took its parts from this model. It's none if
// fewer of the older ones could.
fn Search.orders_lost(edit self, state: State, plan: JobPlan, job: Job, donor: Model) -> Int? {
  var count = 0
  for kind in job.remaining {
    edit rivals = @rivals.get_or_insert_by(kind, () => {
      models =
        @jobs.filter_map(other => if other.remaining.has(kind) { some(other.model) } else { none })
      Rivals(state, plan, edit @stock, kind, models)
    })

    rivals.advance_to(job.number)
    match rivals.cost(donor) {
      :nothing => {}
      :newer_order => count += 1
      :older_order => return none
    }
  }

  count
}

// The models on which every part that the job needs would fit.
pub fn common_donors(state: State, job: Job) -> List<Model> {
  var donors = state.donors(job.remaining[0], job.model)
  for kind in job.remaining[1..] {
    fitting = Set.of(state.donors(kind, job.model))
    donors.retain(donor => fitting.has(donor))
  }

  donors
}
