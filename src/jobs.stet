// Takes and cancels jobs, which are sets of parts that all have to come from one car.
import ./change_terms { keeps_orders }
import ./names { Kind, Model, OrderId }
import ./placing { Placement }
import ./refusal { Refusal }
import ./soundness {
  is_sound, jobs_and_other_kinds_hold, jobs_match, jobs_still_match, new_job_agrees, owners_agree,
}
import ./state { Job, State }

const min_kinds = 2
const max_kinds = 10
const max_open_jobs = 200

// A repeat changes nothing, so a job whose reply was lost can be sent again.
pub fn add(edit state: State, id: OrderId, model: Model, listed: [Kind]) -> Placement {
  claim if is_sound(old state) { is_sound(state) }
  claim keeps_orders(old state, state, canceling: none)
  claim if succeeds {
    state.jobs.row(id) is some(job)
      and is_permutation(job.kinds, listed)
      and job.model == model
      and job.stage is not :canceled
  }

  kinds = listed.sorted()
  if not (min_kinds <= kinds.size <= max_kinds) or Set.of(kinds).size != kinds.size {
    fail Refusal.bad_job
  }

  if state.orders.has(id) { fail Refusal.id_in_use }
  if state.jobs.get(id) is some(job) {
    if job.kinds != kinds or job.model != model { fail Refusal.id_in_use }
    if job.stage is :canceled { fail Refusal.id_in_use }
    return :current
  }

  if is_at_limit(state) { fail Refusal.too_many_jobs }
  number = state.next_number()
  state.jobs.insert(id, Job { model, kinds, number, stage: :waiting, remaining: kinds, car: none })
  prove if is_sound(old state) { owners_agree(state) } by { new_job_agrees(old state, state, id) }
  proof jobs_and_other_kinds_hold(old state, state, none)
  :stale
}

pub fn is_at_limit(state: State) -> Bool { open_count(state) >= max_open_jobs }

fn open_count(state: State) -> Int { state.count_jobs_at(:waiting) + state.count_jobs_at(:sent) }

pub fn cancel(edit state: State, id: OrderId) -> Placement {
  claim if is_sound(old state) { is_sound(state) }
  claim succeeds == ((old state).jobs.row(id)?.stage is some(:waiting | :canceled))
  claim if succeeds { state.jobs.row(id)?.stage is some(:canceled) }

  job = state.job(id)
  match job.stage {
    :waiting => state.jobs.put(id, Job { ..job, stage: :canceled })
    :canceled => return :current
    :sent => fail Refusal.in_hand
    :filled => fail Refusal.already_reported
  }

  prove if is_sound(old state) { jobs_match(state) } by {
    jobs_still_match(old state, state, changed: id)
  }

  proof jobs_and_other_kinds_hold(old state, state, none)
  :stale
}
