// Keeps a ticket's *owner*, which is an order or a job, up to date as it's sent or closed.
part owners_proof

import ./change_terms { keeps_orders }
import ./names { CarId, Kind, OrderId }
import ./parts { Part, PartId }
import ./soundness {
  cleared_cars_are_closed, is_all_on, is_held_for, is_pulled_for, is_sound, is_sound_but_for,
  is_waiting, job_matches, jobs_and_other_kinds_hold, jobs_still_match, late_reports_stand,
  owners_agree, tickets_match,
}
import ./state { Job, JobStage, Order, Stage, State }

// Writes a part whose ticket has been sent, reported or taken back, or that was pulled late or
// rejected.
pub fn put_part(edit state: State, id: PartId, owner: OrderId, part: Part) {
  proved require is_for(part, owner)
  claim is_put(old state, state, id, owner, part) and only_part_differs(old state, state, id)
  claim if owners_agree(old state) and can_put(old state, id, owner, part) {
    stays_agreed(old state, state, id.1)
  } by {
    owners_still_agree(old state, state, id, owner, part)
  }

  state.parts.put(id, part)
  if state.jobs.has(owner) {
    state.jobs.put(owner, updated_job(state, owner, id.0))
  } else {
    state.set_stage(owner, order_stage(part))
  }
}

fn order_stage(part: Part) -> Stage {
  match part {
    :sent(_, _) => :sent
    :reported(_, _, :pulled) => :filled
    else => :unfilled
  }
}

// A job's stage depends on all of its parts.
fn updated_job(state: State, id: OrderId, car: CarId) -> Job {
  claim state.jobs.row(id) is some(was) and is_updated(state, id, car, was, result)

  job = state.job(id)
  remaining = job.kinds.filter(kind => not has_pulled(state, id, (car, kind)))
  is_started = job.kinds.any(kind => has_pulled(state, id, (car, kind)))
  is_sent =
    job.kinds.any(kind => state.parts.get((car, kind)) is some(:sent(owner, _)) and owner == id)
  stage: JobStage = match job.stage {
    :canceled => :canceled
    _ if is_sent => :sent
    _ if remaining.is_empty() => :filled
    else => :waiting
  }

  Job { ..job, stage, remaining, car: if is_sent or is_started { car } else { none } }
}

fn has_pulled(state: State, job: OrderId, id: PartId) -> Bool {
  state.parts.get(id) is some(:reported(owner, _, :pulled)) and owner == job
}
