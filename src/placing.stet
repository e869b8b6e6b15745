// Places the waiting jobs afresh. A job ties its kinds of part together, so one change may move any
// job. Only the tickets that differ are written, and only their kinds are reshuffled.
part placing_proof

import ./change_terms { respects_tickets, same_yard_but_for_unsent }
import ./job_plan { JobPlan }
import ./job_planning
import ./names { Kind }
import ./parts { PartId }
import ./reshuffle
import ./soundness {
  is_settled, is_sound, is_sound_but_for_queues, jobs_are_placed, jobs_still_match, no_job_waits,
  stays_settled,
}
import ./state { State }

// Whether a command has left the jobs where `run` would place them. Each command that writes
// returns one, and commands.stet acts on it.
pub type Placement = current | stale

pub fn run(edit state: State) {
  // It never touches a ticket in a puller's hands, or a part that has been reported.
  claim same_yard_but_for_unsent(old state, state)
  claim jobs_are_placed(state)
  claim if is_sound(old state) { is_sound(state) }
  claim if no_job_waits(old state) { identical(state, old state) }

  plan = job_planning.make_plan(state)
  stale = write_plan(edit state, plan)
  proof others_need_no_reshuffle(old state, state, stale)
  for done, kind in stale {
    invariant if is_sound(old state) { is_sound_but_for_kinds(state, stale[done..]) }

    reshuffle.run(edit state, kind)
  }
}

// Returns the kinds whose parts it changed.
fn write_plan(edit state: State, plan: JobPlan) -> List<Kind> {
  proved require plan.is_feasible(state)
  claim leaves_orders_and_other_kinds(old state, state, result) and is_written(state, plan)
  claim if no_job_waits(old state) { result.is_empty() and identical(state, old state) }

  var stale = List<Kind>()
  reserved = state.parts.all_by(it => it.reserved).keys()
  for done, id in reserved {
    invariant leaves_orders_and_other_kinds(old state, state, stale)
    invariant if no_job_waits(old state) { stale.is_empty() and identical(state, old state) }
    invariant every other: PartId {
      if state.parts.row(other) is some(:reserved(_)) {
        plan.parts.has(other) or reserved[done..].has(other)
      }
    }

    if plan.parts.has(id) { continue }
    state.parts.put(id, :in_stock)
    stale.push_unique(id.1)
  }

  for id, job in plan.parts {
    invariant leaves_orders_and_other_kinds(old state, state, stale)
    invariant every other: PartId { _rest.has(other) or has_planned_ticket(state, plan, other) }

    if state.parts.get(id) == some(:reserved(job)) { continue }
    state.parts.put(id, :reserved(job))
    stale.push_unique(id.1)
  }

  stale
}
