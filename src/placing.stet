// Places the waiting jobs afresh. A job ties its kinds of part together, so any change may move any
// job. Only the tickets that differ are written, and only their kinds are reshuffled.
import ./job_planning
import ./names { Kind }
import ./reshuffle
import ./state { State }

pub fn run(edit state: State) {
  plan = job_planning.make_plan(state)
  var stale = Set<Kind>()
  for id in state.parts.all_by(it => it.reserved).keys() {
    if plan.parts.has(id) { continue }
    state.parts.put(id, :in_stock)
    stale.add(id.1)
  }

  for id, job in plan.parts {
    if state.parts.get(id) == some(:reserved(job)) { continue }
    state.parts.put(id, :reserved(job))
    stale.add(id.1)
  }

  for kind in stale { reshuffle.run(edit state, kind) }
}
