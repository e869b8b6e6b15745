// Why writing the plan leaves the jobs placed, and the yard sound.
part of placing

// Only these kinds' parts differ, and no order does.
spec fn leaves_orders_and_other_kinds(before: State, after: State, kinds: [Kind]) -> Bool {
  same_yard_but_for_unsent(before, after)
    and identical(after.orders, before.orders)
    and every id: PartId {
      kinds.has(id.1) or after.parts.row(id) == before.parts.row(id)
    }
}

spec fn is_sound_but_for_kinds(state: State, stale: [Kind]) -> Bool {
  is_sound_but_for_queues(state) and every kind: Kind { stale.has(kind) or is_settled(state, kind) }
}

spec fn is_written(state: State, plan: JobPlan) -> Bool {
  every id: PartId { has_planned_ticket(state, plan, id) }
}

spec fn has_planned_ticket(state: State, plan: JobPlan, id: PartId) -> Bool {
  match plan.parts.get(id) {
    some(job) => state.parts.row(id) == some(:reserved(job))
    none => state.parts.row(id) is not some(:reserved(_))
  }
}

proof fn others_need_no_reshuffle(before: State, after: State, stale: [Kind]) {
  require leaves_orders_and_other_kinds(before, after, stale), jobs_are_placed(after)
  claim if is_sound(before) { is_sound_but_for_kinds(after, stale) }

  if is_sound(before) {
    jobs_still_match(before, after, changed: none)
    prove every kind: Kind {
      if not stale.has(kind) { is_settled(after, kind) }
    } by {
      stays_settled(before, after, kind)
    }
  }
}

// A command that has respected the tickets so far still does once the jobs are placed.
pub proof fn still_respects_tickets(start: State, before: State, after: State) {
  require respects_tickets(start, before), same_yard_but_for_unsent(before, after)
  claim respects_tickets(start, after)
}
