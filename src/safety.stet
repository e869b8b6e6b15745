// The rules that the store checks after every change. A change that breaks one saves nothing. The
// commands make their own checks, so only a bug gets this far.
import server/saved_state
import ./names { Model, OrderId }
import ./parts { PartId }
import ./state { Job, State }

pub fn check_change(before: State, after: State, edit tx: saved_state.Tx) {
  tx.guard_rule("a ticket is for a part that fits its order", tickets_still_fit(before, after))

  stages_match = after.orders.all_changes(before.orders, (id, _, _) => stage_matches(after, id))
    and after.jobs.all_changes(before.jobs, (id, _, _) => stage_matches(after, id))
    and after.parts.all_changes(before.parts, (_, was, now) => {
      [was?.order(), now?.order()].all(order => stage_matches(after, order else return true))
    })

  tx.guard_rule(
    "an order's stage matches its one ticket, and a job's matches its one car",
    stages_match,
  )
}

// A change to any of the five tables can spoil a fit. But a ticket that has been sent stands,
// whatever then happens to the interchange table.
fn tickets_still_fit(before: State, after: State) -> Bool {
  parts = after.parts
  parts.all_changes(before.parts, (id, _, _) => ticket_fits(after, id))
    and after.interchange.all_changes(before.interchange, ((kind, _), _, _) => {
      tickets_fit(after, parts.all_with_key(it => it.queued, kind).keys())
        and tickets_fit(after, parts.all_by(it => it.reserved).keys().filter(id => id.1 == kind))
    })
    and after.cars.all_changes(before.cars, (id, was, now) => {
      was?.model == now?.model or tickets_fit(after, parts.all().under(id).keys())
    })
    and after.orders.all_changes(before.orders, (id, was, now) => {
      (was?.kind == now?.kind and was?.model == now?.model)
        or tickets_fit(after, parts.all_with_key(it => it.order, id).keys())
    })
    and after.jobs.all_changes(before.jobs, (id, was, now) => {
      (was?.kinds == now?.kinds and was?.model == now?.model)
        or tickets_fit(after, parts.all_with_key(it => it.order, id).keys())
    })
}

fn tickets_fit(state: State, ids: [PartId]) -> Bool { ids.all(id => ticket_fits(state, id)) }

fn ticket_fits(state: State, id: PartId) -> Bool {
  some(:queued(owner) | :reserved(owner) | :sent(owner, _)) = state.parts.get(id) else return true
  if state.jobs.get(owner) is some(job) {
    return job.kinds.has(id.1) and part_fits(state, id, job.model)
  }

  order = state.orders.get(owner) else return false
  id.1 == order.kind and part_fits(state, id, order.model)
}

fn part_fits(state: State, id: PartId, model: Model) -> Bool {
  car = state.cars.get(id.0) else return false
  car.model == model
    or (state.interchange.get((id.1, model)) is some(row) and row.donors.has(car.model))
}

fn stage_matches(state: State, id: OrderId) -> Bool {
  if state.jobs.get(id) is some(job) {
    return not state.orders.has(id) and job_matches(state, id, job)
  }

  order = state.orders.get(id) else return false
  promised = state.parts.all_with_key(it => it.order, id).values()
  match order.stage {
    :unfilled | :canceled => promised.is_empty()
    :queued => promised is [:queued(_)]
    :sent => promised is [:sent(_, _)]
    :filled => promised is [:reported(_, _, :pulled)]
  }
}

fn job_matches(state: State, id: OrderId, job: Job) -> Bool {
  promised = state.parts.all_with_key(it => it.order, id).to_list()
  if not promised.all((((car, _), _)) => car == promised[0].0.0) { return false }

  reserved = promised.count(((_, part)) => part is :reserved(_))
  sent = promised.count(((_, part)) => part is :sent(_, _))
  pulled = promised.count(((_, part)) => part is :reported(_, _, :pulled))
  reserved + sent + pulled == promised.size and match job.stage {
    :waiting => sent == 0
      and pulled < job.kinds.size
      and (reserved == 0 or reserved + pulled == job.kinds.size)
    :sent => sent > 0 and reserved == 0
    :filled => pulled == job.kinds.size
    :canceled => sent == 0 and reserved == 0
  }
}
