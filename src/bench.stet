// Rejects the pulled parts that fail their test on the bench.
import ./jobs
import ./late
import ./orders
import ./owners
import ./parts { PartId }
import ./placing
import ./rejection { Rejection }
import ./reshuffle
import ./state { State }
import ./names { OrderId, Puller }

// A repeat changes nothing, so it can't undo the replacement.
pub fn reject(edit state: State, id: PartId) {
  match state.parts.get(id) else fail Rejection.no_such_part {
    :reported(owner, puller, :pulled) => {
      check_limit(state, owner)
      reopen(edit state, id, owner, puller)
      placing.run(edit state)
    }
    :surplus(order, puller) => state.parts.put(id, :rejected(order, puller))
    :rejected(_, _) => {}
    :in_stock | :queued(_) | :reserved(_) | :sent(_, _) | :reported(_, _, :damaged | :missing) =>
      fail Rejection.not_pulled
  }
}

// A job that isn't filled is open already, or stays canceled.
fn check_limit(state: State, owner: OrderId) {
  if state.jobs.get(owner) is some(job) {
    if job.stage is :filled and jobs.is_at_limit(state) { fail Rejection.too_many_jobs }
  } else if orders.is_at_limit(state) {
    fail Rejection.too_many_orders
  }
}

// The order or job needs this kind of part again, in its old place in the line.
fn reopen(edit state: State, id: PartId, owner: OrderId, puller: Puller) {
  late.keep_receipts(edit state, id)
  owners.put_part(edit state, id, owner, :rejected(owner, puller))
  reshuffle.run(edit state, id.1)
}
