// The rules that the store checks after every change. A change that breaks one saves nothing. The
// commands make their own checks, so only a bug gets this far.
import server/saved_state
import ./names { OrderId }
import ./parts { PartId }
import ./state { State }

pub fn check_change(before: State, after: State, edit tx: saved_state.Tx) {
  tx.guard_rule("a ticket is for a part that fits its order", tickets_still_fit(before, after))

  stages_match = after.orders.all_changes(before.orders, (id, _, _) => stage_matches(after, id))
    and after.parts.all_changes(before.parts, (_, was, now) => {
      [was?.order(), now?.order()].all(order => stage_matches(after, order else return true))
    })

  tx.guard_rule("an order's stage matches its one ticket", stages_match)
}

// A change to any of the four tables can spoil a fit. But a ticket that has been sent stands,
// whatever then happens to the interchange table.
fn tickets_still_fit(before: State, after: State) -> Bool {
  parts = after.parts
  parts.all_changes(before.parts, (id, _, _) => ticket_fits(after, id))
    and after.interchange.all_changes(before.interchange, ((kind, _), _, _) => {
      tickets_fit(after, parts.all_with_key(it => it.queued, kind).keys())
    })
    and after.cars.all_changes(before.cars, (id, was, now) => {
      was?.model == now?.model or tickets_fit(after, parts.all().under(id).keys())
    })
    and after.orders.all_changes(before.orders, (id, was, now) => {
      (was?.kind == now?.kind and was?.model == now?.model)
        or tickets_fit(after, parts.all_with_key(it => it.order, id).keys())
    })
}

fn tickets_fit(state: State, ids: [PartId]) -> Bool { ids.all(id => ticket_fits(state, id)) }

fn ticket_fits(state: State, id: PartId) -> Bool {
  some(:queued(order_id) | :sent(order_id, _)) = state.parts.get(id) else return true
  order = state.orders.get(order_id) else return false
  car = state.cars.get(id.0) else return false
  id.1 == order.kind
    and (car.model == order.model
      or (state.interchange.get((order.kind, order.model)) is some(row)
        and row.donors.has(car.model)))
}

fn stage_matches(state: State, id: OrderId) -> Bool {
  order = state.orders.get(id) else return false
  promised = state.parts.all_with_key(it => it.order, id).values()
  match order.stage {
    :unfilled | :canceled => promised.is_empty()
    :queued => promised is [:queued(_)]
    :sent => promised is [:sent(_, _)]
    :filled => promised is [:reported(_, _, :pulled)]
  }
}
