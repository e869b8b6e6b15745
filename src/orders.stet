// Takes and cancels customers' orders.
import ./change_terms { keeps_orders }
import ./names { Kind, Model, OrderId }
import ./placing { Placement }
import ./refusal { Refusal }
import ./reshuffle
import ./shortcuts
import ./soundness { is_sound, is_sound_but_for, jobs_and_other_kinds_hold, jobs_are_placed }
import ./state { Order, State }

// This bounds the work of a reshuffle, and the list of unfilled orders.
const max_open_orders = 5_000

// A repeat changes nothing, so an order whose reply was lost can be sent again.
pub fn place(edit state: State, id: OrderId, kind: Kind, model: Model) -> Placement {
  claim if is_sound(old state) { is_sound(state) }
  claim keeps_orders(old state, state, canceling: none)
  claim if succeeds {
    state.orders.row(id) is some(order)
      and order.kind == kind
      and order.model == model
      and order.stage is not :canceled
  }

  claim if jobs_are_placed(old state) { jobs_are_placed(state) }

  if state.jobs.has(id) { fail Refusal.id_in_use }
  if state.orders.get(id) is some(order) {
    if order.kind != kind or order.model != model { fail Refusal.id_in_use }
    if order.stage is :canceled { fail Refusal.id_in_use }
    return :current
  }

  if is_at_limit(state) { fail Refusal.too_many_orders }
  state.orders.insert(id, Order { kind, model, number: state.next_number(), stage: :unfilled })
  proof jobs_and_other_kinds_hold(old state, state, kind)
  prove if is_sound(old state) { is_sound_but_for(state, kind) }
  reshuffle.run(edit state, kind)
  shortcuts.after_order(state, id)
}

pub fn is_at_limit(state: State) -> Bool { open_count(state) >= max_open_orders }

// Sent orders count, since each may have to wait again.
fn open_count(state: State) -> Int {
  state.count_orders_at(:unfilled) + state.count_orders_at(:queued) + state.count_orders_at(:sent)
}

pub fn cancel(edit state: State, id: OrderId) -> Placement {
  claim if is_sound(old state) { is_sound(state) }
  claim keeps_orders(old state, state, canceling: id)

  order = state.order(id)
  match order.stage {
    :unfilled | :queued => state.set_stage(id, :canceled)
    :canceled => return :current
    :sent => fail Refusal.in_hand
    :filled => fail Refusal.already_reported
  }

  proof jobs_and_other_kinds_hold(old state, state, order.kind)
  reshuffle.run(edit state, order.kind)
  :stale
}
