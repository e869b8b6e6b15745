// Tells when a new part, fit or date can't matter to the single orders. A *spare* part is one
// that's in stock, with no ticket. An order that has one to fall back on gains nothing by another,
// so what a job would cost the orders stays the same too.
part spares_proof

import ./names { CarId, Kind, Model, OrderId }
import ./parts { PartId }
import ./promises { Orders, donor_model, fits, is_settled, is_shortage, is_waiting }
import ./reshuffle
import ./state { State }

// Of this model's cars that have such a part to spare, the one that would be used first.
fn first_spare(state: State, kind: Kind, donor: Model) -> CarId? {
  claim if result is some(car) { is_spare(state, car, kind, donor) }

  for row in state.cars.all_by(it => it.standing).under(donor) {
    if state.parts.get((row.key(), kind)) is some(:in_stock) { return row.key() }
  }

  none
}

// Whether an order might want this spare part. It has to fit one, and a model's are used in turn.
// The quickest tests come first.
pub fn is_next(state: State, id: PartId, donor: Model) -> Bool {
  claim result or is_unwanted(state, id, donor)

  (car, kind) = id
  if state.orders.all_by(it => it.waiting).under(kind).next() is none { return false }
  if first_spare(state, kind, donor) is some(first) and first != car { return false }
  reshuffle.waiting_orders(state, kind).any(((_, order)) => state.fits(kind, donor, order.model))
}

pub fn is_ordered(state: State, kind: Kind, model: Model) -> Bool {
  claim result or has_no_order(state, kind, model)

  reshuffle.waiting_orders(state, kind).any(((_, order)) => order.model == model)
}

// Whether some spare part fits this model.
pub fn has_spare_for(state: State, kind: Kind, model: Model) -> Bool {
  state.donors(kind, model).any(donor => first_spare(state, kind, donor) is not none)
}
