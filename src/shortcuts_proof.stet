// Why a new part or fit that no order wants needs no reshuffle.
part of shortcuts

// The car is a standing one of this model, and has such a part to spare.
pub spec fn is_spare(state: State, car: CarId, kind: Kind, donor: Model) -> Bool {
  state.parts.row((car, kind)) is some(:in_stock) and donor_model(state, car, kind) == some(donor)
}

// This model's part fits no waiting order.
pub spec fn fits_no_order(state: State, kind: Kind, donor: Model) -> Bool {
  every id: OrderId {
    if state.orders.row(id) is some(order) and is_waiting(state, id, kind) {
      not fits(state, kind, donor, order.model)
    }
  }
}

pub spec fn is_unwanted(state: State, id: PartId, donor: Model) -> Bool {
  fits_no_order(state, id.1, donor)
    or any other: CarId { other != id.0 and is_spare(state, other, id.1, donor) }
}

pub spec fn has_no_order(state: State, kind: Kind, model: Model) -> Bool {
  every id: OrderId {
    if is_waiting(state, id, kind) { state.orders.row(id)?.model != some(model) }
  }
}

// No stuck order fits a spare part, so none fits the new one either.
pub proof fn unwanted_part_stays_settled(before: State, after: State, id: PartId, donor: Model) {
  require is_settled(before, id.1), is_unwanted(after, id, donor)
  require identical(after, State { ..before, parts: after.parts })
  require before.parts.row(id) is none, is_spare(after, id.0, id.1, donor)
  require every other: PartId {
    other == id or after.parts.row(other) == before.parts.row(other)
  }

  claim is_settled(after, id.1)

  prove every newest: Int {
    every stuck: Orders {
      if is_shortage(before, id.1, newest, stuck.ids) {
        is_shortage(after, id.1, newest, stuck.ids)
      }
    }
  }
}

pub proof fn unordered_fit_stays_settled(before: State, after: State, kind: Kind, model: Model) {
  require is_settled(before, kind), has_no_order(before, kind, model)
  require identical(after, State { ..before, interchange: after.interchange })
  require every other: Model {
    other == model or after.interchange.row((kind, other)) == before.interchange.row((kind, other))
  }

  claim is_settled(after, kind)

  prove every newest: Int {
    every stuck: Orders {
      if is_shortage(before, kind, newest, stuck.ids) {
        is_shortage(after, kind, newest, stuck.ids)
      }
    }
  }
}
