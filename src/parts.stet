// One physical part, and its ticket. A car has at most one part of each kind, so left and right are
// two kinds.
import ./names { CarId, Kind, OrderId }

pub type PartId = (CarId, Kind)

// A ticket is kept nowhere but in its part, so a part has no way to name two orders.
pub type Part =
  | in_stock
  | queued(order: OrderId)  // Its ticket is unsent, so a reshuffle may move it.

// The order that this part is promised to.
pub fn Part.order(self) -> OrderId? {
  match self {
    :queued(order) => order
    :in_stock => none
  }
}
