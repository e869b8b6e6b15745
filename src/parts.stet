// One physical part, and its ticket. A car has at most one part of each kind, so left and right are
// two kinds.
import ./names { CarId, Kind, OrderId, Puller }

pub type PartId = (CarId, Kind)

pub type Outcome = pulled | damaged | missing

// A part that one puller has pulled is missing to the next.
pub fn Outcome.outranks(self, other: Outcome) -> Bool { self is :pulled and other is :missing }

// A report is late if its ticket had been taken back.
pub type Timing = in_time | late

// A ticket is kept nowhere but in its part, so a part has no way to name two orders.
pub type Part =
  | in_stock
  | queued(order: OrderId)  // Its ticket is unsent, so a reshuffle may move it.
  | sent(order: OrderId, puller: Puller)
  | reported(order: OrderId, puller: Puller, outcome: Outcome)
  | surplus(order: OrderId, puller: Puller)  // It was pulled too late to be used.
  | reserved(job: OrderId)  // A job's unsent ticket. Once it's sent, the job stands as its order.
  | rejected(order: OrderId, puller: Puller)  // It was pulled, and then failed its test.

// The order or job that this part is promised to, or has filled.
pub fn Part.order(self) -> OrderId? {
  match self {
    :queued(order) | :reserved(order) | :sent(order, _) | :reported(order, _, :pulled) => order
    :in_stock | :reported(_, _, :damaged | :missing) | :surplus(_, _) | :rejected(_, _) => none
  }
}

// Whether a job may take this part.
pub fn Part.is_on_offer(self) -> Bool {
  match self {
    :in_stock | :queued(_) | :reserved(_) => true
    :sent(_, _) | :reported(_, _, _) | :surplus(_, _) | :rejected(_, _) => false
  }
}

// Whether a reshuffle may give this part to a single order.
pub fn Part.is_left_for_orders(self) -> Bool { self is :in_stock | :queued(_) }
