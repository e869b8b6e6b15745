// The terms of what's proved about every command (see commands.stet). They read the rows
// themselves, and use none of the commands' helpers or indexes.
import ./names { Puller }
import ./parts { PartId }
import ./state { State }

// Each sent ticket is still for the same part and order, in the same puller's hands.
pub spec fn keeps_sent_tickets(before: State, after: State, except: Puller?) -> Bool {
  every id: PartId {
    if before.parts.row(id) is some(:sent(_, holder)) and except != some(holder) {
      after.parts.row(id) == before.parts.row(id)
    }
  }
}

// A part that was reported pulled, damaged or missing stays that way, so it has no new ticket.
pub spec fn keeps_reports(before: State, after: State) -> Bool {
  every id: PartId {
    if before.parts.row(id) is some(:reported(_, _, _)) {
      after.parts.row(id) == before.parts.row(id)
    }
  }
}

// A cleared car has no open ticket, and no part that could get one.
pub spec fn cleared_cars_are_closed(state: State) -> Bool {
  every id: PartId {
    if state.parts.row(id) is some(:in_stock | :queued(_) | :sent(_, _)) {
      state.cars.row(id.0) is some(car) and car.fate is not :cleared
    }
  }
}

pub proof fn new_yard_is_safe() { claim cleared_cars_are_closed(State {}) }
