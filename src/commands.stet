// Carries out the commands that write. Each edits a draft of the State, which is discarded if the
// command is rejected.
import ./inventory
import ./protocol { OfficeCommand }
import ./state { State }

pub fn run_for_office(edit state: State, command: OfficeCommand) {
  match command {
    :put_car(car, model, place) => inventory.put_car(edit state, car, model, place)
  }
}
