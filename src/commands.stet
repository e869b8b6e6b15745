// Carries out the commands that write. Each edits a draft of the State, which is discarded if the
// command is rejected.
import ./inventory
import ./orders
import ./protocol { OfficeCommand }
import ./state { State }

pub fn run_for_office(edit state: State, command: OfficeCommand) {
  match command {
    :put_car(car, model, place) => inventory.put_car(edit state, car, model, place)
    :add_parts(car, kinds) => inventory.add_parts(edit state, car, kinds)
    :drop_part(car, kind) => inventory.drop_part(edit state, car, kind)
    :add_fit(kind, donor, model) => inventory.add_fit(edit state, kind, donor, model)
    :remove_fit(kind, donor, model) => inventory.remove_fit(edit state, kind, donor, model)
    :place_order(order, kind, model) => orders.place(edit state, order, kind, model)
    :cancel_order(order) => orders.cancel(edit state, order)
  }
}
