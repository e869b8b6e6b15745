// The stored data, and the rules that every change to it has to follow.
import server/saved_state
import server/store
import ./names { CarId, Model, Place }
import ./rejection { Rejection }

pub data Car { model: Model, place: Place }

pub type State { pub cars: store.Table<CarId, Car> = store.Table() }

pub State is store.Tables

pub const database = saved_state.Database<State>.new()

pub State is saved_state.Stored {
  fn rules(_before: State, _after: State, edit _tx: saved_state.Tx) {}
}

pub fn State.car(self, id: CarId) -> Car { @cars.get(id) else fail Rejection.no_such_car }
