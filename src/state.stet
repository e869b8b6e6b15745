// The stored data, and the rules that every change to it has to follow.
import server/saved_state
import server/store
import ./names { CarId, Kind, Model, Place }
import ./parts { Part, PartId }
import ./rejection { Rejection }

pub data Car { model: Model, place: Place }

// A row of the interchange table: the other models whose part of some kind fits some model.
pub data Interchange { donors: List<Model> }

pub type State {
  pub cars: store.Table<CarId, Car> = store.Table(),
  pub parts: store.Table<PartId, Part> = store.Table(),
  pub interchange: store.Table<(Kind, Model), Interchange> = store.Table(),
}

pub State is store.Tables

pub const database = saved_state.Database<State>.new()

pub State is saved_state.Stored {
  fn rules(_before: State, _after: State, edit _tx: saved_state.Tx) {}
}

pub fn State.car(self, id: CarId) -> Car { @cars.get(id) else fail Rejection.no_such_car }

pub fn State.other_donors(self, kind: Kind, model: Model) -> List<Model> {
  @interchange.get((kind, model))?.donors else []
}
