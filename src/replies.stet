// Words the replies that show what's in the yard.
import ./names { CarId }
import ./protocol { Query }
import ./state { State }

pub fn answer(state: State, query: Query) -> Text {
  match query {
    :show(car) => show_car(state, car)
  }
}

fn listing(lines: [Text]) -> Text {
  var reply = "OK {lines.size}"
  for line in lines { reply.add("\n{line}") }
  reply
}

fn show_car(state: State, id: CarId) -> Text {
  car = state.car(id)
  part_lines = state.parts.all().under(id).map(row => "{row.key().1} {row.value()}")
  listing(["{id} {car.model} {car.place}"] + part_lines)
}
