// These tests break each rule on purpose, which the commands never do.
import ./names { CarId, Kind, Model }
import ./script { ask_as, broken_rule, load, the_job, three_civics, yard }

const hood: PartId = (CarId("c1"), Kind("hood"))
const spare_hood: PartId = (CarId("c2"), Kind("hood"))
const wrong_hood: PartId = (CarId("c3"), Kind("hood"))
const starter: PartId = (CarId("c1"), Kind("starter"))
const the_order = OrderId("o1")

fn yard_with_ticket() -> State {
  yard([
    "CAR c1 civic row-1",
    "PARTS c1 hood starter",
    "CAR c2 civic row-2",
    "PARTS c2 hood",
    "CAR c3 ranger row-3",
    "PARTS c3 hood",
    "ORDER o1 hood civic",
  ])
}

fn breaks(before: State, rule: Str, make_edit: fn(edit State)) -> Bool {
  var after = copy before
  make_edit(edit after)
  broken_rule(before, after) is some(name) and name.contains(rule)
}

test "a ticket can't be for the wrong model or the wrong kind of part" {
  expect breaks(yard_with_ticket(), "fits its order", state => {
    state.parts.put(hood, :in_stock)
    state.parts.put(each(wrong_hood, starter), :queued(the_order))
  })
}

test "an unsent ticket can't be left behind by a change to the interchange table" {
  var before = yard(["CAR c1 accord row-1", "PARTS c1 hood", "FITS hood accord civic"])
  load(edit before, ["ORDER o1 hood civic"])
  row = (Kind("hood"), Model("civic"))
  expect breaks(before, "fits its order", state => state.interchange.remove(row))
  expect breaks(before, "fits its order", state => {
    _ = state.interchange.update(row, fits => { fits.donors = [Model("ranger")] })
  })

  _ = ask_as(edit before, "ann", "FETCH")
  expect not breaks(before, "fits its order", state => state.interchange.remove(row))
}

test "a ticket can't be left behind by a change to its car or its order" {
  var before = yard_with_ticket()
  if each(false, true) { _ = ask_as(edit before, "ann", "FETCH") }
  expect breaks(before, "fits its order", state => match each(0..5) {
    0 => state.cars.remove(hood.0)
    1 => _ = state.cars.update(hood.0, car => { car.model = Model("ranger") })
    2 => state.orders.remove(the_order)
    3 => _ = state.orders.update(the_order, order => { order.model = Model("ranger") })
    else => _ = state.orders.update(the_order, order => { order.kind = starter.1 })
  })
}

test "an order can't have two tickets, or seem covered with none" {
  before = yard_with_ticket()
  expect breaks(before, "its one ticket", state => state.parts.put(spare_hood, :queued(the_order)))
  expect breaks(before, "its one ticket", state => state.parts.remove(hood))
  expect breaks(before, "its one ticket", state => state.set_stage(the_order, :canceled))
}

test "a job can't be split over cars, or have tickets for just some of its parts" {
  (before, job) = (three_civics([the_job]), OrderId("j1"))
  expect breaks(before, "its one car", state => {
    state.parts.put((CarId("c2"), Kind("engine")), each(:in_stock, :queued(job)))
    if each(false, true) {
      state.parts.put((CarId("c1"), Kind("engine")), :reserved(job))
    }
  })

  expect breaks(before, "its one car", state => {
    _ = state.jobs.update(job, row => { row.stage = each(:sent, :filled, :canceled) })
  })
}

test "a job's tickets can't be left behind by a change to it, its car or the interchange table" {
  before =
    three_civics(["FITS ecu civic accord", "FITS engine civic accord", "JOB j1 accord ecu engine"])
  expect breaks(before, "fits its order", state => match each(0..3) {
    0 => _ = state.jobs.update(OrderId("j1"), job => { job.model = Model("ranger") })
    1 => _ = state.cars.update(CarId("c2"), car => { car.model = Model("ranger") })
    else => state.interchange.remove((Kind("ecu"), Model("accord")))
  })
}
