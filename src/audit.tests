// Checks what STATUS, UNFILLED, SHOW and DUE say against the plain record.
import ./plain_record { Job, Promise, Record, car_count, parts_of }
import ./script { ask }
import ./state { State }

fn job_status(job: Job, tickets: [Promise]) -> Text {
  if job.is_canceled { return "canceled" }
  if tickets.first() is some(ticket) { return "queued {ticket.car}" }
  car = job.started_on else return "unfilled"
  if job.needs.is_empty() { "filled {car}" } else { "short {car}" }
}

// Checks the state against the record, and returns the unsent tickets, oldest first.
pub fn check_yard(record: Record, edit state: State) -> List<Promise> {
  for (_, held) in record.in_hand {
    expect ask(edit state, "STATUS {held.order}") == "OK sent {held.car}"
  }

  for order, want in record.filled_orders {
    status = ask(edit state, "STATUS {order}")
    car = status.trim_prefix("OK filled ").to_int() else panic("a filled order stays filled")
    expect record.closed[(car, want.kind)].starts_with("pulled {order} ")
  }

  reserved = record.place_jobs()
  covered = record.covered_orders(parts_of(reserved))
  var queued = List<Promise>(), unfilled = List<Text>()
  for order in record.line {
    if record.is_sent(order) { continue }
    if record.jobs.get(order) is some(job) {
      tickets = reserved.filter(promise => promise.order == order)
      expect ask(edit state, "STATUS {order}") == "OK {job_status(job, tickets)}"
      if tickets.is_empty() and record.is_waiting(order, job) {
        for kind in job.needs { unfilled.push("\n{order} {kind} {job.model}") }
      }

      queued.extend(tickets)
    }

    want = record.open_orders.get(order) else continue
    if not covered.has(order) {
      unfilled.push("\n{order} {want.kind} {want.model}")
      continue
    }

    status = ask(edit state, "STATUS {order}")
    car = status.trim_prefix("OK queued ").to_int() else panic("an order could have been covered")
    expect record.on_offer.has((car, want.kind)) and record.can_supply(car, want.kind, want)
    expect record.believed(car, want.kind) is none  // Nobody has said that it's gone or unusable.
    expect not parts_of(queued + reserved).has((car, want.kind))
    queued.push(Promise { order, car, kind: want.kind })
  }

  expect ask(edit state, "UNFILLED") == "OK {unfilled.size}{unfilled.join("")}"
  check_choice_of_cars(record, queued)
  queued
}

// No order's ticket passes over a spare part that fits, on a car that will be crushed sooner.
fn check_choice_of_cars(record: Record, queued: [Promise]) {
  for (car, kind) in record.on_offer {
    if queued.any(promise => promise.car == car and promise.kind == kind) { continue }
    for promise in queued {
      if record.open_orders.get(promise.order) is some(want)
          and record.can_supply(car, kind, want) {
        expect (record.crush_dates[promise.car][..], promise.car)
          < (record.crush_dates[car][..], car)
      }
    }
  }
}

fn describe_car(record: Record, car: Int) -> Text {
  fate = if record.cleared.has(car) { "cleared" } else { record.crush_dates[car] }
  "{car} {record.car_models[car]} row {fate}"
}

pub fn check_show(record: Record, edit state: State, car: Int, queued: [Promise]) {
  lines = record.kinds.filter_map(kind => {
    late = record.unheeded(car, kind).map(report => " late {report.outcome} {report.puller}")
    "\n{kind} {try record.describe_part(car, kind, queued)}{late else ""}"
  })

  expect ask(edit state, "SHOW {car}")
    == "OK {lines.size + 1}\n{describe_car(record, car)}{lines.join("")}"
}

pub fn check_due(record: Record, edit state: State, queued: [Promise]) {
  lines = List
    .filled_by(car_count, car => car)
    .filter(car => record.is_due(car) and not record.cleared.has(car))
    .sorted_by(car => record.crush_dates[car][..])
    .map(car => "\n{describe_car(record, car)} {record.open_tickets(car, queued)}")
  expect ask(edit state, "DUE") == "OK {lines.size}{lines.join("")}"
}
