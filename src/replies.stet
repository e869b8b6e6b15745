// Words the replies that show what's in the yard.
import time
import ./change_terms { is_queued_job }
import ./late
import ./names { CarId, OrderId }
import ./parts { Part, PartId }
import ./protocol { Query }
import ./state { Car, Job, State }
import ./tickets { Ticket }

pub fn answer(state: State, query: Query, today: time.Date) -> Text {
  match query {
    :show(car) => show_car(state, car)
    :status(order) => order_status(state, order)
    :unfilled => unfilled_parts(state)
    :due => due_cars(state, today)
  }
}

pub fn ticket_list(held: [Ticket]) -> Text {
  listing(
    held.map(
      (Ticket { car_id, car, kind, order }) => "{car_id} {car.model} {car.place} {kind} {order}"
    )
  )
}

fn listing(lines: [Text]) -> Text {
  var reply = "OK {lines.size}"
  for line in lines { reply.add("\n{line}") }
  reply
}

fn show_car(state: State, id: CarId) -> Text {
  car = state.car(id)
  part_lines = state.parts.all().under(id).to_list().map(((part_id, part)) => {
    "{part_id.1} {describe_part(part)}{late_note(state, part_id, part)}"
  })

  listing([describe_car(id, car)] + part_lines)
}

fn due_cars(state: State, today: time.Date) -> Text {
  due = state.cars.all_by(it => it.scheduled).through(today).to_list()
  listing(due.map(((id, car)) => "{describe_car(id, car)} {state.open_ticket_count(id)}"))
}

fn describe_car(id: CarId, car: Car) -> Text {
  fate = match car.fate {
    :kept => "none"
    :scheduled(date) => "{date}"
    :cleared => "cleared"
  }

  "{id} {car.model} {car.place} {fate}"
}

fn describe_part(part: Part) -> Text {
  match part {
    :in_stock => "in_stock"
    :queued(order) | :reserved(order) => "queued {order}"
    :sent(order, puller) => "sent {order} {puller}"
    :reported(order, puller, outcome) => "{outcome.name} {order} {puller}"
    :surplus(order, puller) => "surplus {order} {puller}"
    :rejected(order, puller) => "rejected {order} {puller}"
  }
}

// Gives a part's late report, unless that's the one that counts, which the line already has.
fn late_note(state: State, id: PartId, part: Part) -> Text {
  report = state.late_reports.get(id) else return ""
  match late.status(report, part) {
    :counts => ""
    :waiting | :lost => " late {report.outcome.name} {report.puller}"
  }
}

fn order_status(state: State, id: OrderId) -> Text {
  if state.jobs.get(id) is some(job) { return job_status(state, id, job) }
  stage = state.order(id).stage
  car = state.car_for(id) else return "OK {stage.name}"
  "OK {stage.name} {car}"
}

fn job_status(state: State, id: OrderId, job: Job) -> Text {
  if job.stage is :canceled { return "OK canceled" }
  if state.reserved_car(id) is some(car) { return "OK queued {car}" }
  car = job.car else return "OK unfilled"
  if job.stage is :waiting { "OK short {car}" } else { "OK {job.stage.name} {car}" }
}

fn unfilled_parts(state: State) -> Text {
  var lines =
    state.unfilled_orders().map(((id, order)) => (order.number, "{id} {order.kind} {order.model}"))
  for (id, job) in unfilled_jobs(state) {
    for kind in job.remaining { lines.push((job.number, "{id} {kind} {job.model}")) }
  }

  lines.sort_by_int(line => line.0)
  listing(lines.map(line => line.1))
}

// These include the short ones.
fn unfilled_jobs(state: State) -> List<(OrderId, Job)> {
  claim every (id, job) in result {
    state.jobs.row(id) == some(job) and job.stage is :waiting and not is_queued_job(state, id)
  }

  claim every id: OrderId {
    if state.jobs.row(id)?.stage is some(:waiting) and not is_queued_job(state, id) {
      any entry in result { entry.0 == id }
    }
  }

  state.waiting_jobs().filter(((id, _)) => state.reserved_car(id) is none)
}
