// Plays random days in a small yard. The plain record says what each reply has to be, and the whole
// yard is audited after every command.
import random
import ./audit { check_due, check_show, check_yard }
import ./plain_record { Promise, Record, Report, Want, car_count, dates, models }
import ./script { ask, load }

const pullers: List<Text> = ["ann", "bo", "cy"]
const outcomes: List<Text> = ["pulled", "damaged", "missing"]

// The `tickets` actions send, report and take back tickets.
type Group = office | tickets | jobs

// An action is drawn in proportion to its weight, from among the groups that a test asks for.
table Action       | group: Group | weight: Size {
  add_part         | :office      | 4
  drop_part        | :office      | 1
  add_fit          | :office      | 2
  remove_fit       | :office      | 1
  order            | :office      | 4
  cancel_order     | :office      | 1
  fetch            | :tickets     | 2
  report_held      | :tickets     | 2
  recall           | :tickets     | 1
  hand_back        | :tickets     | 1
  report_ever_sent | :tickets     | 2
  report_anything  | :tickets     | 1
  schedule         | :office      | 3
  correct_model    | :office      | 1
  clear            | :office      | 1
  reject           | :office      | 1
  cancel_job       | :jobs        | 1
  add_job          | :jobs        | 3
}

fn draw(edit rng: random.Rng, groups: [Group]) -> Action {
  actions = Action.all
    .filter(action => groups.has(action.group))
    .flat_map(action => List.filled(action.weight, action))
  actions[rng.below(actions.size)]
}

fn take_step(
  edit record: Record,
  edit state: State,
  edit rng: random.Rng,
  step: Int,
  action: Action,
) {
  queued = check_yard(record, edit state)
  car = rng.below(car_count)
  (kind, puller) = (record.kinds[rng.below(record.kinds.size)], pullers[rng.below(3)])
  (donor, model) = (models[rng.below(3)], models[rng.below(3)])
  outcome = outcomes[rng.below(3)]
  check_show(record, edit state, car, queued)
  check_due(record, edit state, queued)
  match action {
    :add_part => record.add_part(edit state, car, kind)
    :drop_part => record.drop_part(edit state, car, kind)
    :add_fit => record.add_fit(edit state, kind, donor, model)
    :remove_fit => record.remove_fit(edit state, kind, donor, model)
    :order => record.order(edit state, "o{step}", Want { kind, model })
    :cancel_order => if rng.choice(record.open_orders.keys()) is some(id) {
      record.cancel_order(edit state, id)
    }
    :fetch => record.fetch(edit state, puller, queued)
    :report_held => if rng.choice(record.in_hand) is some((holder, held)) {
      record.report(edit state, Report { puller: holder, car: held.car, kind: held.kind, outcome })
    }
    :recall => record.take_back(ask(edit state, "RECALL {puller}"), puller)
    :hand_back => record.hand_back(edit state, puller)
    :report_ever_sent => if rng.choice(record.ever_sent.keys()) is some(sent) {
      record.report(edit state, Report { puller: sent.0, car: sent.1, kind: sent.2, outcome })
    }
    :report_anything => record.report(edit state, Report { puller, car, kind, outcome })
    :schedule => record.schedule(edit state, car, dates[rng.below(dates.size)])
    :correct_model => record.correct_model(edit state, car, model)
    :clear => record.clear(edit state, car, queued)
    :reject => {
      part = if rng.below(4) == 0 { none } else { rng.choice(record.closed.keys()) }
      (tested_car, tested_kind) = part else (car, kind)
      record.reject(edit state, tested_car, tested_kind)
      check_show(record, edit state, tested_car, check_yard(record, edit state))
    }
    :cancel_job => if rng.choice(record.jobs.keys()) is some(id) {
      record.cancel_job(edit state, id)
    }
    :add_job => record.add_job(edit state, edit rng, "j{step}")
  }
}

test "the yard agrees with a plain record" (seed: u64) {
  var state = State {}, record = Record {}, rng = random.new(seed)
  for car in 0..car_count { load(edit state, ["CAR {car} {models[car % 3]} row"]) }
  for step in 0..120 {
    take_step(edit record, edit state, edit rng, step, draw(edit rng, [:office, :tickets]))
  }

  _ = check_yard(record, edit state)
}

// A random day seldom has one ticket pass through several hands.
test "the yard agrees with the record when tickets keep changing hands" (seed: u64) {
  var state = State {}, record = Record {}, rng = random.new(seed)
  for car in 0..car_count {
    load(edit state, ["CAR {car} {models[car % 3]} row"])
    for kind in copy record.kinds {
      load(edit state, ["PARTS {car} {kind}"])
      record.on_offer.add((car, kind))
      record.order(edit state, "{kind}{car}", Want { kind, model: models[car % 3] })
    }
  }

  for step in 0..80 {
    action = if step % 3 == 0 {
      draw(edit rng, [:office, :tickets])
    } else {
      draw(edit rng, [:tickets])
    }

    take_step(edit record, edit state, edit rng, step, action)
  }

  _ = check_yard(record, edit state)
}

// Nor do three pullers often report one part.
test "the yard agrees with the record when everyone was sent for the same part" (seed: u64) {
  var rng = random.new(seed)
  for _ in 0..10 {
    var state = State {}, record = Record {}
    for car in 0..car_count {
      load(edit state, ["CAR {car} {models[car % 3]} row", "PARTS {car} hood"])
      record.on_offer.add((car, "hood"))
    }

    record.order(edit state, "first", Want { kind: "hood", model: "accord" })
    for puller in pullers {
      record.fetch(edit state, puller, check_yard(record, edit state))
      if puller != "cy" { record.take_back(ask(edit state, "RECALL {puller}"), puller) }
    }

    for step in 0..8 {
      match rng.below(6) {
        0 => record.take_back(ask(edit state, "RECALL cy"), "cy")
        1 => take_step(edit record, edit state, edit rng, step, draw(edit rng, [:office, :tickets]))
        2 => record.reject(edit state, 0, "hood")
        else => {}
      }

      (puller, outcome) = (pullers[rng.below(3)], outcomes[rng.below(3)])
      record.report(edit state, Report { puller, car: 0, kind: "hood", outcome })
      check_show(record, edit state, 0, check_yard(record, edit state))
    }
  }
}

// A random day seldom has several orders that compete while parts are still to spare.
test "in a full yard, orders take the cars that will be crushed first, and move for a CLEAR" (
  seed: u64,
) {
  var rng = random.new(seed)
  for _ in 0..10 {
    var state = State {}, record = Record {}
    for car in 0..car_count {
      record.crush_dates[car] = dates[rng.below(dates.size)]
      record.on_offer.add((car, "hood"))
      load(edit state, ["CAR {car} {models[car % 3]} row", "PARTS {car} hood"])
      load(edit state, ["SCHEDULE {car} {record.crush_dates[car]}"])
    }

    for _ in 0..4 {
      (donor, model) = (models[rng.below(3)], models[rng.below(3)])
      load(edit state, ["FITS hood {donor} {model}"])
      record.fits.add(("hood", donor, model))
    }

    for order in 0..5 {
      model = models[rng.below(3)]
      record.order(edit state, "o{order}", Want { kind: "hood", model })
      queued = check_yard(record, edit state)

      // Each CLEAR is tried on a copy, so that the yard stays full.
      var cleared_state = copy state, cleared_record = copy record
      cleared_record.clear(edit cleared_state, rng.below(car_count), queued)
      _ = check_yard(cleared_record, edit cleared_state)
    }
  }
}

// ## Jobs

// Most cars have most parts, and many of those fit other models.
fn yard_for_jobs(edit state: State, edit rng: random.Rng) -> Record {
  var record = Record { kinds: ["door", "hood", "starter"] }
  for car in 0..car_count {
    record.crush_dates[car] = dates[rng.below(dates.size)]
    load(edit state, [
      "CAR {car} {models[car % 3]} row",
      "SCHEDULE {car} {record.crush_dates[car]}",
    ])
    for kind in record.kinds.filter(_ => rng.below(6) > 0) {
      load(edit state, ["PARTS {car} {kind}"])
      record.on_offer.add((car, kind))
    }
  }

  for _ in 0..rng.below(40) {
    (kind, donor, model) = (record.kinds[rng.below(3)], models[rng.below(3)], models[rng.below(3)])
    load(edit state, ["FITS {kind} {donor} {model}"])
    if donor != model { record.fits.add((kind, donor, model)) }
  }

  record
}

test "a yard with jobs agrees with the record, even as tickets keep changing hands" (seed: u64) {
  var state = State {}, rng = random.new(seed), record = yard_for_jobs(edit state, edit rng)
  for job in 0..3 { record.add_job(edit state, edit rng, "first{job}") }
  pace = 1 + rng.below(3)
  for step in 0..80 {
    action = if step % pace == 0 { draw(edit rng, Group.all) } else { draw(edit rng, [:tickets]) }

    take_step(edit record, edit state, edit rng, step, action)
  }

  _ = check_yard(record, edit state)
}

test "in a full yard, jobs compete with orders, and are placed afresh for a CLEAR or a FETCH" (
  seed: u64,
) {
  var rng = random.new(seed)
  for _ in 0..3 {
    var state = State {}, record = yard_for_jobs(edit state, edit rng)
    for step in 0..14 {
      if rng.below(4) == 0 {
        record.add_job(edit state, edit rng, "j{step}")
      } else {
        want = Want { kind: record.kinds[rng.below(3)], model: models[rng.below(3)] }
        record.order(edit state, "o{step}", want)
      }

      queued = check_yard(record, edit state)
      var tried_state = copy state, tried_record = copy record
      if rng.below(3) == 0 {
        tried_record.fetch(edit tried_state, "ann", queued)
      } else {
        tried_record.clear(edit tried_state, rng.below(car_count), queued)
      }

      _ = check_yard(tried_record, edit tried_state)
    }
  }
}

// ## Rejected parts

// A random day seldom fills a job.
test "the yard agrees with the record when many parts are pulled, and then rejected" (seed: u64) {
  var state = State {}, rng = random.new(seed), record = yard_for_jobs(edit state, edit rng)
  for i in 0..4 {
    record.add_job(edit state, edit rng, "job{i}")
    want = Want { kind: record.kinds[rng.below(3)], model: models[rng.below(3)] }
    record.order(edit state, "order{i}", want)
  }

  for step in 0..60 {
    match rng.below(6) {
      0 => record.fetch(edit state, pullers[rng.below(3)], check_yard(record, edit state))
      1..=2 => if rng.choice(record.in_hand) is some((puller, Promise { car, kind, .. })) {
        record.report(edit state, Report { puller, car, kind, outcome: "pulled" })
      }
      3 => {
        started = record.jobs.keys().filter(id => record.jobs[id].started_on is not none)
        if rng.below(3) == 0 and rng.choice(started) is some(id) {
          record.cancel_job(edit state, id)
        }

        take_step(edit record, edit state, edit rng, step, :reject)
      }
      4 => take_step(edit record, edit state, edit rng, step, draw(edit rng, [:tickets]))
      else => take_step(edit record, edit state, edit rng, step, draw(edit rng, Group.all))
    }
  }

  _ = check_yard(record, edit state)
}
