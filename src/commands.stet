// Carries out the commands that write. Each edits a draft of the State, which is discarded if the
// command is refused.
//
// Every command is built the same way. Its function makes the change, reshuffles the kinds of part
// that it touched, and returns a Placement. Then `place_jobs` runs. A new command can always return
// `:stale`, which is only slower. shortcuts.stet says when the office's lists needn't.
import time
import ./bench
import ./change_terms {
  accounts_for_sent_tickets, believes_pulls, clears_nothing, keeps_orders, keeps_reports,
  keeps_sent_tickets, keeps_stock, rejects_nothing, respects_clearing, same_parts_but_for_unsent,
  same_yard_but_for_unsent, sends_only_queued_tickets,
}
import ./crushing
import ./inventory
import ./jobs
import ./names { Puller }
import ./orders
import ./parts { Timing }
import ./placing { Placement }
import ./protocol { OfficeCommand, PullerCommand }
import ./replies
import ./reshuffle
import ./soundness { cleared_cars_are_closed, fits, is_sound, is_sound_and_placed, jobs_are_placed }
import ./state { State }
import ./tickets

pub fn run_for_office(edit state: State, command: OfficeCommand, today: time.Date) {
  // Only a recall takes a ticket from a puller, and only from the one that it names.
  spec recalled = if command is :recall(puller) { some(puller) } else { none }
  claim keeps_sent_tickets(old state, state, except: recalled)
  claim accounts_for_sent_tickets(old state, state)
  claim sends_only_queued_tickets(old state, state)
  claim keeps_reports(old state, state)
  claim believes_pulls(old state, state)
  claim respects_clearing(old state, state)
  claim if cleared_cars_are_closed(old state) { cleared_cars_are_closed(state) }
  claim if is_sound(old state) { is_sound(state) }
  claim if succeeds and jobs_are_placed(old state) { jobs_are_placed(state) }

  spec canceling = if command is :cancel_order(order) { some(order) } else { none }
  claim if is_sound(old state) { keeps_orders(old state, state, canceling) }

  // Only REJECT rejects a part, and only the one that it names.
  claim if command is :reject(part) {
    identical(state, old state) or bench.only_rejects(old state, state, part)
  } else {
    rejects_nothing(old state, state)
  }

  // `crushing.clear` says which parts go with a car.
  spec dropped = if command is :drop_part(car, kind) { some((car, kind)) } else { none }
  claim command is :clear(_) or keeps_stock(old state, state, except: dropped)

  // A line that's sent again changes nothing, and doesn't work out any tickets afresh.
  claim if is_repeat(old state, command) { identical(state, old state) }
  claim if is_repeat(old state, command) { placing.run never called and reshuffle.run never called }

  placement: Placement = match command {
    :put_car(car, model, place) => inventory.put_car(edit state, car, model, place)
    :add_parts(car, kinds) => inventory.add_parts(edit state, car, kinds)
    :drop_part(car, kind) => inventory.drop_part(edit state, car, kind)
    :add_fit(kind, donor, model) => inventory.add_fit(edit state, kind, donor, model)
    :remove_fit(kind, donor, model) => inventory.remove_fit(edit state, kind, donor, model)
    :place_order(order, kind, model) => orders.place(edit state, order, kind, model)
    :add_job(job, model, kinds) => jobs.add(edit state, job, model, kinds)
    :cancel_order(job) if state.jobs.has(job) => jobs.cancel(edit state, job)
    :cancel_order(order) => orders.cancel(edit state, order)
    :recall(puller) => tickets.take_back(edit state, puller)
    :schedule(car, date) => crushing.schedule(edit state, car, date)
    :clear(car) => crushing.clear(edit state, car, today)
    :reject(part) => bench.reject(edit state, part)
  }

  prove if is_repeat(old state, command) { placement is :current }
  prove if placement is :current and jobs_are_placed(old state) { jobs_are_placed(state) }
  prove if is_sound(old state) { keeps_orders(old state, state, canceling) }
  prove command is :clear(_) or clears_nothing(old state, state)
  spec unplaced = state
  place_jobs(edit state, placement)
  proof placing.still_respects_tickets(old state, unplaced, state)
}

// The yard is already as the command would have it.
spec fn is_repeat(state: State, command: OfficeCommand) -> Bool {
  match command {
    :put_car(id, model, place) =>
      state.cars.row(id) is some(car) and car.model == model and car.place == place
    :add_parts(car, kinds) => every kind in kinds { state.parts.row((car, kind)) is not none }
    :add_fit(kind, donor, model) => fits(state, kind, donor, model)
    :schedule(car, date) => crushing.has_date(state, car, date)
    :place_order(id, _, _) => state.orders.row(id) is not none
    :add_job(id, _, _) => state.jobs.row(id) is not none
    :cancel_order(id) => match state.jobs.row(id) {
      some(job) => job.stage is :canceled
      none => state.orders.row(id)?.stage is some(:canceled)
    }
    else => false
  }
}

// Returns the reply.
pub fn run_for_puller(edit state: State, puller: Puller, command: PullerCommand) -> Text {
  // Nothing that one puller does can change another's tickets.
  claim keeps_sent_tickets(old state, state, except: puller)
  claim accounts_for_sent_tickets(old state, state)
  claim sends_only_queued_tickets(old state, state)
  claim keeps_reports(old state, state)
  claim believes_pulls(old state, state)
  claim rejects_nothing(old state, state)
  claim respects_clearing(old state, state)
  claim if cleared_cars_are_closed(old state) { cleared_cars_are_closed(state) }
  claim if is_sound_and_placed(old state) { is_sound(state) }
  claim if succeeds and is_sound_and_placed(old state) { jobs_are_placed(state) }
  claim if is_sound_and_placed(old state) { keeps_orders(old state, state, canceling: none) }

  // The puller's own tickets stand too, except those that are reported or handed back.
  claim if command is :fetch { keeps_sent_tickets(old state, state, except: none) }
  claim if command is :report(part, _) {
    same_parts_but_for_unsent(old state, state, except: part)
  } else {
    keeps_stock(old state, state, except: none)
  }

  // A report that's sent again changes nothing.
  claim if command is :report(part, _) and (old state).receipt(puller, part) is not none {
    identical(state, old state)
      or ((old state).parts.row(part) is some(:sent(_, holder)) and holder == puller)
  }

  var timing: Timing = :in_time
  placement: Placement = match command {
    :fetch => tickets.fetch(edit state, puller)
    :report(part, outcome) => {
      accepted = tickets.report(edit state, puller, part, outcome)
      timing = accepted.timing
      accepted.placement
    }
    :hand_back => tickets.hand_back(edit state, puller)
  }

  spec unplaced = state
  place_jobs(edit state, placement)
  proof placing.still_respects_tickets(old state, unplaced, state)

  if command is :fetch { return replies.ticket_list(tickets.held_by(state, puller)) }
  if timing is :late { "OK late" } else { "OK" }
}

fn place_jobs(edit state: State, placement: Placement) {
  claim same_yard_but_for_unsent(old state, state)
  claim if is_sound(old state) { is_sound(state) }
  claim if placement is :stale { jobs_are_placed(state) } else { identical(state, old state) }

  if placement is :stale { placing.run(edit state) }
}
