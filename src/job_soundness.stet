// What it means for the jobs to be sound, and placed.
part of soundness

// This is true of a new yard, and every change keeps it true.
pub spec fn is_sound_and_placed(state: State) -> Bool { is_sound(state) and jobs_are_placed(state) }

// No order has a job's id, and parts are only reserved for jobs.
pub spec fn jobs_are_distinct(state: State) -> Bool {
  (every id: OrderId { state.jobs.row(id) is none or state.orders.row(id) is none })
    and every id: PartId {
      if state.parts.row(id) is some(:reserved(job)) { state.jobs.row(job) is not none }
    }
}

// Each job's row agrees with its sent tickets and its pulled parts.
pub spec fn jobs_match(state: State) -> Bool {
  opaque
  every id: OrderId {
    if state.jobs.row(id) is some(job) { job_matches(state, id, job) }
  }
}

// They're all on its car. It's sent while a ticket is held, and filled once every part is pulled.
pub spec fn job_matches(state: State, id: OrderId, job: Job) -> Bool {
  is_all_on(state, id, job, job.car)
    and (job.car is none or any part: PartId {
      is_held_for(state, part, id) or is_pulled_for(state, part, id)
    })
    and (every kind: Kind {
      job.remaining.has(kind)
        == (job.kinds.has(kind)
          and not (job.car is some(car) and is_pulled_for(state, (car, kind), id)))
    })
    and (job.stage is :sent) == (any part: PartId { is_held_for(state, part, id) })
    and (job.stage is :filled) == job.remaining.is_empty()
}

// Whatever is held or pulled for the job is on this car, and was ordered.
pub spec fn is_all_on(state: State, id: OrderId, job: Job, car: CarId?) -> Bool {
  every part: PartId {
    if is_held_for(state, part, id) or is_pulled_for(state, part, id) {
      car == some(part.0) and job.kinds.has(part.1)
    }
  }
}

pub spec fn is_held_for(state: State, part: PartId, id: OrderId) -> Bool {
  state.parts.row(part) is some(:sent(owner, _)) and owner == id
}

pub spec fn is_pulled_for(state: State, part: PartId, id: OrderId) -> Bool {
  state.parts.row(part) is some(:reported(owner, _, :pulled)) and owner == id
}

// A job that has an unsent ticket has one for each of its remaining parts, all on that car.
pub spec fn jobs_are_placed(state: State) -> Bool {
  opaque
  every id: PartId {
    if state.parts.row(id) is some(:reserved(owner)) {
      state.jobs.row(owner) is some(job)
        and can_use(state, job, id)
        and (every kind in job.remaining {
          state.parts.row((id.0, kind)) == some(:reserved(owner))
        })
        and every other: PartId {
          if state.parts.row(other) == some(:reserved(owner)) { other.0 == id.0 }
        }
    }
  }
}

// The job is waiting for this kind of part, and wasn't started on another car. The part fits.
pub spec fn can_use(state: State, job: Job, id: PartId) -> Bool {
  job.stage is :waiting
    and job.remaining.has(id.1)
    and (job.car is none or job.car == some(id.0))
    and state.cars.row(id.0) is some(car)
    and fits(state, id.1, car.model, job.model)
}

// There's nothing for placing to do.
pub spec fn no_job_waits(state: State) -> Bool {
  (every id: OrderId { state.jobs.row(id)?.stage is not some(:waiting) })
    and every id: PartId { state.parts.row(id) is not some(:reserved(_)) }
}

// ## What that means for the customers

// All of a job's tickets, sent or not, and the pulled parts that count for it are on one car.
pub proof fn no_job_is_split(state: State, job: OrderId, one: PartId, other: PartId) {
  require is_sound_and_placed(state), state.jobs.row(job) is not none
  require is_promised_to(state, one, job), is_promised_to(state, other, job)
  claim one.0 == other.0
}

// A job with an unsent ticket, or one that's filled, has every part that was ordered.
pub proof fn no_job_is_partial(state: State, id: OrderId, job: Job, kind: Kind) {
  require is_sound_and_placed(state), state.jobs.row(id) == some(job), job.kinds.has(kind)
  claim every part: PartId {
    if state.parts.row(part) == some(:reserved(id)) { is_promised_to(state, (part.0, kind), id) }
  }

  claim if job.stage is :filled {
    job.car is some(car) and is_pulled_for(state, (car, kind), id)
  }
}

pub spec fn is_promised_to(state: State, part: PartId, job: OrderId) -> Bool {
  state.parts.row(part)
      is some(:queued(owner) | :reserved(owner) | :sent(owner, _) | :reported(owner, _, :pulled))
    and owner == job
}

// ## Changes that leave the jobs matching

// No other job's row, sent tickets or pulled parts have changed.
pub spec fn leaves_jobs(before: State, after: State, except: OrderId?) -> Bool {
  every id: OrderId {
    if except != some(id) and after.jobs.row(id) is not none {
      after.jobs.row(id) == before.jobs.row(id) and every part: PartId {
        is_held_for(after, part, id) == is_held_for(before, part, id)
          and is_pulled_for(after, part, id) == is_pulled_for(before, part, id)
      }
    }
  }
}

pub proof fn jobs_still_match(before: State, after: State, changed: OrderId?) {
  require jobs_match(before), leaves_jobs(before, after, except: changed)
  require if changed is some(id) and after.jobs.row(id) is some(job) { job_matches(after, id, job) }
  claim jobs_match(after)
}

// The jobs and their unsent tickets are as they were, and no car or fit that they rely on has gone.
pub spec fn leaves_placing(before: State, after: State) -> Bool {
  identical(after.jobs, before.jobs)
    and (every id: PartId {
      after.parts.row(id) == before.parts.row(id)
        or (before.parts.row(id) is not some(:reserved(_))
          and after.parts.row(id) is not some(:reserved(_)))
    })
    and (every id: CarId {
      if before.cars.row(id) is some(car) { after.cars.row(id)?.model == some(car.model) }
    })
    and every kind: Kind {
      every model: Model {
        every donor: Model {
          if fits(before, kind, donor, model) { fits(after, kind, donor, model) }
        }
      }
    }
}

pub proof fn jobs_stay_placed(before: State, after: State) {
  claim if jobs_are_placed(before) and leaves_placing(before, after) { jobs_are_placed(after) }
}

// No part can be sent or pulled for an id that's never been used.
pub proof fn new_job_agrees(before: State, after: State, id: OrderId) {
  require owners_agree(before), before.orders.row(id) is none, before.jobs.row(id) is none
  require identical(after.orders, before.orders), identical(after.parts, before.parts)
  require every other: OrderId {
    other == id or after.jobs.row(other) == before.jobs.row(other)
  }

  require after.jobs.row(id) is some(job)
    and job.stage is :waiting
    and job.car is none
    and job.remaining == job.kinds
    and not job.kinds.is_empty()
  claim owners_agree(after)

  prove every part: PartId {
    not is_held_for(before, part, id) and not is_pulled_for(before, part, id)
  }

  prove every part: PartId {
    ticket(after, part, :sent) == ticket(before, part, :sent)
      and ticket(after, part, :filled) == ticket(before, part, :filled)
  }
}
