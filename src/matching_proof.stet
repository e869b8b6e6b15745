// What's true of a Matching partway through the search. Only the proof of `solve` uses these.
part of matching

spec fn Matching.has_shape_of<Part>(self, problem: Problem<Part>) -> Bool {
  problem.is_well_formed()
    and @slot_of.size == problem.orders.size
    and @reached_for.size == problem.groups.size
    and @reached_by.size == problem.pools.size
    and @holders.size == problem.pools.size
    and every pool, holders in @holders { holders.size <= problem.pools[pool].size }
}

spec fn is_at(given: Slot?, pool: Int, position: Int) -> Bool {
  given is some(slot) and slot.pool == pool and slot.position == position
}

// The orders and the pools agree on who has what, apart from a slot that an order has just left.
spec fn Matching.is_valid_but_for<Part>(self, problem: Problem<Part>, vacated: Slot?) -> Bool {
  @has_shape_of(problem)
    and (every order, given in @slot_of {
      if given is some(slot) {
        given != vacated
          and @holder(slot.pool, slot.position) == order
          and problem.pools_for(order).has(slot.pool)
      }
    })
    and every pool, holders in @holders {
      every position, holder in holders {
        holder < @slot_of.size
          and (is_at(vacated, pool, position) or is_at(@slot_of[holder], pool, position))
      }
    }
}

// ## Between searches

// This many orders have been placed, and the only marks are those of searches that failed.
spec fn Matching.is_at_rest<Part>(self, problem: Problem<Part>, count: Int) -> Bool {
  @is_valid(problem)
    and @has_placed(problem, count)
    and (every mark in @reached_for {
      if mark is some(failed) { failed < count }
    })
    and every pool, by in @reached_by { by is none or @is_exhausted(problem, pool, count - 1) }
}

// ## During the search for a new order

spec fn Matching.is_searching<Part>(
  self,
  problem: Problem<Part>,
  order: Int,
  movers: [Size],
) -> Bool {
  @is_valid(problem)
    and @has_placed(problem, order)
    and @trails_lead_back(problem, order)
    and @is_moving(problem, order, order)
    and (every mover in movers { @is_moving(problem, order, mover) })
    and (every group, mark in @reached_for {
      if mark is some(failed) {
        failed < order or any mover in movers { problem.orders.get(mover) == group }
      }
    })
    and every pool, by in @reached_by {
      by is none or every holder in @holders[pool] { @mark(problem, holder) is not none }
    }
}

// This search has reached the mover, which is either the new order or has a part to give up.
spec fn Matching.is_moving<Part>(self, problem: Problem<Part>, order: Int, mover: Int) -> Bool {
  @mark(problem, mover) is some(mark)
    and mark == order
    and (mover == order or @slot_of.get(mover) is some(some(_)))
}

// Each pool that this search has reached names a mover that could use it.
spec fn Matching.trails_lead_back<Part>(self, problem: Problem<Part>, order: Int) -> Bool {
  every pool, by in @reached_by {
    if by is some(mover) {
      @is_exhausted(problem, pool, order - 1)
        or (@is_moving(problem, order, mover) and problem.pools_for(mover).has(pool))
    }
  }
}

// The search has found nothing to spare for this mover, and has gone on to those in its way.
spec fn Matching.is_blocked<Part>(self, problem: Problem<Part>, mover: Int) -> Bool {
  every pool in problem.pools_for(mover) {
    @is_full(problem, pool) and @reached_by.get(pool) is some(some(_))
  }
}

// What an earlier search found to be full for good has been left alone.
spec fn Matching.keeps_exhausted_pools<Part>(
  self,
  before: Matching,
  problem: Problem<Part>,
  order: Int,
) -> Bool {
  @holders.size == before.holders.size and every pool, holders in before.holders {
    if before.is_exhausted(problem, pool, order - 1) { @holders[pool] == holders }
  }
}

// The movers' marks are gone, and every other group has kept its own.
spec fn Matching.has_cleared<Part>(
  self,
  before: Matching,
  problem: Problem<Part>,
  movers: [Size],
) -> Bool {
  (every mover in movers {
    @mark(problem, mover) is none
      and every pool in problem.pools_for(mover) { @reached_by.get(pool) is some(none) }
  })
    and (every pool, by in @reached_by { by is none or before.reached_by.get(pool) == some(by) })
    and every group, mark in @reached_for {
      before.reached_for.get(group) == some(mark)
        or any mover in movers { problem.orders.get(mover) == group }
    }
}

// ## Counting the demand
