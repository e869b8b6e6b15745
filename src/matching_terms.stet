// The terms of what `solve` promises its callers.
part of matching

pub spec fn Problem.is_well_formed(self) -> Bool {
  (every group in @orders { group < @groups.size }) and every pools in @groups {
    every pool in pools { pool < @pools.size }
  }
}

// The pools whose parts fit an order.
pub spec fn Problem.pools_for(self, order: Int) -> [Size] {
  group = @orders.get(order) else return []
  @groups.get(group) else []
}

pub spec fn Matching.holder(self, pool: Int, position: Int) -> Size? {
  (try @holders.get(pool)).get(position)
}

// Each order that has a part has one that fits, and is its only holder.
pub spec fn Matching.is_valid<Part>(self, problem: Problem<Part>) -> Bool {
  @is_valid_but_for(problem, none)
}

// Each order that goes without is stuck. Whatever fits a stuck order is held by another stuck one,
// so one of them can only gain a part by leaving another without.
pub spec fn Matching.is_best<Part>(self, problem: Problem<Part>) -> Bool {
  @has_placed(problem, problem.orders.size)
}

spec fn Matching.has_placed<Part>(self, problem: Problem<Part>, count: Int) -> Bool {
  (every order, given in @slot_of {
    if order < count {
      given is not none or @is_stuck(problem, order, order)
    } else {
      given is none
    }
  })
    and every group, pools in problem.groups {
      if @reached_for.get(group) is some(some(failed)) and failed < count {
        every pool in pools { @is_exhausted(problem, pool, failed) }
      }
    }
}

// The new order whose search reached this order's group.
pub spec fn Matching.mark<Part>(self, problem: Problem<Part>, order: Int) -> Size? {
  try @reached_for.get(try problem.orders.get(order))
}

// By the time that the order `since` had been placed, a search that failed had reached this one.
pub spec fn Matching.is_stuck<Part>(self, problem: Problem<Part>, order: Int, since: Int) -> Bool {
  order <= since and @mark(problem, order) is some(failed) and failed <= since
}

pub spec fn Matching.is_full<Part>(self, problem: Problem<Part>, pool: Int) -> Bool {
  @holders.get(pool) is some(holders)
    and problem.pools.get(pool) is some(parts)
    and holders.size == parts.size
}

pub spec fn Matching.is_exhausted<Part>(
  self,
  problem: Problem<Part>,
  pool: Int,
  since: Int,
) -> Bool {
  @is_full(problem, pool) and every holder in @holders[pool] { @is_stuck(problem, holder, since) }
}

// The number of orders that could use a pool.
pub spec fn demand_for(groups: [List<Size>], orders: [Size], pool: Int) -> Int {
  orders.count(group => groups.get(group) is some(pools) and pools.any(each => each == pool))
}

// A pool that has more parts than that never runs out.
pub proof fn demand_bounds_holders<Part>(matching: Matching, problem: Problem<Part>, pool: Size) {
  require matching.is_valid(problem), matching.is_full(problem, pool)
  claim problem.pools[pool].size <= demand_for(problem.groups, problem.orders, pool)

  spec users =
    range_list(0, problem.orders.size).filter(order => problem.pools_for(order).has(pool))
  spec holders = matching.holders[pool]
  prove every position, holder in holders { is_at(matching.slot_of[holder], pool, position) }
  prove every holder in holders {
    problem.pools_for(holder).has(pool) and holder < problem.orders.size
  }

  prove every holder in holders { range_list(0, problem.orders.size)[holder] == holder }
  prove every holder in holders { users.has(Int(holder)) }
  prove holders.all_distinct(holder => Int(holder))
  pigeonhole(holders, holder => Int(holder), users)
}
