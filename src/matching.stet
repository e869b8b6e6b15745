// Matches orders to parts, so that as many orders as possible get one.
//
// Orders are placed oldest first. When all that fits an order is taken, earlier orders move to
// other parts to make room, along an augmenting path, but none of them is ever left without. The
// result is a maximum matching, and of all those, one that covers the oldest orders.
//
// Parts that are alike form a *pool*, and orders that are alike form a *group*, which keeps the
// search small. Pools, groups and orders are all known by their positions.
part matching_proof, matching_terms

pub data Problem<Part> {
  pools: List<List<Part>>,   // Each is sorted, and the least part is the one to use first.
  groups: List<List<Size>>,  // The pools that fit each group.
  orders: List<Size>,        // Each order's group, oldest first.
}

// Where a part is among the pools.
pub data Slot { pool: Size, position: Size }

pub type Matching {
  pub readonly slot_of: List<Slot?>,  // for each order
  holders: List<List<Size>>,          // The orders that have each pool's first parts.
  // The marks of a search. A search that fails leaves its marks, since all that it reached is full
  // for good, and later searches then skip it.
  reached_by: List<Size?>,            // The order that would move into each pool.
  reached_for: List<Size?>,           // The new order whose search reached each group.
}

// Counts the orders that could use each pool, which needs no more parts than that.
pub fn count_demand(groups: [List<Size>], orders: [Size], pool_count: Size) -> List<Int> {
  claim result.size == pool_count
  claim every pool, count in result { count >= demand_for(groups, orders, pool) }

  var group_sizes = List.filled(groups.size, 0)
  for done, group in orders {
    invariant every other, size in group_sizes {
      size == orders[..done].count(each => each == other)
    }

    group_sizes[group] += 1
  }

  var demand = List.filled(pool_count, 0)
  for group, pools in groups {
    invariant demand.size == pool_count

    spec before = demand
    for done, pool in pools {
      invariant every other, count in demand {
        count >= before[other] + if pools[..done].has(other) { group_sizes[group] } else { 0 }
      }

      demand[pool] += group_sizes[group]
    }
  }

  demand
}

// Gives each order a part, where it can.
pub fn solve<Part: Ordered + Copy + Owned>(problem: Problem<Part>) -> Matching {
  proved require problem.is_well_formed()
  claim result.is_valid(problem) and result.is_best(problem)

  var matching = Matching {
    slot_of: List.filled(problem.orders.size, none),
    holders: List.filled(problem.pools.size, List<Size>()),
    reached_by: List.filled(problem.pools.size, none),
    reached_for: List.filled(problem.groups.size, none),
  }

  for order, _ in problem.orders {
    // Each older order has a part by now, or is stuck for good.
    invariant matching.is_at_rest(problem, order)

    matching.place(problem, order)
  }

  matching
}

// Searches breadth first for an order that can take a spare part, starting with the new one.
fn Matching.place<Part: Ordered + Copy + Owned>(edit self, problem: Problem<Part>, order: Size) {
  proved require order < problem.orders.size and @is_at_rest(problem, order)
  claim @is_at_rest(problem, order + 1)

  if @reached_for[problem.orders[order]] is not none { return }
  @reached_for[problem.orders[order]] = order

  var movers: List<Size> = [order], next = 0
  while next < movers.size {
    invariant 0 <= next <= movers.size and @is_searching(problem, order, movers)
    invariant every i in 0..next { @is_blocked(problem, movers[i]) }

    mover = movers[next]
    next += 1
    pools = problem.groups[problem.orders[mover]]
    if @best_spare_pool(problem, pools) is some(pool) {
      @shift(problem, order, mover, pool)
      return @clear_marks(problem, movers)
    }

    @reach_pools(problem, order, mover, edit movers)
  }
}

fn Matching.best_spare_pool<Part: Ordered + Copy + Owned>(
  self,
  problem: Problem<Part>,
  pools: [Size],
) -> Size? {
  proved require @has_shape_of(problem) and every pool in pools { pool < problem.pools.size }
  claim match result {
    some(pool) => pools.has(pool) and not @is_full(problem, pool)
    none => every pool in pools { @is_full(problem, pool) }
  }

  spare = pools.filter(pool => @holders[pool].size < problem.pools[pool].size)
  spare.min_by(pool => problem.pools[pool][@holders[pool].size])
}

// Adds the orders that are in a mover's way to the movers.
fn Matching.reach_pools<Part>(
  edit self,
  problem: Problem<Part>,
  order: Size,
  mover: Size,
  edit movers: List<Size>,
) {
  proved require @is_searching(problem, order, movers) and @is_moving(problem, order, mover)
  claim @is_searching(problem, order, movers) and (old movers).is_prefix_of(movers)
  claim @slot_of == old @slot_of and @holders == old @holders
  claim every pool, by in old @reached_by { by is none or @reached_by[pool] is not none }
  claim every pool in problem.pools_for(mover) { @reached_by[pool] is not none }

  for pool in problem.groups[problem.orders[mover]] {
    invariant @is_searching(problem, order, movers) and (old movers).is_prefix_of(movers)
    invariant every other, by in old @reached_by { by is none or @reached_by[other] is not none }

    if @reached_by[pool] is not none { continue }
    for position, holder in @holders[pool] {
      invariant @is_searching(problem, order, movers) and (old movers).is_prefix_of(movers)
      invariant every i in 0..position { @mark(problem, @holders[pool][i]) is not none }

      if @reached_for[problem.orders[holder]] is none {
        @reached_for[problem.orders[holder]] = order
        movers.push(holder)
      }
    }

    @reached_by[pool] = mover
  }
}

// Moves an order to a pool with a spare part. The order that was after its old part then takes
// that very part, and so on, back to the new order. No other order's part changes, or it might end
// up with a worse one than a spare part that it had passed over. Only the proof needs `problem` and
// `order`, which is the new one.
fn Matching.shift<Part>(
  edit self,
  problem: Problem<Part>,
  order: Size,
  first_mover: Size,
  spare_pool: Size,
) {
  proved require @is_valid(problem) and @trails_lead_back(problem, order)
  proved require @is_moving(problem, order, first_mover)
  proved require problem.pools_for(first_mover).has(spare_pool)
    and not @is_full(problem, spare_pool)
  claim @is_valid(problem)
  claim @reached_by == old @reached_by and @reached_for == old @reached_for
  claim every other, given in @slot_of {
    (given is none) == (other != order and (old @slot_of)[other] is none)
  }

  claim @keeps_exhausted_pools(old self, problem, order)

  var mover = first_mover, slot = Slot { pool: spare_pool, position: @holders[spare_pool].size }
  @holders[spare_pool].push(mover)
  loop {
    invariant @is_valid_but_for(problem, slot) and @holder(slot.pool, slot.position) == mover
    invariant (old self).is_moving(problem, order, mover)
      and problem.pools_for(mover).has(slot.pool)
    invariant @keeps_exhausted_pools(old self, problem, order)

    slot = replace(edit @slot_of[mover], slot) else return
    mover = @reached_by[slot.pool] else panic("the search found this order through its pool")
    @holders[slot.pool][slot.position] = mover
  }
}

fn Matching.clear_marks<Part>(edit self, problem: Problem<Part>, movers: [Size]) {
  proved require @has_shape_of(problem) and every mover in movers { mover < problem.orders.size }
  claim @has_shape_of(problem) and @slot_of == old @slot_of and @holders == old @holders
  claim @has_cleared(old self, problem, movers)

  for mover in movers {
    group = problem.orders[mover]
    @reached_for[group] = none
    for pool in problem.groups[group] { @reached_by[pool] = none }
  }
}
