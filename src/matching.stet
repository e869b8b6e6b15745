// Matches orders to parts, so that as many orders as possible get one.
//
// Orders are placed oldest first. When all that fits an order is taken, earlier orders move to
// other parts to make room, along an augmenting path, but none of them is ever left without. The
// result is a maximum matching, and of all those, one that covers the oldest orders.
//
// Parts that are alike form a *pool*, and orders that are alike form a *group*, which keeps the
// search small. Pools, groups and orders are all known by their positions.

pub data Problem<Part> {
  pools: List<List<Part>>,   // Each is sorted, and the least part is the one to use first.
  groups: List<List<Size>>,  // The pools that fit each group.
  orders: List<Size>,        // Each order's group, oldest first.
}

type Matching {
  pool_of: List<Size?>,       // for each order
  holders: List<List<Size>>,  // The orders that draw on each pool.
  // The marks of a search. A search that fails leaves its marks, since all that it reached is full
  // for good, and later searches then skip it.
  reached_by: List<Size?>,    // The order that would move into each pool.
  is_group_reached: List<Bool>,
}

// Returns each order's part.
pub fn solve<Part: Ordered + Copy + Owned>(problem: Problem<Part>) -> List<Part?> {
  claim result.size == problem.orders.size
  claim every given in result {
    if given is some(part) {
      any pool in problem.pools {
        any other in pool { identical(other, part) }
      }
    }
  }

  var matching = Matching {
    pool_of: List.filled(problem.orders.size, none),
    holders: List.filled(problem.pools.size, List<Size>()),
    reached_by: List.filled(problem.pools.size, none),
    is_group_reached: List.filled(problem.groups.size, false),
  }

  for order, _ in problem.orders { matching.place(problem, order) }

  var parts: List<Part?> = List.filled(problem.orders.size, none)
  for pool, holders in matching.holders {
    for position, order in holders.sorted() { parts[order] = problem.pools[pool][position] }
  }

  parts
}

// Searches breadth first for an order that can take a spare part, starting with the new one.
fn Matching.place<Part: Ordered + Copy + Owned>(edit self, problem: Problem<Part>, order: Size) {
  if @is_group_reached[problem.orders[order]] { return }
  @is_group_reached[problem.orders[order]] = true

  var movers: List<Size> = [order], next = 0
  while next < movers.size {
    mover = movers[next]
    next += 1
    pools = problem.groups[problem.orders[mover]]
    if @best_spare_pool(problem, pools) is some(pool) {
      @shift(mover, pool)
      return @clear_marks(problem, movers)
    }

    for pool in pools {
      if @reached_by[pool] is not none { continue }
      @reached_by[pool] = mover
      for holder in @holders[pool] {
        if not replace(edit @is_group_reached[problem.orders[holder]], true) { movers.push(holder) }
      }
    }
  }
}

fn Matching.best_spare_pool<Part: Ordered + Copy + Owned>(
  self,
  problem: Problem<Part>,
  pools: [Size],
) -> Size? {
  spare = pools.filter(pool => @holders[pool].size < problem.pools[pool].size)
  spare.min_by(pool => problem.pools[pool][@holders[pool].size])
}

// Moves an order to a pool with a spare part. The order that was after its old part then takes
// that, and so on, back to the new order.
fn Matching.shift(edit self, order: Size, spare_pool: Size) {
  var mover = order, pool = spare_pool
  loop {
    @holders[pool].push(mover)
    pool = replace(edit @pool_of[mover], pool) else return
    @holders[pool].retain(holder => holder != mover)
    mover = @reached_by[pool] else panic("the search found this order through its pool")
  }
}

fn Matching.clear_marks<Part>(edit self, problem: Problem<Part>, movers: [Size]) {
  for mover in movers {
    group = problem.orders[mover]
    @is_group_reached[group] = false
    for pool in problem.groups[group] { @reached_by[pool] = none }
  }
}
