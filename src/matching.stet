// Matches orders to parts, so that as many orders as possible get one.
//
// Orders are placed oldest first. When all that fits an order is taken, earlier orders move to
// other parts to make room, along an augmenting path, but none of them is ever left without. The
// result is a maximum matching, and of all those, one that covers the oldest orders.
//
// Parts that are alike form a *pool*, and orders that are alike form a *group*, which keeps the
// search small. Pools, groups and orders are all known by their positions.

pub data Problem<Part> {
  pools: List<List<Part>>,   // Each is sorted, and the least part is the one to use first.
  groups: List<List<Size>>,  // The pools that fit each group.
  orders: List<Size>,        // Each order's group, oldest first.
}

// Where a part is among the pools.
data Slot { pool: Size, position: Size }

type Matching {
  slot_of: List<Slot?>,       // for each order
  holders: List<List<Size>>,  // The orders that have each pool's first parts.
  // The marks of a search. A search that fails leaves its marks, since all that it reached is full
  // for good, and later searches then skip it.
  reached_by: List<Size?>,    // The order that would move into each pool.
  is_group_reached: List<Bool>,
}

// Returns each order's part.
pub fn solve<Part: Ordered + Copy + Owned>(problem: Problem<Part>) -> List<Part?> {
  claim result.size == problem.orders.size
  claim every given in result {
    if given is some(part) {
      any pool in problem.pools {
        any other in pool { identical(other, part) }
      }
    }
  }

  var matching = Matching {
    slot_of: List.filled(problem.orders.size, none),
    holders: List.filled(problem.pools.size, List<Size>()),
    reached_by: List.filled(problem.pools.size, none),
    is_group_reached: List.filled(problem.groups.size, false),
  }

  for order, _ in problem.orders { matching.place(problem, order) }

  matching.slot_of.map(given => given.map(slot => problem.pools[slot.pool][slot.position]))
}

// Searches breadth first for an order that can take a spare part, starting with the new one.
fn Matching.place<Part: Ordered + Copy + Owned>(edit self, problem: Problem<Part>, order: Size) {
  if @is_group_reached[problem.orders[order]] { return }
  @is_group_reached[problem.orders[order]] = true

  var movers: List<Size> = [order], next = 0
  while next < movers.size {
    mover = movers[next]
    next += 1
    pools = problem.groups[problem.orders[mover]]
    if @best_spare_pool(problem, pools) is some(pool) {
      @shift(mover, pool)
      return @clear_marks(problem, movers)
    }

    for pool in pools {
      if @reached_by[pool] is not none { continue }
      @reached_by[pool] = mover
      for holder in @holders[pool] {
        if not replace(edit @is_group_reached[problem.orders[holder]], true) { movers.push(holder) }
      }
    }
  }
}

fn Matching.best_spare_pool<Part: Ordered + Copy + Owned>(
  self,
  problem: Problem<Part>,
  pools: [Size],
) -> Size? {
  spare = pools.filter(pool => @holders[pool].size < problem.pools[pool].size)
  spare.min_by(pool => problem.pools[pool][@holders[pool].size])
}

// Moves an order to a pool with a spare part. The order that was after its old part then takes
// that very part, and so on, back to the new order. No other order's part changes, or it might end
// up with a worse one than a spare part that it had passed over.
fn Matching.shift(edit self, order: Size, spare_pool: Size) {
  var mover = order, slot = Slot { pool: spare_pool, position: @holders[spare_pool].size }
  @holders[spare_pool].push(mover)
  loop {
    slot = replace(edit @slot_of[mover], slot) else return
    mover = @reached_by[slot.pool] else panic("the search found this order through its pool")
    @holders[slot.pool][slot.position] = mover
  }
}

fn Matching.clear_marks<Part>(edit self, problem: Problem<Part>, movers: [Size]) {
  for mover in movers {
    group = problem.orders[mover]
    @is_group_reached[group] = false
    for pool in problem.groups[group] { @reached_by[pool] = none }
  }
}
