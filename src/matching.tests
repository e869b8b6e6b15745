import random

fn parts_given(problem: Problem<Int>) -> List<Int?> {
  solve(problem).slot_of.map(given => given.map(slot => problem.pools[slot.pool][slot.position]))
}

test "an older order moves over, so that a fussier one is covered too" {
  problem = Problem<Int> {
    pools: [[1], [2], [3]],
    groups: [[0, 1], [1, 2], [0]],
    orders: [0, 1, 2],
  }

  expect parts_given(problem) == [2, 3, 1]
}

test "the least parts are used first, and go to the oldest orders" {
  expect parts_given(Problem<Int> { pools: [[5, 6], [1, 9]], groups: [[0, 1]], orders: [0, 0, 0] })
    == [1, 5, 6]
}

test "the newest orders go without" {
  expect parts_given(Problem<Int> {
    pools: [[1], []],
    groups: [[0], [1], []],
    orders: [1, 0, 0, 2],
  }) == [none, 1, none, none]
}

// Tries every way to hand out the parts, and returns which of the orders from `first` on are
// covered in the best: the most orders, and then the oldest.
fn best_coverage(problem: Problem<Int>, first: Int, edit spare: List<Int>) -> List<Bool> {
  group = problem.orders.get(first) else return []
  var ways: List<List<Bool>> = [[false] + best_coverage(problem, first + 1, edit spare)]
  for pool in problem.groups[group] {
    if spare[pool] == 0 { continue }
    spare[pool] -= 1
    ways.push([true] + best_coverage(problem, first + 1, edit spare))
    spare[pool] += 1
  }

  ways.max_by(way => (way.count(is_covered => is_covered), copy way)) else panic("there's one way")
}

fn expect_best(problem: Problem<Int>) {
  parts = parts_given(problem)
  var spare: List<Int> = problem.pools.map(pool => Int(pool.size))
  expect parts.map(part => part is not none) == best_coverage(problem, 0, edit spare)
  for order, given in parts {
    part = given else continue
    expect parts.count(other => other == part) == 1
    fitting = problem.groups[problem.orders[order]].flat_map(pool => problem.pools[pool])
    expect fitting.has(part)
    expect fitting.all(other => other >= part or parts.has(other))  // No spare part is less.
  }
}

fn pools_in(mask: Int) -> List<Size> {
  List.filled_by(5, pool => Size(pool)).filter(pool => ((mask >> pool) & 1) == 1)
}

test "every way that four parts can fit four orders is solved as well as by brute force" {
  set_time_limit(120s)
  for fits in 0..(1 << 16) {
    groups = List.filled_by(4, group => pools_in((fits >> (4 * group)) & 15))
    expect_best(Problem { pools: [[0], [1], [2], [3]], groups, orders: [0, 1, 2, 3] })
  }
}

test "larger pools and groups are solved as well as by brute force" (seed: u64) {
  var rng = random.new(seed)
  for _ in 0..10 {
    pools = List.filled_by(5, pool => List.filled_by(rng.below(3), part => 5 * part + pool))
    groups = List.filled_by(5, _ => pools_in(rng.below(32)))
    expect_best(Problem { pools, groups, orders: List.filled_by(7, _ => Size(rng.below(5))) })
  }
}

test "one order can make 5,000 others move" {
  count = 5_000
  pools: List<List<Int>> = List.filled_by(count + 1, pool => [pool])
  var groups: List<List<Size>> = List.filled_by(count, group => [group, group + 1])
  groups.push([0])
  parts =
    parts_given(Problem { pools, groups, orders: List.filled_by(count + 1, order => Size(order)) })
  for order, part in parts { expect part == (order + 1) % (count + 1) }
}
