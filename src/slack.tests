import random
import ./matching { Problem }

test "a part can be spared while its order has somewhere else to go" {
  groups: List<List<Size>> = [[0, 1], [1, 2]]
  var slack = Slack([1, 1, 1])
  for group in 0..2 { slack.add_order(groups, group) }
  for pool in 0..3 { expect slack.can_spare(groups, pool) }

  slack.remove_part(groups, 0)
  for pool in 1..3 { expect not slack.can_spare(groups, pool) }
}

fn most_covered(sizes: [Size], groups: [List<Size>], orders: [Size]) -> Int {
  problem = Problem<Int> { pools: sizes.map(size => List.filled(size, 0)), groups, orders }
  matching.solve(problem).slot_of.count(slot => slot is not none)
}

test "as orders come and parts go, it agrees with solving afresh" (seed: u64) {
  var rng = random.new(seed)
  all_pools = List.filled_by(6, pool => Size(pool))
  for _ in 0..10 {
    groups = List.filled_by(6, _ => all_pools.filter(_ => rng.below(3) == 0))
    var sizes = all_pools.map(_ => Size(rng.below(5))), orders = List<Size>(), slack = Slack(sizes)
    for _ in 0..40 {
      if rng.below(3) == 0 {
        group = Size(rng.below(groups.size))
        orders.push(group)
        slack.add_order(groups, group)
      }

      pool = Size(rng.below(sizes.size))
      if sizes[pool] == 0 { continue }
      var fewer = copy sizes
      fewer[pool] -= 1
      expect slack.can_spare(groups, pool)
        == (most_covered(fewer, groups, orders) == most_covered(sizes, groups, orders))
      if rng.below(4) == 0 {
        slack.remove_part(groups, pool)
        sizes = fewer
      }
    }
  }
}
