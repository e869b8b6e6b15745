// Tells whether some orders for one kind of part can spare a part, as jobs take parts one by one.
//
// It keeps a maximum matching, in the pools and groups of matching.stet, and mends that after each
// step. Solving it again for each job and car would be far too slow.

pub type Slack {
  spare: List<Size>,          // How many of each pool's parts no order holds.
  holders: List<List<Size>>,  // The groups of the orders that hold each pool's parts.
  // A search that fails leaves its marks. Orders only come and parts only go, so no pool that it
  // reached will ever have a part to spare, and its holders no longer matter.
  is_reached: List<Bool>,
}

// A pool that a search has reached, and the holder that would move there from an earlier step's.
data Step { pool: Size, mover: Mover? }
data Mover { step: Size, position: Size }

pub fn Slack.new(pool_sizes: [Size]) -> Slack {
  Slack {
    spare: pool_sizes,
    holders: List.filled(pool_sizes.size, List<Size>()),
    is_reached: List.filled(pool_sizes.size, false),
  }
}

// `groups` lists the pools that fit each group, and has to be the same in every call.
pub fn Slack.add_order(edit self, groups: [List<Size>], group: Size) {
  pool = @make_room(groups, groups[group]) else return
  @spare[pool] -= 1
  @holders[pool].push(group)
}

// Whether as many orders could be covered with one part fewer in this pool, which has to have one.
pub fn Slack.can_spare(edit self, groups: [List<Size>], pool: Size) -> Bool {
  @make_room(groups, [pool]) is not none
}

pub fn Slack.remove_part(edit self, groups: [List<Size>], pool: Size) {
  if @can_spare(groups, pool) { @spare[pool] -= 1 }
}

// Returns one of these pools that has a spare part, after moving orders over if it has to.
fn Slack.make_room(edit self, groups: [List<Size>], pools: [Size]) -> Size? {
  if pools.first_where(pool => @spare[pool] > 0) is some(pool) { return pool }

  var trail = List<Step>()
  for pool in pools {
    if not replace(edit @is_reached[pool], true) { trail.push(Step { pool, mover: none }) }
  }

  if not @search(groups, edit trail) { return none }
  for step in trail { @is_reached[step.pool] = false }
  @shift(trail)
}

// Extends the trail breadth first, and returns true once it ends at a pool with a spare part.
fn Slack.search(edit self, groups: [List<Size>], edit trail: List<Step>) -> Bool {
  var tried = Set<Size>(), step: Size = 0
  while step < trail.size {
    full_pool = trail[step].pool
    for position, group in @holders[full_pool] {
      if not tried.add(group) { continue }
      for pool in groups[group] {
        if replace(edit @is_reached[pool], true) { continue }
        trail.push(Step { pool, mover: Mover { step, position } })
        if @spare[pool] > 0 { return true }
      }
    }

    step += 1
  }

  false
}

// Moves each holder along the trail, and returns the pool at its start, which then has the spare.
fn Slack.shift(edit self, trail: [Step]) -> Size {
  var step = trail[trail.size - 1]
  while step.mover is some(mover) {
    source = trail[mover.step]
    group = @holders[source.pool].swap_remove(mover.position)
    @holders[step.pool].push(group)
    @spare[step.pool] -= 1
    @spare[source.pool] += 1
    step = source
  }

  step.pool
}
