// The single orders that compete with jobs for one kind of part, during one placing of the jobs.
import ./job_plan { JobPlan }
import ./matching
import ./names { Kind, Model }
import ./numbering { Numbering }
import ./reshuffle
import ./slack { Slack }
import ./state { State }
import ./stock { Stock }

// What it would cost the orders if a job took a part.
pub type Cost = nothing | newer_order | older_order

pub type Rivals {
  donors: Numbering,  // Each donor's parts are a pool.
  groups: List<List<Size>>,
  all: Slack,
  older: Slack,        // The orders that are older than the job being placed.
  newer: List<Rival>,  // The others, newest first.
}

data Rival { number: Int, group: Size }

// `job_models` has the model of each job that may still take a part of this kind.
pub fn Rivals.new(
  state: State,
  plan: JobPlan,
  edit stock: Stock,
  kind: Kind,
  job_models: [Model],
) -> Rivals {
  orders = reshuffle.waiting_orders(state, kind)
  var wanted = Numbering(), donors = Numbering()
  order_groups = wanted.add_all(orders.map(((_, order)) => order.model))
  job_groups = wanted.add_all(job_models)
  groups = wanted.models.map(model => donors.add_all(state.donors(kind, model)))

  // A pool with a part for everyone who could use it never runs out, so counting stops there.
  demand = matching.count_demand(groups, order_groups + job_groups, pool_count: donors.models.size)
  pool_sizes = List.filled_by(demand.size, pool => {
    stock.count(state, plan, donors.models[pool], kind, limit: demand[pool])
  })

  var all = Slack(pool_sizes), newer = List<Rival>()
  for position, group in reverse order_groups {
    all.add_order(groups, group)
    newer.push(Rival { number: orders[position].1.number, group })
  }

  Rivals { donors, groups, all, older: Slack(pool_sizes), newer }
}

// Moves down the line to the job with this number.
pub fn Rivals.advance_to(edit self, number: Int) {
  while @newer.last() is some(rival) and rival.number < number {
    @older.add_order(@groups, rival.group)
    _ = @newer.pop()
  }
}

// The donor has to have a free part.
pub fn Rivals.cost(edit self, donor: Model) -> Cost {
  pool = @donors.position(donor)
  if @all.can_spare(@groups, pool) { return :nothing }
  if @older.can_spare(@groups, pool) { :newer_order } else { :older_order }
}

pub fn Rivals.remove_part(edit self, donor: Model) {
  pool = @donors.position(donor)
  @all.remove_part(@groups, pool)
  @older.remove_part(@groups, pool)
}
