// Decides where a repeating part of a view, such as `name friends ^`, writes each entity in full.
//
// Stopping only where an entity is inside itself would end too, but twenty people who all know each
// other would be written 19! times. So each entity is written once, at the first place that's as
// near to the start as any.

import ./budgeting { Budget }
import ./effort { Effort }
import ./searching { Distances, Search, Visit }
import ./storing { Rows }
import ./values { Levels, Ref }
import ./views { BlockId, View }

// `distance` is that of the next entity that the
// rebuild comes to.
pub type Plan {
  pub readonly cycle: BlockId,
  pub readonly distances: Distances,
  // Positions in `distances`, which has paid for the keys.
  pub readonly written: Set<Size> = Set(),
  distance: Int = 0,
}

pub fn Plan.new(
  rows: Rows,
  view: View,
  cycle: BlockId,
  start: Ref,
  block: BlockId,
  levels_left: Levels,
  edit budget: Budget,
  edit effort: Effort,
) -> Plan {
  var search = Search { rows, view, cycle, budget, effort }
  distances = search.run(start, block, levels_left)
  budget.spend(search.budget.spent - budget.spent)
  effort = search.effort
  Plan { cycle, distances }
}

// Returns true if the entity is to be written in full here. If so, call `leave` once it has been.
pub fn Plan.enter(edit self, ref: Ref, block: BlockId) -> Bool {
  at = @distances.position(Visit { ref, block })
    else panic("the search finds all that the rebuild comes to")
  if @distances.value_at(at) != @distance or not @written.add(at) { return false }
  @distance += 1
  true
}

pub fn Plan.leave(edit self) { @distance -= 1 }

// Together with the test in `enter`, this stops a fault in the search from silently leaving an
// entity as its identifier everywhere, with none of its missing fields listed.
pub fn Plan.finish(self) {
  claim every visit: Visit {
    if @distances.position(visit) is some(at) { @written.has(at) }
  }

  for at in 0..@distances.size {
    if not @written.has(at) { panic("the rebuild writes all that the search found") }
  }
}
