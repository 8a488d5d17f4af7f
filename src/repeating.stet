// Decides where a repeating part of a view, such as `name friends ^`, writes each entity in full.
//
// Stopping only where an entity is inside itself would end too, but twenty people who all know each
// other would be written 19! times. So each entity is written once, at the first place that's as
// near to the start as any. That takes a breadth-first search, made here before the rebuild's own
// depth-first walk.

import ./budgeting { Budget }
import ./costs { bytes_per_value, member_bytes, ref_bytes }
import ./effort { Effort }
import ./storing { Rows }
import ./values { Fields, Levels, Ref, Value }
import ./views { BlockId, View, Wanted }

// An entity, and the block that it's to be written with.
pub data Visit { ref: Ref, block: BlockId }

// A distance counts references from the start. `distance` is that of the next entity that the
// rebuild comes to.
pub type Plan {
  pub readonly cycle: BlockId,
  pub readonly distances: Map<Visit, Int>,
  // Positions in `distances`, which has paid for the keys.
  pub readonly written: Set<Size> = Set(),
  distance: Int = 0,
}

// The search can reach each entity once for each block, so it's paid for from the budget.
pub fn Plan.new(
  rows: Rows,
  view: View,
  cycle: BlockId,
  start: Ref,
  block: BlockId,
  levels_left: Levels,
  edit budget: Budget,
  edit effort: Effort,
) -> Plan {
  claim budget.max_bytes == (old budget).max_bytes

  budget.spend(ref_bytes(start))
  var distances = Map<Visit, Int>()
  var reached: List<Visit> = [Visit { ref: start, block }]

  // The rebuild fails before it gets any further from the start than this.
  for distance in 0..=levels_left {
    if reached.is_empty() { break }
    for visit in replace(edit reached, []) {
      if distances.has(visit) {
        budget.refund(ref_bytes(visit.ref))
        continue
      }

      distances[visit] = distance
      fields = rows.get(visit.ref) else continue
      wanted = budget.list_wanted(view, :block(visit.block), visit.ref.type_name, fields)
      find_in_fields(
        view,
        cycle,
        fields,
        wanted,
        levels_left,
        edit reached,
        edit budget,
        edit effort,
      )
    }
  }

  Plan { cycle, distances }
}

// Returns true if the entity is to be written in full here. If so, call `leave` once it has been.
pub fn Plan.enter(edit self, ref: Ref, block: BlockId) -> Bool {
  at = @distances.position(Visit { ref, block })
    else panic("the search finds all that the rebuild comes to")
  if @distances.value_at(at) != @distance or not @written.add(at) { return false }
  @distance += 1
  true
}

pub fn Plan.leave(edit self) { @distance -= 1 }

// Together with the test in `enter`, this stops a fault in the search from silently leaving an
// entity as its identifier everywhere, with none of its missing fields listed.
pub fn Plan.finish(self) {
  claim every visit: Visit {
    if @distances.position(visit) is some(at) { @written.has(at) }
  }

  for at in 0..@distances.size {
    if not @written.has(at) { panic("the rebuild writes all that the search found") }
  }
}

// Finds the references that the view follows from these fields without leaving the cycle. It stops
// where the rebuild would be too deep, whose own levels are already on the stack.
fn find_in_fields(
  view: View,
  cycle: BlockId,
  fields: Fields,
  wanted: [Wanted],
  levels_left: Levels,
  edit found: List<Visit>,
  edit budget: Budget,
  edit effort: Effort,
) {
  claim budget.max_bytes == (old budget).max_bytes

  wanted_bytes = wanted.sum(each => member_bytes(each.name))
  budget.spend(wanted_bytes)
  for each in wanted {
    value = fields.get(each.name) else continue
    effort.search(member_bytes(each.name))
    if levels_left > 0 and each.pick is :block(inner) and views.cycle_of(view, inner) == cycle {
      find_in_value(
        view,
        cycle,
        value,
        inner,
        levels_left - 1,
        edit found,
        edit budget,
        edit effort,
      )
    }
  }

  budget.refund(wanted_bytes)
}

fn find_in_value(
  view: View,
  cycle: BlockId,
  value: Value,
  block: BlockId,
  levels_left: Levels,
  edit found: List<Visit>,
  edit budget: Budget,
  edit effort: Effort,
) {
  claim budget.max_bytes == (old budget).max_bytes

  effort.search(bytes_per_value)
  match value {
    :null | :bool(_) | :number(_) | :text(_) => {}
    :list(items) => {
      if levels_left == 0 { return }
      for item in items {
        find_in_value(
          view,
          cycle,
          item,
          block,
          levels_left - 1,
          edit found,
          edit budget,
          edit effort,
        )
      }
    }
    :object(fields) => {
      wanted = budget.list_wanted(view, :block(block), none, fields)
      find_in_fields(view, cycle, fields, wanted, levels_left, edit found, edit budget, edit effort)
    }
    :ref(ref) => {
      effort.look_up(ref)
      budget.spend(ref_bytes(ref))
      found.push(Visit { ref, block })
    }
  }
}
