// Finds each entity that a repeating part of a view comes to, and how near it is to the part's
// start. This is a breadth-first search, made before the rebuild's own depth-first walk.

import ./budgeting { Budget }
import ./costs { bytes_per_value, member_bytes, ref_bytes }
import ./effort { Effort }
import ./storing { Rows }
import ./values { Fields, Levels, Ref, Value }
import ./views { BlockId, View }

// An entity, and the block that it's to be written with.
pub data Visit { ref: Ref, block: BlockId }

// A distance counts references from the start.
pub type Distances = Map<Visit, Int>

// A search can reach each entity once for each block, so it keeps to both of the rebuild's limits.
// `reached` has what it has found at the next distance.
pub data Search {
  rows: read Rows,
  view: read View,
  cycle: BlockId,
  budget: Budget,
  effort: Effort,
  reached: List<Visit> = [],
}

// Each visit that's kept is paid for from the search's budget.
pub fn Search.run(edit self, start: Ref, block: BlockId, levels_left: Levels) -> Distances {
  var distances = Distances()
  @reach(start, block)

  // The rebuild fails before it gets any further from the start than this.
  for distance in 0..=levels_left {
    if @reached.is_empty() { break }
    for visit in replace(edit @reached, []) {
      if distances.has(visit) {
        @budget.refund(ref_bytes(visit.ref))
        continue
      }

      distances[visit] = distance
      fields = @rows.get(visit.ref) else continue
      @follow_fields(fields, visit.ref.type_name, visit.block, levels_left)
    }
  }

  distances
}

fn Search.reach(edit self, ref: Ref, block: BlockId) {
  @budget.spend(ref_bytes(ref))
  @reached.push(Visit { ref, block })
}

// Reaches the references that the view follows from these fields without leaving the cycle. This
// stops where the rebuild would be too deep, since the rebuild's levels are already on the stack.
fn Search.follow_fields(
  edit self,
  fields: Fields,
  type_name: Str?,
  block: BlockId,
  levels_left: Levels,
) {
  wanted = @budget.list_wanted(@view, :block(block), type_name, fields)
  wanted_bytes = wanted.sum(each => member_bytes(each.name))
  @budget.spend(wanted_bytes)
  for each in wanted {
    value = fields.get(each.name) else continue
    @effort.search(member_bytes(each.name))
    if levels_left > 0 and each.pick is :block(inner) and views.cycle_of(@view, inner) == @cycle {
      @follow(value, inner, levels_left - 1)
    }
  }

  @budget.refund(wanted_bytes)
}

fn Search.follow(edit self, value: Value, block: BlockId, levels_left: Levels) {
  @effort.search(bytes_per_value)
  match value {
    :null | :bool(_) | :number(_) | :text(_) => {}
    :list(items) => if levels_left > 0 {
      for item in items { @follow(item, block, levels_left - 1) }
    }
    :object(fields) => @follow_fields(fields, none, block, levels_left)
    :ref(ref) => {
      @effort.look_up(ref)
      @reach(ref, block)
    }
  }
}
