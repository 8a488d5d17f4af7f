// Decides where a repeating part of a view, such as `name friends ^`, writes each entity in full.
//
// Stopping only where an entity is inside itself would end too, but twenty people who all know each
// other would be written 19! times. So each entity is written once, at the first place that's as
// near to the start as any.
//
// A part begins when the rebuild enters an entity with a block of another cycle than the one it's
// in. The part searches from that entity, and pays the budget for what it finds. It ends when the
// rebuild leaves that entity, and the budget then gets all of that back.

import ./budgeting { Budget }
import ./effort { Effort }
import ./searching { Distances, Search, Visit }
import ./storing { Rows }
import ./values { Levels, Ref }
import ./views { BlockId, View }

// `open` has the parts that have begun and not yet ended, outermost first.
pub type Parts { rows: read Rows, view: read View, pub readonly open: List<Part> = [] }

pub data Part {
  cycle: BlockId,
  distances: Distances,
  paid_bytes: Int,
  written: Set<Size> = Set(),  // Positions in `distances`, which has paid for the keys.
  distance: Size = 0,          // That of the innermost entity that's being written.
}

pub fn Parts.new(rows: read Rows, view: read View) -> Parts { Parts { rows, view } }

// For an entity whose block repeats. Returns true if it's to be written in full here. If so, call
// `leave` once it has been.
pub fn Parts.enter(
  edit self,
  ref: Ref,
  block: BlockId,
  levels_left: Levels,
  edit budget: Budget,
  edit effort: Effort,
) -> Bool {
  cycle = views.cycle_of(@view, block) else panic("only called for a block that repeats")
  if edit @open.last() is some(part) and part.cycle == cycle { return part.step_to(ref, block) }

  var search = Search { rows: @rows, view: @view, cycle, budget, effort }
  distances = search.run(ref, block, levels_left)
  var part = Part { cycle, distances, paid_bytes: search.budget.spent - budget.spent }
  budget.spend(part.paid_bytes)
  effort = search.effort
  part.written.add(part.position_of(ref, block))
  @open.push(part)
  true
}

pub fn Parts.leave(edit self, edit budget: Budget) {
  edit part = @open.last() else panic("an entity is entered before it's left")
  if part.distance > 0 {
    part.distance -= 1
    return
  }

  part.check_all_written()
  budget.refund(part.paid_bytes)
  _ = @open.pop()
}

// Returns false if the entity has a nearer place, or has been written already.
fn Part.step_to(edit self, ref: Ref, block: BlockId) -> Bool {
  at = @position_of(ref, block)
  if @distances.value_at(at) != @distance + 1 or not @written.add(at) { return false }
  @distance += 1
  true
}

fn Part.position_of(self, ref: Ref, block: BlockId) -> Size {
  @distances.position(Visit { ref, block })
    else panic("the search finds all that the rebuild comes to")
}

// Together with the test in `position_of`, this stops a fault in the search from silently leaving
// an entity as its identifier everywhere, with none of its missing fields listed.
fn Part.check_all_written(self) {
  claim every visit: Visit {
    if @distances.position(visit) is some(at) { @written.has(at) }
  }

  for at in 0..@distances.size {
    if not @written.has(at) { panic("the rebuild writes all that the search found") }
  }
}
