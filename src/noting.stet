// Gathers the places that a rebuild finds missing.
//
// A rebuild can come to one place millions of times, and its owner's identifier and its path can
// both be long. So each place on the way to a missing one gets a number, its mark, which is found
// from the mark before it and one name. A cursor keeps its marks, and only has to find the new
// ones.

import ./budgeting { Budget, bytes_per_value, path_bytes, ref_bytes }
import ./rebuilding_rules { Place, least_bytes }
import ./values { Fields, Path, Ref }

// Where the value that's being rebuilt is stored: the nearest entity around it, and the path from
// there. The entity is borrowed, since each level has a cursor and an identifier can be long.
pub type Cursor {
  pub readonly owner: read Ref?,
  pub readonly row: read Fields?,  // So that the owner is only looked up once.
  pub readonly path: Path = [],
  entry: Size? = none,     // The owner's position in the notes, once that's been looked up.
  marks: List<Size> = [],  // For the path's first name, its first two, and so on.
}

pub fn Cursor.new(owner: read Ref?, row: read Fields?) -> Cursor { Cursor { owner, row } }

pub fn Cursor.enter(edit self, name: Str) { @path.push(name) }

pub fn Cursor.leave(edit self) {
  _ = @path.pop()
  @marks.truncate(@path.size)
}

// The last step to a place. `after` is none if that's from its owner.
data Step { entry: Size, after: Size?, name: Text }

type Marked { is_listed: Bool = false, path: ProofOnly<[Text]> }

// A mark is a position in `steps`.
pub type Notes {
  pub readonly missing: Map<Ref?, Set<Path>> = Map(),
  steps: Map<Step, Marked> = Map(),
}
  claim every step, marked in @steps {
    step.entry < @missing.size
      and (if step.after is some(mark) {
        mark < @steps.size and marked.path == @steps.value_at(mark).path + [step.name]
      } else {
        marked.path == [step.name]
      })
      and (not marked.is_listed or @missing.value_at(step.entry).has(marked.path))
  }

pub fn Notes.new() -> Notes { Notes {} }

pub fn Notes.into_map(take self) -> Map<Ref?, Set<Path>> { take @missing }

// Lists the cursor's place. The list is part of the result, so it counts toward the limit.
pub fn Notes.add(edit self, edit place: Cursor, edit budget: Budget) {
  entry = place.entry else @entry_for(place.owner, edit budget)
  place.entry = entry
  for depth in place.marks.size..place.path.size {
    step = Step { entry, after: place.marks.last(), name: place.path[depth] }
    marked = Marked { path: proof_only(place.path[..depth + 1]) }
    place.marks.push(@steps.position_or_insert(step, marked))
  }

  edit marked = @steps.value_at(place.marks[place.path.size - 1])
  if not marked.is_listed {
    budget.spend(path_bytes(place.path))
    @missing.value_at(entry).add(place.path)
    marked.is_listed = true
  }
}

fn Notes.entry_for(edit self, entity: read Ref?, edit budget: Budget) -> Size {
  bytes = bytes_per_value + (entity.map(ref => ref_bytes(ref)) else 0)
  budget.check_size(bytes)
  owner: Ref? = entity
  if @missing.position(owner) is some(entry) { return entry }
  budget.spend(bytes)
  @missing.put(owner, Set())
  @missing.size - 1
}
