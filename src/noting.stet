// Gathers the places that a rebuild finds missing.
//
// A rebuild can come to one place millions of times, and its owner's identifier and its path can
// both be long. So a cursor looks its owner up just once, and each place on a long path gets a
// number, its mark, which is found from the mark before it and one name. A cursor keeps its marks,
// and only has to find the new ones.

import ./budgeting { Budget, bytes_per_value, name_bytes, path_bytes, ref_bytes }
import ./rebuilding_rules { Place, least_bytes }
import ./values { Fields, Path, Ref }

// Where the value that's being rebuilt is stored: the nearest entity around it, and the path from
// there. The entity is borrowed, since each level has a cursor and an identifier can be long.
pub type Cursor {
  pub readonly owner: read Ref?,
  pub readonly row: read Fields?,  // So that the owner is only looked up once.
  pub readonly path: Path = [],
  entry: Size? = none,     // The owner's position in the notes, once that's been looked up.
  marks: List<Size> = [],  // For the path's first name, its first two, and so on.
}

pub fn Cursor.new(owner: read Ref?, row: read Fields?) -> Cursor { Cursor { owner, row } }

pub fn Cursor.enter(edit self, name: Str) { @path.push(name) }

pub fn Cursor.leave(edit self) {
  _ = @path.pop()
  @marks.truncate(@path.size)
}

// The last step to a place. `after` is none if that's from its owner.
data Step { entry: Size, after: Size?, name: Text }

type Marked { is_listed: Bool = false, path: ProofOnly<[Text]> }

// A mark is a position in `steps`.
pub type Notes {
  pub readonly missing: Map<Ref?, Set<Path>> = Map(),
  steps: Map<Step, Marked> = Map(),
}
  claim every step, marked in @steps {
    step.entry < @missing.size
      and (if step.after is some(mark) {
        mark < @steps.size and marked.path == @steps.value_at(mark).path + [step.name]
      } else {
        marked.path == [step.name]
      })
      and (not marked.is_listed or @missing.value_at(step.entry).has(marked.path))
  }

pub fn Notes.new() -> Notes { Notes {} }

pub fn Notes.into_map(take self) -> Map<Ref?, Set<Path>> { take @missing }

// Lists the cursor's place. The list is part of the result, so it counts toward the limit.
pub fn Notes.add(edit self, edit place: Cursor, edit budget: Budget) {
  entry = place.entry else @entry_for(place.owner, edit budget)
  place.entry = entry
  if is_short(place.path) { return @add_path(entry, place.path, edit budget) }

  while place.marks.size < place.path.size { @mark_next(entry, edit place, edit budget) }
  mark = place.marks[place.path.size - 1]
  if not @steps.value_at(mark).is_listed {
    @add_path(entry, place.path, edit budget)
    @steps.value_at(mark).is_listed = true
  }
}

// Most paths are quicker to look up whole. The last name is the view's or the schema's, so it
// doesn't count.
fn is_short(path: Path) -> Bool {
  path.size <= 1 or (path.size <= 8 and path[..path.size - 1].all(name => name.size <= 128))
}

fn Notes.add_path(edit self, entry: Size, path: Path, edit budget: Budget) {
  if @missing.value_at(entry).add(path) { budget.spend(path_bytes(path)) }
}

fn Notes.mark_next(edit self, entry: Size, edit place: Cursor, edit budget: Budget) {
  depth = place.marks.size
  step = Step { entry, after: place.marks.last(), name: place.path[depth] }
  mark = @steps.position(step) else {
    budget.spend(name_bytes(step.name))
    @steps.put(step, Marked { path: proof_only(place.path[..depth + 1]) })
    @steps.size - 1
  }

  place.marks.push(mark)
}

fn Notes.entry_for(edit self, entity: read Ref?, edit budget: Budget) -> Size {
  bytes = bytes_per_value + (entity.map(ref => ref_bytes(ref)) else 0)
  budget.check_size(bytes)
  owner: Ref? = entity
  if @missing.position(owner) is some(entry) { return entry }
  budget.spend(bytes)
  @missing.put(owner, Set())
  @missing.size - 1
}
