// Gathers the places that a rebuild finds missing.
//
// A rebuild can come to one place millions of times, and its owner's identifier and its path can
// both be long. So a cursor looks its owner up just once, and each place on a long path gets a
// number, its mark, which is found from the mark before it and one name. A cursor keeps its marks,
// and only has to find the new ones.
//
// A method with a `proved require` is `internal`. If it were `pub`, each importer's release would
// have to prove that of its callers, and so repeat all the proofs of rebuilding.

part proofs/noting

import ./budgeting { Budget }
import ./costs { bytes_per_value, name_bytes, path_bytes, ref_bytes }
import ./rebuilding_rules { Place, least_bytes }
import ./values { Fields, Path, Ref }

// Where the value that's being rebuilt is stored: the nearest entity around it, and the path from
// there. The entity is borrowed, since each level has a cursor and an identifier can be long.
pub type Cursor {
  pub readonly owner: read Ref?,
  pub readonly row: read Fields?,  // So that the owner is only looked up once.
  pub readonly path: Path = [],
  entry: Size? = none,     // The owner's position in the notes, once that's been looked up.
  marks: List<Size> = [],  // For the path's first name, its first two, and so on.
}

pub fn Cursor.new(owner: read Ref?, row: read Fields?) -> Cursor { Cursor { owner, row } }

pub fn Cursor.enter(edit self, name: Text) {
  claim @owner == (old self).owner and identical(@row, (old self).row)
  claim @path == old @path + [name]
  claim every notes: Notes {
    if notes.knows(old self) { notes.knows(self) }
  }

  @path.push(name)
}

internal fn Cursor.leave(edit self) {
  proved require @path.size > 0
  claim @owner == (old self).owner and identical(@row, (old self).row)
  claim @path == (old @path)[..(old @path).size - 1]
  claim every notes: Notes {
    if notes.knows(old self) { notes.knows(self) }
  }

  _ = @path.pop()
  @marks.truncate(@path.size)
}

// The last step to a place. `after` is none if that's from its owner.
data Step { entry: Size, after: Size?, name: Text }

type Marked { is_listed: Bool = false, path: ProofOnly<[Text]> }

// A mark is a position in `steps`. Each has its place's path, and is listed only if that place is.
pub type Notes {
  pub readonly missing: Map<Ref?, Set<Path>> = Map(),
  steps: Map<Step, Marked> = Map(),
}
  claim every step, marked in @steps {
    step.entry < @missing.size
      and (if step.after is some(mark) {
        mark < @steps.size and marked.path == @steps.value_at(mark).path + [step.name]
      } else {
        marked.path == [step.name]
      })
  }
  claim every step, marked in @steps {
    every path: Path {
      if marked.is_listed and path == marked.path {
        step.entry < @missing.size and @missing.value_at(step.entry).has(path)
      }
    }
  }

pub fn Notes.new() -> Notes { Notes {} }

pub fn Notes.into_map(take self) -> Map<Ref?, Set<Path>> { take @missing }

// Lists the cursor's place. The list is part of the result, so it counts toward the limit.
internal fn Notes.add(edit self, edit cursor: Cursor, edit budget: Budget) {
  proved require @knows(cursor)
  claim if succeeds {
    cursor.is_at(old cursor) and @knows(cursor) and @keeps_marks(old self)
  }

  claim if succeeds { @is_paid(budget, old self, old budget) }
  claim if succeeds { @has_gained(old self, cursor.owner, cursor.path) }

  entry = cursor.entry else @entry_for(cursor.owner, edit budget)
  cursor.entry = entry
  if is_quick_to_look_up(cursor.path) { return @add_path(entry, cursor.path, edit budget) }

  while cursor.marks.size < cursor.path.size {
    decreases cursor.path.size - cursor.marks.size

    @mark_next(entry, edit cursor, edit budget)
  }

  mark = cursor.marks[cursor.path.size - 1]
  if not @steps.value_at(mark).is_listed {
    @add_path(entry, cursor.path, edit budget)
    @steps.value_at(mark).is_listed = true
  }
}

// Marking every place would make a long missing list a third slower, and double its memory. So a
// path is looked up whole if that reads at most about a kilobyte, which covers ordinary data. Marks
// count toward `max_bytes`, so changing either number moves the byte at which a rebuild fails.
const max_unmarked_names = 8
const max_unmarked_name_size = 128

// The last name is the view's or the schema's, and not a reply's, so it may be of any size.
fn is_quick_to_look_up(path: Path) -> Bool {
  path.size <= 1
    or (path.size <= max_unmarked_names
      and path[..path.size - 1].all(name => name.size <= max_unmarked_name_size))
}

fn Notes.add_path(edit self, entry: Size, path: Path, edit budget: Budget) {
  proved require entry < @missing.size
  claim identical(@steps, old @steps) and @keeps_marks(old self)
  claim @missing.value_at(entry).has(path)
  claim if succeeds { @is_paid(budget, old self, old budget) }
  claim @has_gained(old self, (old @missing).key_at(entry), path)

  if @missing.value_at(entry).add(path) { budget.spend(path_bytes(path)) }
}

fn Notes.mark_next(edit self, entry: Size, edit cursor: Cursor, edit budget: Budget) {
  proved require @knows(cursor) and cursor.entry == entry and cursor.marks.size < cursor.path.size
  claim identical(@missing, old @missing)
  claim if succeeds {
    cursor.is_at(old cursor) and @knows(cursor) and @keeps_marks(old self)
  }

  claim if succeeds {
    cursor.entry == entry and cursor.marks.size == (old cursor).marks.size + 1
  }

  claim if succeeds { @is_paid(budget, old self, old budget) }

  depth = cursor.marks.size
  step = Step { entry, after: cursor.marks.last(), name: cursor.path[depth] }
  mark = @steps.position(step) else {
    budget.spend(name_bytes(step.name))
    @steps.put(step, Marked { path: proof_only(cursor.path[..depth + 1]) })
    @steps.size - 1
  }

  cursor.marks.push(mark)
}

fn Notes.entry_for(edit self, entity: read Ref?, edit budget: Budget) -> Size {
  claim if succeeds { result < @missing.size and @missing.key_at(result) == entity }
  claim if succeeds {
    @keeps_marks(old self) and @is_paid(budget, old self, old budget)
  }

  claim every gap: Place { is_noted(@missing, gap) == is_noted(old @missing, gap) }

  bytes = bytes_per_value + (entity.map(ref => ref_bytes(ref)) else 0)
  budget.check_size(bytes)
  owner: Ref? = entity
  if @missing.position(owner) is some(entry) { return entry }
  budget.spend(bytes)
  @missing.put(owner, Set())
  @missing.size - 1
}
