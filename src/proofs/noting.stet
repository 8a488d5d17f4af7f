// What the claims on notes and cursors are made of.

part of noting

pub spec fn is_noted(missing: Map<Ref?, Set<Path>>, gap: Place) -> Bool {
  missing.get(gap.owner) is some(paths) and paths.has(gap.path)
}

pub spec fn noted_bytes(missing: Map<Ref?, Set<Path>>) -> Int {
  missing.values().sum(paths => least_bytes(paths.keys()))
}

// Only what the cursor remembers may differ.
pub spec fn Cursor.is_at(self, other: Cursor) -> Bool {
  @owner == other.owner and identical(@row, other.row) and @path == other.path
}

// What the cursor remembers is right for these notes.
pub spec fn Notes.knows(self, cursor: Cursor) -> Bool {
  entry = cursor.entry else return cursor.marks.size == 0
  entry < @missing.size
    and @missing.key_at(entry) == cursor.owner
    and cursor.marks.size <= cursor.path.size
    and every depth, mark in cursor.marks {
      mark < @steps.size
        and @steps.key_at(mark).entry == entry
        and @steps.value_at(mark).path == cursor.path[..depth + 1]
    }
}

// Each cursor that was right is still right.
pub spec fn Notes.keeps_marks(self, before: Notes) -> Bool {
  every cursor: Cursor {
    if before.knows(cursor) { @knows(cursor) }
  }
}

// What the list has gained is paid for.
pub spec fn Notes.is_paid(self, budget: Budget, before: Notes, budget_before: Budget) -> Bool {
  budget.max_bytes == budget_before.max_bytes
    and budget.spent - noted_bytes(@missing) >= budget_before.spent - noted_bytes(before.missing)
}

pub spec fn Notes.has_gained(self, before: Notes, owner: Ref?, path: [Text]) -> Bool {
  every gap: Place {
    is_noted(@missing, gap)
      == (is_noted(before.missing, gap) or (gap.owner == owner and gap.path == path))
  }
}
