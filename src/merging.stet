// Combines a new copy of an entity with what's stored.

part proofs/merging

import ./keying { Indexes, Keying }
import ./matching
import ./merging_rules {
  are_conflicts, backward, in_dispute, is_conflict, is_disputed_at, is_filled, is_merged,
  keeps_omitted, kept_value, lost_value, plainly_differs,
}
import ./sites { Site }
import ./spots { AnyPath, Atom, Spot, atom_at, atom_under, clash, clash_at, means, omits, value_at }
import ./values { Fields, Value }

// Which value stays when two copies disagree.
pub type Winner = newer | older

// `way_out` is the path with its innermost name first, so that a level can add its own name without
// moving the others.
pub data Conflict { way_out: List<Text>, older: Value, newer: Value, key: Value? = none }

pub spec fn Conflict.path(self) -> [Text] { backward(@way_out) }

// Each paged list in `stored` needs an index. One that's left afterward is right, if its list is
// still there.
pub fn merge_fields(
  edit stored: Fields,
  incoming: Fields,
  winner: Winner,
  keyed: Keying,
  edit indexes: Indexes,
) -> List<Conflict> {
  claim every name: Text {
    stored.has(name) == ((old stored).has(name) or incoming.has(name))
  }

  claim every name: Text {
    incoming.has(name) or identical(stored.get(name), (old stored).get(name))
  }

  claim every name: Text {
    (old stored).has(name) or identical(stored.get(name), incoming.get(name))
  }

  // The same goes for the fields of plain objects, at any depth.
  claim every name: Text {
    if (old stored).has(name) and incoming.has(name) {
      keeps_omitted((old stored)[name], incoming[name], stored[name])
    }
  }

  claim every name: Text {
    if (old stored).get(name) is some(older)
        and incoming.get(name) is some(newer)
        and plainly_differs(older, newer) {
      identical(stored[name], if winner is :newer { newer } else { older }) and any each in result {
        each.path() == [name] and identical(each.older, older) and identical(each.newer, newer)
      }
    }
  }

  claim is_merged(keyed.site(), :object(old stored), :object(incoming), winner, :object(stored))
  claim are_conflicts(keyed.site(), :object(old stored), :object(incoming), result)
  claim every each in result { each.path().size > 0 and incoming.has(each.path()[0]) }

  var conflicts = List<Conflict>()
  for name, value in incoming {
    invariant every other: Text {
      if _rest.has(other) or not incoming.has(other) {
        identical(stored.get(other), (old stored).get(other))
      } else if (old stored).has(other) {
        stored.has(other)
          and is_merged(
            keyed.site().inside(other),
            (old stored)[other],
            incoming[other],
            winner,
            stored[other],
          )
      } else {
        identical(stored.get(other), incoming.get(other))
      }
    }

    invariant every each in conflicts {
      keyed.site().covers_path(each.path())
        or is_conflict(:object(old stored), :object(incoming), each)
    }

    invariant every any_path: AnyPath {
      spec path = any_path.path
      if is_disputed_at(:object(old stored), :object(incoming), path)
          and not keyed.site().covers_path(path)
          and not _rest.has(path[0]) {
        conflicts.any(each => each.path() == path)
      }
    }

    if edit stored.get(name) is some(known) {
      found = inside_field(name, merge(edit known, value, winner, keyed.inside(name), edit indexes))

      // An append would move each of them again at every level.
      if conflicts.is_empty() { conflicts = found } else { conflicts.append(found) }
    } else {
      stored[name] = value
    }
  }

  conflicts
}

fn inside_field(name: Text, take conflicts: List<Conflict>) -> List<Conflict> {
  claim result.size == (old conflicts).size
  claim every index, each in old conflicts {
    result[index].path() == [name] + each.path()
      and identical(result[index].older, each.older)
      and identical(result[index].newer, each.newer)
  }

  claim every any_path: AnyPath {
    spec path = any_path.path
    if path.size > 0 and path[0] == name and (old conflicts).any(each => each.path() == path[1..]) {
      result.any(each => each.path() == path)
    }
  }

  for edit conflict in conflicts { conflict.way_out.push(name) }
  conflicts
}

// Objects are merged a field at a time, and keyed lists an item at a time. Any other value stands
// or falls as a whole, since another list's items have nothing to pair them by once the lists
// differ.
fn merge(
  edit stored: Value,
  incoming: Value,
  winner: Winner,
  keyed: Keying,
  edit indexes: Indexes,
) -> List<Conflict> {
  claim is_merged(keyed.site(), old stored, incoming, winner, stored)
  claim are_conflicts(keyed.site(), old stored, incoming, result)
  claim keeps_omitted(old stored, incoming, stored)
  claim if plainly_differs(old stored, incoming) {
    identical(stored, if winner is :newer { incoming } else { old stored })
      and result.size == 1
      and result[0].path().size == 0
      and identical(result[0].older, old stored)
      and identical(result[0].newer, incoming)
  }

  if incoming is :object(new_fields) and edit stored is :object(fields) {
    return merge_fields(edit fields, new_fields, winner, keyed, edit indexes)
  }

  if incoming is :list(new_items) and keyed.list() is some(list) and edit stored is :list(items) {
    if keyed.counts_as_whole(list) {
      indexes.swap_remove(list.path)
      return matching.merge_whole(edit items, new_items, list.key, winner)
    }

    return matching.merge_page(edit items, edit indexes[list.path], new_items, list.key, winner)
  }

  if agree(stored, incoming) {
    fill_gaps(edit stored, incoming)
    return []
  }

  conflict = Conflict { way_out: [], older: stored, newer: incoming }
  if winner is :newer { stored = incoming }
  [conflict]
}

// Returns true if the values differ only in which fields they omit.
pub fn agree(a: Value, b: Value) -> Bool {
  claim if plainly_differs(a, b) { not result }
  claim result == not clash(a, b)

  proof clash_by_parts(a, b)
  match (a, b) {
    (:object(left), :object(right)) => {
      for name, value in right {
        invariant every other, each in right {
          _rest.has(other) or not left.has(other) or not clash(left[other], each)
        }

        if left.get(name) is some(known) and not agree(known, value) { return false }
      }

      true
    }
    (:list(left), :list(right)) => {
      if left.size != right.size { return false }
      for index, item in right {
        if not agree(left[index], item) { return false }
      }

      true
    }
    (:number(left), :number(right)) => left == right or left.compare(right) == 0
    else => a == b
  }
}

// Adds the fields that only `incoming` has. The two values have to agree.
fn fill_gaps(edit stored: Value, incoming: Value) {
  proved require not clash(stored, incoming)
  claim is_filled(old stored, incoming, stored)

  proof clash_by_parts(stored, incoming)
  if incoming is :object(new_fields) and edit stored is :object(fields) {
    spec before = fields
    for name, value in new_fields {
      invariant every other: Text {
        if _rest.has(other) or not new_fields.has(other) {
          identical(fields.get(other), before.get(other))
        } else if before.has(other) {
          fields.has(other) and is_filled(before[other], new_fields[other], fields[other])
        } else {
          identical(fields.get(other), new_fields.get(other))
        }
      }

      if edit fields.get(name) is some(known) {
        fill_gaps(edit known, value)
      } else {
        fields[name] = value
      }
    }
  } else if incoming is :list(new_items) and edit stored is :list(items) {
    spec before = items
    for index, item in new_items {
      invariant items.size == before.size

      fill_gaps(edit items[index], item)
    }
  }
}
