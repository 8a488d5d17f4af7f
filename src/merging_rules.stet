// What a merge has to do, for its claims. None of this is built.

import ./merging { Conflict, Winner }
import ./sites { Site }
import ./spots { AnyPath, Spot, atom_at, clash, omits, value_at }
import ./values { Value }

pub spec fn keeps_omitted(before: Value, incoming: Value, after: Value) -> Bool {
  every path: [Text] {
    if omits(incoming, path) and value_at(before, path) is not none {
      identical(value_at(after, path), value_at(before, path))
    }
  }
}

// A text, a Bool, a null or a reference, against any other value. Numbers, lists and objects can
// differ and still agree.
pub spec fn plainly_differs(older: Value, newer: Value) -> Bool {
  older is :null | :bool(_) | :text(_) | :ref(_) and older != newer
}

// Two plain objects are never in dispute as a whole, though their fields may be.
pub spec fn in_dispute(older: Value, newer: Value) -> Bool {
  not (older is :object(_) and newer is :object(_)) and clash(older, newer)
}

pub spec fn kept_value(winner: Winner, older: Value, newer: Value) -> Value {
  if winner is :newer { newer } else { older }
}

pub spec fn lost_value(winner: Winner, older: Value, newer: Value) -> Value {
  if winner is :newer { older } else { newer }
}

// Each spot has what it had, or else what has come in.
pub spec fn is_filled(before: Value, incoming: Value, after: Value) -> Bool {
  every spot: Spot {
    atom_at(after, spot) == (atom_at(before, spot) else atom_at(incoming, spot))
  }
}

// Says what a merge leaves, apart from the order of fields, and from two copies of a keyed list.
pub spec fn is_merged(
  site: Site,
  before: Value,
  incoming: Value,
  winner: Winner,
  after: Value,
) -> Bool {
  if before is :list(_) and incoming is :list(_) and site.is_keyed() { return true }
  if in_dispute(before, incoming) {
    return identical(after, kept_value(winner, before, incoming))
  }

  (:object(older), :object(newer)) =
    (before, incoming) else return is_filled(before, incoming, after)
  after is :object(kept) and every name: Text {
    if older.get(name) is some(was) and newer.get(name) is some(given) {
      kept.get(name) is some(now) and is_merged(site.inside(name), was, given, winner, now)
    } else {
      identical(kept.get(name), older.get(name) else newer.get(name))
    }
  }
}

pub spec fn backward(names: [Text]) -> [Text] {
  claim result.size == names.size
  claim every index, name in result { name == names[names.size - 1 - index] }

  last = names.last() else return []
  [last] + backward(names[..names.size - 1])
}

pub spec fn is_conflict(before: Value, incoming: Value, conflict: Conflict) -> Bool {
  is_dispute(before, incoming, conflict.path(), conflict.older, conflict.newer)
}

pub spec fn is_dispute(
  before: Value,
  incoming: Value,
  path: [Text],
  older: Value,
  newer: Value,
) -> Bool {
  identical(value_at(before, path), some(older))
    and identical(value_at(incoming, path), some(newer))
    and in_dispute(older, newer)
}

pub spec fn is_disputed_at(before: Value, incoming: Value, path: [Text]) -> Bool {
  value_at(before, path) is some(older)
    and value_at(incoming, path) is some(newer)
    and in_dispute(older, newer)
}

// Outside keyed lists, there's a conflict for each path at which the values are in dispute, and for
// no other.
pub spec fn are_conflicts(
  site: Site,
  before: Value,
  incoming: Value,
  conflicts: [Conflict],
) -> Bool {
  every each in conflicts {
    site.covers_path(each.path()) or is_conflict(before, incoming, each)
  }
    and every any_path: AnyPath {
      spec path = any_path.path
      if is_disputed_at(before, incoming, path) and not site.covers_path(path) {
        conflicts.any(each => each.path() == path)
      }
    }
}
