// Combines two copies of a keyed list.

import ./keying { KeyedBy, Positions, item_key, key_spelling, positions_of, unkeyed }
import ./merging { Conflict, Winner, merge_fields }
import ./values { Value }

pub fn merge_whole(
  edit items: List<Value>,
  incoming: List<Value>,
  by: KeyedBy,
  winner: Winner,
) -> List<Conflict> {
  positions = positions_of(by, items)
  matches = incoming.map(item => positions.get(item_key(by, item)))
  if is_in_step(matches, items.size) {
    return merge_matches(edit items, incoming, matches, by, winner)
  }

  var conflicts: List<Conflict> = [
    Conflict { way_out: [], older: :list(items), newer: :list(incoming) },
  ]
  conflicts.append(merge_matches(edit items, incoming, matches, by, winner))
  if winner is :newer {
    items = List.filled_by(incoming.size, index => if matches[index] is some(at) {
      items[at]
    } else {
      incoming[index]
    })
  }

  conflicts
}

// For each item of a copy, the position of the stored item that has its key.
type Matches = List<Size?>

// Returns true if the two lists have the same keys in the same order.
fn is_in_step(matches: Matches, stored_size: Size) -> Bool {
  matches.size == stored_size and every index, at in matches { at == index }
}

fn merge_matches(
  edit items: List<Value>,
  incoming: [Value],
  matches: Matches,
  by: KeyedBy,
  winner: Winner,
) -> List<Conflict> {
  var conflicts = List<Conflict>()
  for index, item in incoming {
    if matches[index] is some(at) {
      conflicts.append(merge_item(edit items[at], item, by, winner))
    }
  }

  conflicts
}

// The key is left out, since it could differ only in its spelling.
fn merge_item(edit stored: Value, incoming: Value, by: KeyedBy, winner: Winner) -> List<Conflict> {
  :field(key_field) = by else return []
  if incoming is :object(new_fields) and edit stored is :object(fields) {
    others = new_fields.filter((name, _) => name != key_field)
    var conflicts = merge_fields(edit fields, others, winner, unkeyed)
    for edit conflict in conflicts { conflict.key = fields[key_field] }
    return conflicts
  }

  panic("an item that's keyed by a field is a plain object")
}
