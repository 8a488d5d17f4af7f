// Combines two copies of a keyed list.

import ./keying { Indexes, KeyedBy, Positions, item_key, positions_of, unkeyed }
import ./merging { Conflict, Winner, merge_fields }
import ./values { Value }

pub fn merge_whole(
  edit items: List<Value>,
  incoming: List<Value>,
  by: KeyedBy,
  winner: Winner,
) -> List<Conflict> {
  positions = positions_of(by, items)
  matches = incoming.map(item => positions.get(item_key(by, item)))
  if is_in_step(matches, items.size) {
    return merge_matches(edit items, incoming, matches, by, winner)
  }

  var conflicts: List<Conflict> = [
    Conflict { way_out: [], older: :list(items), newer: :list(incoming) },
  ]
  conflicts.append(merge_matches(edit items, incoming, matches, by, winner))
  if winner is :newer {
    items = List.filled_by(incoming.size, index => if matches[index] is some(at) {
      items[at]
    } else {
      incoming[index]
    })
  }

  conflicts
}

pub fn merge_page(
  edit items: List<Value>,
  edit positions: Positions,
  page: [Value],
  by: KeyedBy,
  winner: Winner,
) -> List<Conflict> {
  matches = page.map(item => positions.get(item_key(by, item)))
  conflicts = merge_matches(edit items, page, matches, by, winner)
  first_new = insert_new(edit items, page, matches)
  for at in first_new..items.size { positions[item_key(by, items[at])] = at }
  conflicts
}

// For each item of a copy, the position of the stored item that has its key.
type Matches = List<Size?>

// Returns true if the two lists have the same keys in the same order.
fn is_in_step(matches: Matches, stored_size: Size) -> Bool {
  matches.size == stored_size and every index, at in matches { at == index }
}

fn merge_matches(
  edit items: List<Value>,
  incoming: [Value],
  matches: Matches,
  by: KeyedBy,
  winner: Winner,
) -> List<Conflict> {
  var conflicts = List<Conflict>()
  for index, item in incoming {
    if matches[index] is some(at) {
      conflicts.append(merge_item(edit items[at], item, by, winner))
    }
  }

  conflicts
}

// The key is left out, since it could differ only in its spelling.
fn merge_item(edit stored: Value, incoming: Value, by: KeyedBy, winner: Winner) -> List<Conflict> {
  :field(key_field) = by else return []
  if incoming is :object(new_fields) and edit stored is :object(fields) {
    others = new_fields.filter((name, _) => name != key_field)
    var no_indexes = Indexes()

    // allow(may-not-terminate): `others` is a copy of part of `incoming`.
    var conflicts = merge_fields(edit fields, others, winner, unkeyed, edit no_indexes)
    for edit conflict in conflicts { conflict.key = fields[key_field] }
    return conflicts
  }

  panic("an item that's keyed by a field is a plain object")
}

// An item, and the position of the stored item that it goes next to, or is.
data Anchored { anchor: Size, item: Value }

// Returns the position of the first new item, or the list's size if there's none. It takes no time
// for the items before that.
fn insert_new(edit items: List<Value>, page: [Value], matches: Matches) -> Size {
  var anchor: Size = matches.filter_map(at => at).first() else items.size
  var first_new: Size = items.size
  var leading = List<Anchored>(), following = List<Anchored>(), is_leading = true
  for index, item in page {
    if matches[index] is some(at) {
      anchor = at
      is_leading = false
    } else if is_leading {
      leading.push(Anchored { anchor, item })
      first_new = min(first_new, anchor)
    } else {
      following.push(Anchored { anchor, item })
      first_new = min(first_new, anchor + 1)
    }
  }

  // The sort is stable, so this is the order of those that have the same anchor.
  var tail = leading
  for index, item in take items.split_off(first_new) {
    tail.push(Anchored { anchor: first_new + index, item })
  }

  tail.append(following)
  tail.sort_by_int(each => each.anchor)
  for each in take tail { items.push(each.item) }
  first_new
}
