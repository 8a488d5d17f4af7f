// Combines two copies of a keyed list.

part proofs/matching

import ./keying {
  Indexes, KeyedBy, Positions, index_from, item_key, key_of, key_spelling, positions_of, unkeyed,
}
import ./matching_rules {
  has_each_key_once, has_keys_of, has_same_keys, is_indexed, items_keep_fields, keeps_fields,
  keeps_order, same_key,
}
import ./merging_rules { keeps_omitted }
import ./merging { Conflict, Winner, merge_fields }
import ./values { Value }

pub fn merge_whole(
  edit items: List<Value>,
  incoming: List<Value>,
  by: KeyedBy,
  winner: Winner,
) -> List<Conflict> {
  claim if has_each_key_once(by, old items) and has_each_key_once(by, incoming) {
    has_each_key_once(by, items)
      and has_same_keys(by, items, if winner is :newer { incoming } else { old items })
      and items_keep_fields(by, old items, incoming, items)
  }

  positions = positions_of(by, items)
  matches = incoming.map(item => positions.get(item_key(by, item)))
  if is_in_step(matches, items.size) {
    return merge_matches(edit items, incoming, matches, by, winner)
  }

  var conflicts: List<Conflict> = [
    Conflict { way_out: [], older: :list(items), newer: :list(incoming) },
  ]
  conflicts.append(merge_matches(edit items, incoming, matches, by, winner))
  if winner is :newer {
    items = List.filled_by(incoming.size, index => if matches[index] is some(at) {
      items[at]
    } else {
      incoming[index]
    })
  }

  conflicts
}

pub fn merge_page(
  edit items: List<Value>,
  edit positions: Positions,
  page: [Value],
  by: KeyedBy,
  winner: Winner,
) -> List<Conflict> {
  claim if is_indexed(by, old items, old positions) and has_each_key_once(by, page) {
    has_each_key_once(by, items)
      and has_keys_of(by, items, old items)
      and has_keys_of(by, items, page)
      and keeps_order(by, old items, items)
      and items_keep_fields(by, old items, page, items)
      and is_indexed(by, items, positions)
  }

  matches = page.map(item => positions.get(item_key(by, item)))
  conflicts = merge_matches(edit items, page, matches, by, winner)
  first_new = insert_new(edit items, page, matches, proof_only(by))
  index_from(first_new, by, items, edit positions)
  conflicts
}

// For each item of a copy, the position of the stored item that has its key.
type Matches = List<Size?>

// Returns true if the two lists have the same keys in the same order.
fn is_in_step(matches: Matches, stored_size: Size) -> Bool {
  matches.size == stored_size and every index, at in matches { at == index }
}

fn merge_matches(
  edit items: List<Value>,
  incoming: [Value],
  matches: Matches,
  by: KeyedBy,
  winner: Winner,
) -> List<Conflict> {
  claim if are_matches(by, old items, incoming, matches) {
    is_combined(by, old items, incoming, items)
  }

  var conflicts = List<Conflict>()
  for index, item in incoming {
    if matches[index] is some(at) {
      conflicts.append(merge_item(edit items[at], item, by, winner))
    }
  }

  conflicts
}

// The key is left out, since it could differ only in its spelling.
fn merge_item(edit stored: Value, incoming: Value, by: KeyedBy, winner: Winner) -> List<Conflict> {
  claim keeps_omitted(old stored, incoming, stored)
  claim identical(key_spelling(by, stored), key_spelling(by, old stored))
  claim same_key(by, stored, old stored)

  :field(key_field) = by else return []
  if incoming is :object(new_fields) and edit stored is :object(fields) {
    others = new_fields.filter((name, _) => name != key_field)
    var no_indexes = Indexes()

    // allow(may-not-terminate): `others` is a copy of part of `incoming`.
    var conflicts = merge_fields(edit fields, others, winner, unkeyed, edit no_indexes)
    for edit conflict in conflicts { conflict.key = fields[key_field] }
    return conflicts
  }

  panic("an item that's keyed by a field is a plain object")
}

// An item, and the position of the stored item that it goes next to, or is.
data Anchored { anchor: Size, item: Value }

// Returns the position of the first new item, or the list's size if there's none. It takes no time
// for the items before that.
fn insert_new(
  edit items: List<Value>,
  page: [Value],
  matches: Matches,
  by: ProofOnly<KeyedBy>,
) -> Size {
  claim if are_matches(by, old items, page, matches) {
    has_each_key_once(by, items)
      and has_keys_of(by, items, old items)
      and has_keys_of(by, items, page)
      and keeps_order(by, old items, items)
      and leaves_alone(by, old items, items)
      and result <= min((old items).size, items.size)
      and every at in 0..result { identical(items[at], (old items)[at]) }
  }

  NewItems { leading, following, start } = new_items(page, matches, items.size)

  // The sort is stable, so this is the order of those that have the same anchor.
  var tail = leading + anchored_from(start, items.split_off(start)) + following
  prove if are_matches(by, old items, page, matches) { is_tail(by, old items, page, start, tail) }
  tail.sort_by_int(each => each.anchor)
  prove if are_matches(by, old items, page, matches) { is_tail(by, old items, page, start, tail) }
  spec sorted = tail
  for index, each in take tail {
    invariant items.size == start + index

    items.push(each.item)
  }

  proof tail_fits(by, old items, page, start, sorted, items)
  start
}

// `leading` has those before the page's first stored item. `start` is the least position that any
// of them will have.
data NewItems { leading: List<Anchored> = [], following: List<Anchored> = [], start: Size }

fn new_items(page: [Value], matches: Matches, stored_size: Size) -> NewItems {
  claim result.start <= stored_size
  claim every by: KeyedBy {
    are_new(by, page, matches, result.leading + result.following)
  }

  var new = NewItems { start: stored_size }, is_leading = true
  var anchor: Size = matches.filter_map(at => at).first() else stored_size
  for index, item in page {
    if matches[index] is some(at) {
      anchor = at
      is_leading = false
    } else if is_leading {
      new.leading.push(Anchored { anchor, item })
      new.start = min(new.start, anchor)
    } else {
      new.following.push(Anchored { anchor, item })
      new.start = min(new.start, anchor + 1)
    }
  }

  new
}

fn anchored_from(start: Size, take items: List<Value>) -> List<Anchored> {
  claim result.size == (old items).size
  claim every index, each in result {
    each.anchor == start + index and identical(each.item, (old items)[index])
  }

  var anchored = List<Anchored>()
  for index, item in take items {
    invariant anchored.size == index

    anchored.push(Anchored { anchor: start + index, item })
  }

  anchored
}
