// The user's description of the lists whose items are matched by a key, and those keys.

import ./matching_rules { has_each_key_once, is_indexed }
import ./sites { Site }
import ./values { Path, Ref, Value, whole_digits }

pub type KeyedBy =
  | item         // The item itself, which is an entity or could be an identifier.
  | field(Text)  // That field of an item that's a plain object.

// How much of a list each copy of it has.
pub type Extent =
  | whole
  | paged
  | paged_with_total(Path)  // The total's path starts at the entity, as the list's does.

// A paged list's `flag` is the path, from the entity, of a field that's true while it has more
// pages.
pub data KeyedList { path: Path, key: KeyedBy, extent: Extent, flag: Path? = none }

// All the spellings of a key make the same one of these.
pub type ItemKey = entity(Ref) | id(Text)

// The part of an item that's its key, as it was sent.
pub fn key_spelling(by: KeyedBy, item: Value) -> read Value? {
  from item

  :field(name) = by else return item
  :object(fields) = item else return none
  fields.get(name)
}

pub fn key_of(by: KeyedBy, item: Value) -> ItemKey? {
  match try key_spelling(by, item) {
    :ref(ref) => ItemKey.entity(ref)
    :text(text) => if text.is_empty() { none } else { ItemKey.id(text) }
    :number(number) => ItemKey.id(try whole_digits(number.source))
    :null | :bool(_) | :list(_) | :object(_) => none
  }
}

// For an item of a list that splitting has accepted.
pub fn item_key(by: KeyedBy, item: Value) -> ItemKey {
  claim key_of(by, item) == result

  key_of(by, item) else panic("a reply is refused if an item has no key")
}

// Where each key's item is in a list.
pub type Positions = Map<ItemKey, Size>

// The positions in each paged list that a row holds, so that a page doesn't have to search its
// list.
pub type Indexes = Map<Path, Positions>

pub fn positions_of(by: KeyedBy, items: [Value]) -> Positions {
  claim if has_each_key_once(by, items) { is_indexed(by, items, result) }

  var positions = Positions()
  index_from(0, by, items, edit positions)
  positions
}

pub fn index_from(start: Size, by: KeyedBy, items: [Value], edit positions: Positions) {
  claim if has_each_key_once(by, items) and is_indexed_before(start, by, items, old positions) {
    is_indexed(by, items, positions)
  }

  for at in start..items.size {
    invariant if has_each_key_once(by, items)
        and is_indexed_before(start, by, items, old positions) {
      is_indexed_before(at, by, items, positions)
    }

    positions[item_key(by, items[at])] = at
  }
}

// The positions from `end` on may be out of date, but no key has left the list.
pub spec fn is_indexed_before(end: Int, by: KeyedBy, items: [Value], positions: Positions) -> Bool {
  every at, item in items {
    at >= end or (key_of(by, item) is some(key) and positions.get(key) == at)
  }
    and every key, _ in positions {
      any item in items { key_of(by, item) == key }
    }
}

// Follows a walk through an entity's plain objects, to tell when it comes to a keyed list.
pub data Keying { lists: [KeyedList], starts_over: Bool = false, path: [Text] = [] }

pub spec fn Keying.site(self) -> Site { Site { lists: @lists, path: @path } }

// For a place that no keyed list's path goes through.
pub const unkeyed = Keying { lists: [] }

pub fn Keying.inside(self, name: Str) -> Keying {
  from self
  claim identical(result.site(), @site().inside(name))

  depth = @path.size
  for list in @lists {
    if depth < list.path.size and list.path[depth] == name and list.path[..depth] == @path {
      return Keying { ..self, path: list.path[..depth + 1] }
    }
  }

  unkeyed
}

// The keyed list that belongs at this very place.
pub fn Keying.list(self) -> read KeyedList? { @lists.first_where(list => list.path == @path) }

pub fn Keying.counts_as_whole(self, list: KeyedList) -> Bool {
  list.extent is :whole or @starts_over
}
