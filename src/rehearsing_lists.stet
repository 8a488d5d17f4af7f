// Rehearses what matching.stet does to a keyed list.

part of rehearsing

// Any disagreement between the two lists themselves has been paid for already.
fn Rehearsal.merge_whole(
  edit self,
  edit items: DraftItems,
  incoming: [Value],
  by: KeyedBy,
  place_bytes: Int,
) {
  from incoming

  keys = incoming.map(item => item_key(by, item))
  for index, key in keys {
    if edit items.get(key) is some(draft) {
      @merge_item(edit draft, incoming[index], by, place_bytes)
    }
  }

  if @winner is :older { return }
  var older = replace(edit items, Map())
  for index, key in keys {
    items[key] = older.swap_remove(key) else :borrowed(incoming[index])
  }
}

// The order of a paged list's items can't change what a disagreement takes, so new ones just go
// last.
fn Rehearsal.merge_page(
  edit self,
  edit list: DraftList,
  page: [Value],
  by: KeyedBy,
  place_bytes: Int,
) {
  from page

  for item in page {
    key = item_key(by, item)
    if edit list.changed.get(key) is some(draft) {
      @merge_item(edit draft, item, by, place_bytes)
    } else if list.positions.get(key) is some(at) {
      var draft = Draft.borrowed(list.base[at])
      @merge_item(edit draft, item, by, place_bytes)
      list.changed[key] = draft
    } else {
      list.changed[key] = :borrowed(item)
    }
  }
}

fn Rehearsal.merge_item(
  edit self,
  edit draft: Draft,
  incoming: Value,
  by: KeyedBy,
  place_bytes: Int,
) {
  from incoming

  :field(key_field) = by else return
  draft.open_object()
  if incoming is :object(fields) and edit draft is :object(object) {
    key_bytes = bytes_per_value + text_bytes(object.base[key_field])
    return @merge_fields(edit object, fields, [key_field], unkeyed, place_bytes + key_bytes)
  }

  panic("an item that's keyed by a field is a plain object")
}

// For a list that counts as whole. The order has to be the same too.
fn Draft.has_same_keys(self, incoming: [Value], by: KeyedBy) -> Bool {
  match self {
    :borrowed(:list(items)) => items.size == incoming.size
      and every at, item in incoming { item_key(by, items[at]) == item_key(by, item) }
    :keyed(list) => list.changed.size == incoming.size
      and every at, item in incoming { list.changed.key_at(at) == item_key(by, item) }
    else => panic("only called for a keyed list")
  }
}

fn Draft.open_keyed(edit self, by: KeyedBy) -> edit DraftList {
  if self is :borrowed(:list(items)) {
    changed = Map.of(items, item => (item_key(by, item), Draft.borrowed(item)))
    self = :keyed(DraftList { changed })
  }

  if edit self is :keyed(list) { list } else { panic("only called for a keyed list") }
}

// Gives a stored list its index, before any copy can put another list in its place.
fn DraftObject.open_paged(edit self, path: [Text], positions: Positions) {
  from path, positions
  decreases path.size
  claim every name: Text, rest: Spot { @atom(name, rest) == (old self).atom(name, rest) }

  edit draft = @changed.get_or_insert(path[0], :borrowed(@base[path[0]]))
  draft.open_object()
  if edit draft is :object(object) {
    // allow(deep-input): the path leads to a stored list, so it's within max_nesting.
    object.open_paged(path[1..], positions)
  } else if draft is :borrowed(:list(base)) {
    draft = :keyed(DraftList { base, positions })
  }
}
