// Goes through a reply's merges without making them, to add up what their disagreements would take.
// So a reply can be refused before any disagreement is built, and with nothing to undo.
//
// This has to find the disagreements that merging.stet and matching.stet do, and rehearsing.tests
// holds it to that.

part rehearsing_lists, proofs/rehearsing

import ./adding_rules { gives_keyed_list, has_contradiction, is_said }
import ./allowance { Allowance, DisagreementsTooLarge }
import ./costs { bytes_per_value, name_bytes, ref_bytes }
import ./keying { ItemKey, KeyedBy, Keying, Positions, item_key, unkeyed }
import ./merging { Winner, agree }
import ./schemas { Schema }
import ./splitting { EntityCopy }
import ./spots { Atom, Spot, atom_at, clash, differ, field_atom }
import ./storing { Rows }
import ./values { Fields, Ref, Value }

// A value as the copies so far would leave it. It borrows from the tables and the copies, since
// copying a large row would make a small reply slow.
type Draft = borrowed(read Value) | object(DraftObject) | list(List<Draft>) | keyed(DraftList)

// A field in `changed` hides any of that name in `base`.
type DraftObject { base: read Fields, changed: Map<Str, Draft> = Map() }

// A keyed list. An item in `changed` hides any with that key in `base`, which only a stored list
// that's being paged has.
type DraftList {
  base: [Value] = [],
  positions: read Positions = no_positions,
  changed: DraftItems = Map(),
}

type DraftItems = Map<ItemKey, Draft>

const no_positions = Positions()

type Rehearsal { winner: Winner, starts_over: Bool, allowance: Allowance }

// Fails as soon as the disagreements would take more than `max_bytes`.
pub fn check_disagreements_fit(
  schema: Schema,
  rows: Rows,
  copies: [EntityCopy],
  winner: Winner,
  max_bytes: Size,
  starts_over: Bool,
) fails DisagreementsTooLarge {
  claim if fails {
    has_contradiction(schema, rows, copies) or gives_keyed_list(schema, copies)
  }

  var rehearsal = Rehearsal { winner, starts_over, allowance: Allowance(max_bytes) }

  // An entity has a draft once it differs from what's stored.
  var drafts = Map<(Str, Str), DraftObject>()
  for entity in copies {
    invariant gives_keyed_list(schema, copies) or every ref: Ref {
      if drafts.get((ref.type_name, ref.id)) is some(draft) { draft.was_said(rows, copies, ref) }
    }

    key: (Str, Str) = (entity.ref.type_name, entity.ref.id)
    if edit drafts.get(key) is some(draft) {
      rehearsal.merge_copy(schema, edit draft, entity)
    } else if rows.row(entity.ref) is some(stored) {
      var draft = DraftObject { base: stored.fields }
      if not starts_over {
        for path, positions in stored.indexes {
          invariant draft.was_said(rows, copies, entity.ref)

          draft.open_paged(path, positions)
        }
      }

      rehearsal.merge_copy(schema, edit draft, entity)
      if not draft.changed.is_empty() { drafts[key] = draft }
    } else {
      drafts[key] = DraftObject { base: entity.fields }
    }
  }
}

fn Rehearsal.merge_copy(edit self, schema: Schema, edit row: DraftObject, entity: EntityCopy) {
  from entity
  spec has_list = gives_keyed_list(schema, [entity])

  claim if succeeds and not has_list { row.comes_from(old row, entity.fields) }
  claim if fails and not has_list {
    (old row).clashes(entity.fields, schema.id_fields(entity.ref.type_name))
  }

  id_fields = schema.id_fields(entity.ref.type_name)
  keyed = Keying { lists: schema.keyed_lists(entity.ref.type_name), starts_over: @starts_over }
  @merge_fields(edit row, entity.fields, id_fields, keyed, bytes_per_value + ref_bytes(entity.ref))
}

// `place_bytes` is what a disagreement takes to name this entity, and the path so far.
fn Rehearsal.merge_fields(
  edit self,
  edit object: DraftObject,
  incoming: Fields,
  skipped: [Text],
  keyed: Keying,
  place_bytes: Int,
) {
  from incoming
  spec has_list = keyed.site().finds_list(:object(incoming))
  claim if succeeds and not has_list { object.comes_from(old object, incoming) }
  claim if fails and not has_list { (old object).clashes(incoming, skipped) }

  for name, value in incoming {
    invariant has_list or object.comes_from(old object, incoming)

    if not skipped.has(name) and object.prepare(name, value) {
      @merge(edit object.changed[name], value, keyed.inside(name), place_bytes + name_bytes(name))
    }
  }
}

fn Rehearsal.merge(edit self, edit draft: Draft, incoming: Value, keyed: Keying, place_bytes: Int) {
  from incoming
  claim if succeeds and not keyed.site().finds_list(incoming) {
    draft.comes_from(old draft, incoming)
  }

  claim if fails and not keyed.site().finds_list(incoming) { (old draft).clashes(incoming) }

  if incoming is :object(fields) {
    draft.open_object()
    if edit draft is :object(object) {
      proof clash_in_object(object, fields)
      return @merge_fields(edit object, fields, [], keyed, place_bytes)
    }
  }

  if incoming is :list(items)
      and keyed.list() is some(list)
      and draft is :keyed(_) | :borrowed(:list(_)) {
    if keyed.counts_as_whole(list) {
      // This comes first, so that a refusal doesn't have to open a large list.
      if not draft.has_same_keys(items, list.key) { @pay_for_dispute(draft, incoming, place_bytes) }
      return @merge_whole(edit draft.open_keyed(list.key).changed, items, list.key, place_bytes)
    }

    return @merge_page(edit draft.open_keyed(list.key), items, list.key, place_bytes)
  }

  if draft.agrees_with(incoming) { return draft.fill_gaps(incoming) }
  @pay_for_dispute(draft, incoming, place_bytes)
  if @winner is :newer { draft = :borrowed(incoming) }
}

fn Rehearsal.pay_for_dispute(edit self, draft: Draft, incoming: Value, place_bytes: Int) {
  @allowance.spend(place_bytes)
  draft.pay_for_copy(edit @allowance)
  pay_for_value(incoming, edit @allowance)
}

// Takes in a field that's new. Returns true if the value has yet to be merged into `changed[name]`.
fn DraftObject.prepare(edit self, name: Str, value: Value) -> Bool {
  from name, value
  claim if result { @changed.has(name) }
  claim every other: Text, rest: Spot {
    @atom(other, rest) == (old self).atom(other, rest)
      or (not result and other == name and @atom(other, rest) == atom_at(value, rest))
  }

  if @changed.has(name) { return true }
  known = @base.get(name) else {
    @changed[name] = :borrowed(value)
    return false
  }

  // Most fields just repeat what's known. Objects would be compared again at each of their levels.
  if known is not :object(_) and known == value { return false }
  @changed[name] = :borrowed(known)
  true
}

fn Draft.open_object(edit self) {
  claim every spot: Spot { @atom(spot) == (old self).atom(spot) }

  if self is :borrowed(:object(base)) { self = :object(DraftObject { base }) }
}

fn Draft.agrees_with(self, incoming: Value) -> Bool {
  claim result or @clashes(incoming)

  prove if differ(@atom(:here), atom_at(incoming, :here)) { @clashes(incoming) }
  match self {
    :borrowed(value) => agree(value, incoming)
    :keyed(_) => incoming is :list(_)  // Two lists are matched by key before they can get here.
    :object(object) => {
      :object(fields) = incoming else return false
      proof clash_in_object(object, fields)
      for name, value in fields {
        proof clash_in_field(object, fields, name)
        if object.changed.get(name) is some(field) {
          if not field.agrees_with(value) { return false }
        } else if object.base.get(name) is some(known) and not agree(known, value) {
          return false
        }
      }

      true
    }
    :list(drafts) => {
      :list(items) = incoming else return false
      if items.size != drafts.size { return false }
      for index, item in items {
        proof clash_in_item(drafts, items, index)
        if not drafts[index].agrees_with(item) { return false }
      }

      true
    }
  }
}

// The two have to agree, so a list that's opened is no longer than the one in the reply.
fn Draft.fill_gaps(edit self, incoming: Value) {
  from incoming
  claim @comes_from(old self, incoming)

  @open_object()
  if self is :borrowed(:list(items)) { self = :list(items.map(item => Draft.borrowed(item))) }

  if incoming is :object(fields) and edit self is :object(object) {
    spec before = object
    for name, value in fields {
      invariant object.comes_from(before, fields)

      if object.prepare(name, value) { object.changed[name].fill_gaps(value) }
    }
  } else if incoming is :list(items) and edit self is :list(drafts) {
    spec before = drafts
    for index, item in items {
      invariant drafts.size == before.size
      invariant every at, each in drafts {
        if at < index {
          each.comes_from(before[at], items[at])
        } else {
          identical(each, before[at])
        }
      }

      drafts[index].fill_gaps(item)
    }
  }
}

// Each part is paid for as it's reached, so a refusal doesn't wait for the end of a large value.
fn Draft.pay_for_copy(self, edit allowance: Allowance) {
  match self {
    :borrowed(value) => pay_for_value(value, edit allowance)
    :keyed(list) => {
      allowance.spend(bytes_per_value)
      for _, draft in list.changed { draft.pay_for_copy(edit allowance) }
      for key, at in list.positions {
        if not list.changed.has(key) { pay_for_value(list.base[at], edit allowance) }
      }
    }
    :list(drafts) => {
      allowance.spend(bytes_per_value)
      for draft in drafts { draft.pay_for_copy(edit allowance) }
    }
    :object(object) => {
      allowance.spend(bytes_per_value)
      for name, draft in object.changed {
        allowance.spend(name_bytes(name))
        draft.pay_for_copy(edit allowance)
      }

      for name, value in object.base {
        if not object.changed.has(name) { pay_for_field(name, value, edit allowance) }
      }
    }
  }
}

fn pay_for_field(name: Str, value: Value, edit allowance: Allowance) {
  allowance.spend(name_bytes(name))
  pay_for_value(value, edit allowance)
}

fn pay_for_value(value: Value, edit allowance: Allowance) {
  allowance.spend(bytes_per_value + text_bytes(value))
  if value is :list(items) {
    for item in items { pay_for_value(item, edit allowance) }
  } else if value is :object(fields) {
    for name, field in fields { pay_for_field(name, field, edit allowance) }
  }
}

// This leaves out the texts of any values inside it.
fn text_bytes(value: Value) -> Int {
  match value {
    :null | :bool(_) | :list(_) | :object(_) => 0
    :number(number) => number.source.size
    :text(text) => text.size
    :ref(ref) => ref.type_name.size + ref.id.size
  }
}
