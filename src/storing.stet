// One table for each entity type. `Rows.add_all` is the only way to change them.

part proofs/storing

import ./adding_rules { Addition, Field, addition, disputes_no_id, stored_atom, with_ids_once }
import ./keying { Indexes, KeyedList, Keying, positions_of }
import ./merging { Conflict, Winner, merge_fields }
import ./merging_rules { is_dispute, is_disputed_at, is_merged, lost_value }
import ./schemas { Schema }
import ./sites { Site }
import ./splitting { EntityCopy }
import ./spots { AnyPath, Atom, Spot, atom_at, atom_under, means, value_at }
import ./values { Fields, Path, Ref, Value, field_at }

// Two copies of an entity gave different values for a field. If that's inside an item of a keyed
// list, `key` is the item's key, as it was first spelled.
pub data Disagreement { ref: Ref, path: Path, older: Value, newer: Value, key: Value? = none }

pub Disagreement is Shown {
  fn text(self) -> Text {
    item = if @key is some(key) { " for the key {key}" } else { "" }
    "{@ref}: {@path.join(".")}{item} was {@older}, and then {@newer}"
  }
}

pub data Row { fields: Fields, indexes: Indexes = Map() }

// The keys are a type's name, and then an identifier.
pub type Rows { tables: Map<Text, Map<Text, Row>> }

pub fn Rows.new() -> Rows { Rows { tables: Map() } }

pub fn Rows.get(self, ref: Ref) -> read Fields? {
  from self

  (try @row(ref)).fields
}

pub fn Rows.row(self, ref: Ref) -> read Row? {
  from self

  (try @tables.get(ref.type_name)).get(ref.id)
}

// Lists a table's entities, in the order in which they were first stored.
pub fn Rows.refs(self, type_name: Str) -> List<Ref> {
  claim every ref: Ref {
    result.has(ref) == (ref.type_name == type_name and @get(ref) is not none)
  }

  claim every i in 0..result.size {
    every j in 0..i { result[i] != result[j] }
  }

  table = @tables.get(type_name) else return []
  table.map((id, _) => Ref(type_name, id))
}

pub spec fn Rows.field(self, ref: Ref, name: Text) -> Value? { (try @get(ref)).get(name) }

pub spec fn gives(entity: EntityCopy, ref: Ref, name: Text) -> Bool {
  entity.ref == ref and entity.fields.has(name)
}

pub fn Rows.add_all(
  edit self,
  schema: Schema,
  take copies: List<EntityCopy>,
  winner: Winner,
  starts_over: Bool,
) -> List<Disagreement> {
  spec given = with_ids_once(schema, old self, old copies)

  // There's a row for an entity exactly if there was one, or a copy of it has come.
  claim every ref: Ref {
    (@get(ref) is not none)
      == ((old self).get(ref) is not none or (old copies).any(each => each.ref == ref))
  }

  // A field that some copy gives is stored, and one that they all omit stays as it was.
  claim every ref: Ref, name: Text {
    if given.any(each => gives(each, ref, name)) {
      @field(ref, name) is not none
    } else {
      identical(@field(ref, name), (old self).field(ref, name))
    }
  }

  claim addition(schema, old self, given, winner, self, result).keeps_the_rules()
  claim disputes_no_id(schema, result)

  spec all = copies
  var disagreements = List<Disagreement>()
  for index, entity in take copies {
    // The rules hold for the copies so far, as if the reply had ended there.
    invariant addition(
      schema,
      old self,
      with_ids_once(schema, old self, all[..index]),
      winner,
      self,
      disagreements,
    ).keeps_the_rules()

    spec earlier = with_ids_once(schema, old self, all[..index])
    spec done = addition(schema, old self, earlier, winner, self, disagreements)
    spec next = @as_given(schema, all[index])
    prove identical(with_ids_once(schema, old self, all[..index + 1]), earlier + [next])
    found = @add(schema, entity, winner, starts_over)
    spec step = addition(schema, done.after, [next], winner, self, found)
    proof still_keeps_the_rules(done, step, next)
    disagreements.append(found)
  }

  disagreements
}

spec fn Rows.as_given(self, schema: Schema, entity: EntityCopy) -> EntityCopy {
  if @get(entity.ref) is none { entity } else { entity.without_id(schema) }
}

fn Rows.add(
  edit self,
  schema: Schema,
  take entity: EntityCopy,
  winner: Winner,
  starts_over: Bool,
) -> List<Disagreement> {
  spec given = (old self).as_given(schema, old entity)
  claim @get((old entity).ref) is not none
  claim every other: Ref {
    other == (old entity).ref or identical(@get(other), (old self).get(other))
  }

  claim every name: Text {
    spec ref = (old entity).ref
    if given.fields.has(name) {
      @field(ref, name) is not none
    } else {
      identical(@field(ref, name), (old self).field(ref, name))
    }
  }

  claim is_stored(addition(schema, old self, [given], winner, self, result), given)
  claim disputes_no_id(schema, result)

  lists = schema.keyed_lists(entity.ref.type_name)
  edit table = @tables.get_or_insert(entity.ref.type_name, Map())
  edit row = table.get(entity.ref.id) else {
    var first = Row { fields: entity.fields }
    update_indexes(edit first.indexes, first.fields, lists)
    table[entity.ref.id] = first
    return []
  }

  EntityCopy { ref, fields } = entity.without_id(schema)
  conflicts =
    merge_fields(edit row.fields, fields, winner, Keying { lists, starts_over }, edit row.indexes)
  update_indexes(edit row.indexes, row.fields, lists)
  disagreements_of(ref, conflicts)
}

// This has to follow every copy. One copy can put a null in place of a list, and the next another
// list, for which the old index would be wrong.
fn update_indexes(edit indexes: Indexes, fields: Fields, lists: [KeyedList]) {
  for list in lists {
    if list.extent is not :whole and field_at(fields, list.path) is some(:list(items)) {
      if not indexes.has(list.path) { indexes[list.path] = positions_of(list.key, items) }
    } else {
      indexes.swap_remove(list.path)
    }
  }
}

// The paths and values are moved, since they can be large.
fn disagreements_of(ref: Ref, take conflicts: List<Conflict>) -> List<Disagreement> {
  claim result.size == (old conflicts).size
  claim every index, each in old conflicts { result[index].tells(ref, each) }

  var disagreements = List<Disagreement>()
  for index, conflict in take conflicts {
    invariant disagreements.size == index

    Conflict { way_out, older, newer, key } = take conflict
    var path = way_out
    path.reverse()
    disagreements.push(Disagreement { ref, path, older, newer, key })
  }

  disagreements
}

spec fn Disagreement.tells(self, ref: Ref, conflict: Conflict) -> Bool {
  @ref == ref
    and @path == conflict.path()
    and identical(@older, conflict.older)
    and identical(@newer, conflict.newer)
}
