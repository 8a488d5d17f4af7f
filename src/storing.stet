// One table for each entity type. `Rows.add` is the only way to change them.

import ./merging { Winner, merge_fields }
import ./splitting { EntityCopy }
import ./values { Fields, Path, Ref, Value }

// Two copies of an entity gave different values for a field.
pub data Disagreement { ref: Ref, path: Path, older: Value, newer: Value }

pub Disagreement is Shown {
  fn text(self) -> Text { "{@ref}: {@path.join(".")} was {@older}, and then {@newer}" }
}

// The keys are a type's name, and then an identifier.
pub type Rows { tables: Map<Text, Map<Text, Fields>> }

pub fn Rows.new() -> Rows { Rows { tables: Map() } }

pub fn Rows.get(self, ref: Ref) -> read Fields? {
  from self

  (try @tables.get(ref.type_name)).get(ref.id)
}

// Lists a table's entities, in the order in which they were first stored.
pub fn Rows.refs(self, type_name: Str) -> List<Ref> {
  table = @tables.get(type_name) else return []
  table.map((id, _) => Ref(type_name, id))
}

pub fn Rows.add(edit self, take entity: EntityCopy, winner: Winner) -> List<Disagreement> {
  EntityCopy { ref, fields } = take entity
  edit table = @tables.get_or_insert(ref.type_name, Map())
  edit stored = table.get(ref.id) else {
    table[ref.id] = fields
    return []
  }

  merge_fields(edit stored, fields, winner).map(conflict => {
    Disagreement { ref, path: conflict.path, older: conflict.older, newer: conflict.newer }
  })
}
