// The user's description of the entity types, their identifiers and where they nest.

import ./keying { KeyedList }
import ./values { Path }

// Says where the entities are in a value. Lists need no mention: a shape applies to each item of a
// list, at any depth. A null is allowed anywhere, except as a keyed list's item or key.
pub type Shape =
  | entity(Text)        // An entity of the named type, or just its identifier.
  | one_of(List<Text>)  // An entity of whichever of the named types has its tag.
  | object(Nests)       // A plain object, with entities under some of its fields.
  | each_field(Shape)   // An object used as a dictionary, whose fields all have one shape.

// The fields that hold entities. Any other field is plain data.
pub type Nests = List<(Text, Shape)>

// The field that tells a type from others, such as "__typename", and the texts that mean this one.
pub data Tag { field: Text, values: List<Text> }

pub data EntityType {
  name: Text,
  id_fields: List<Text> = ["id"],
  nests: Nests = [],
  tag: Tag? = none,
  keyed_lists: List<KeyedList> = [],
}

pub type SchemaError =
  | repeated_type(Text)
  | unknown_type(Text)
  | no_id_fields(Text)
  | repeated_field(Text)
  | nested_id_field(Text)
  | unclear_tag(Text)
  | repeated_list(Path)
  | nested_list(Path)
  | bad_path(Path)
  | flag_on_whole_list(Path)

pub SchemaError is Shown {
  fn text(self) -> Text {
    match self {
      :repeated_type(name) => "the type {name} is described twice"
      :unknown_type(name) => "the schema has no type named {name}"
      :no_id_fields(name) => "the type {name} has no identifier field"
      :repeated_field(name) => "the field {name} is described twice"
      :nested_id_field(name) => "the field {name} can't both be an identifier and hold entities"
      :unclear_tag(name) => "the type {name} has no tag that tells it from the others in a one_of"
      :repeated_list(path) => "the list {path.join(".")} is described twice"
      :nested_list(path) => "the list {path.join(".")} is inside another keyed list"
      :bad_path(path) => "the path \"{path.join(".")}\" doesn't lead to the entity's own data"
      :flag_on_whole_list(path) => "the list {path.join(".")} isn't paged, so it can't have a flag"
    }
  }
}

// Entity types that have been checked against each other.
pub type Schema { types: Map<Text, EntityType> }
  claim every _, each in @types { keys_no_identifier(each) }

// So an entity that's rebuilt as just its identifier holds no keyed list.
pub spec fn keys_no_identifier(entity_type: EntityType) -> Bool {
  every list in entity_type.keyed_lists {
    list.path.size > 0 and not is_identifying(entity_type, list.path[0])
  }
}

pub spec fn is_identifying(entity_type: EntityType, name: Text) -> Bool {
  entity_type.id_fields.has(name) or (entity_type.tag is some(tag) and tag.field == name)
}

// The types may come in any order, and may nest each other and themselves.
pub fn Schema.new(types: List<EntityType>) -> Schema fails SchemaError {
  var schema = Schema { types: Map() }
  for each in types {
    if schema.types.has(each.name) { fail SchemaError.repeated_type(each.name) }
    check_keyed_lists(each)
    schema.types[each.name] = each
  }

  for each in types {
    if each.id_fields.is_empty() { fail SchemaError.no_id_fields(each.name) }
    check_distinct(each.id_fields)
    for name in identifying_fields(each) {
      if shape_of(each.nests, name) is not none { fail SchemaError.nested_id_field(name) }
    }

    schema.check_nests(each.nests)
  }

  schema
}

pub spec fn Schema.described(self, name: Str) -> EntityType? { @types.get(name) }

pub fn Schema.type_named(self, name: Str) -> read EntityType fails SchemaError {
  from self

  @types.get(name) else fail SchemaError.unknown_type(name)
}

// A type that isn't described has none.
pub fn Schema.id_fields(self, type_name: Str) -> [Text] {
  from self

  entity_type = @types.get(type_name) else return []
  entity_type.id_fields
}

pub fn Schema.keyed_lists(self, type_name: Str) -> [KeyedList] {
  from self

  entity_type = @types.get(type_name) else return []
  entity_type.keyed_lists
}

// Fails if the shape names a type that isn't described, or could be read in two ways.
pub fn Schema.check(self, shape: Shape) fails SchemaError {
  match shape {
    :entity(name) => _ = @type_named(name)
    :one_of(names) => @check_tags(names)
    :object(nests) => @check_nests(nests)
    :each_field(inner) => @check(inner)
  }
}

// No object may match two of the types, so their tags need the same field and different values.
fn Schema.check_tags(self, names: [Text]) {
  var earlier = List<Tag>()
  for name in names {
    tag = @type_named(name).tag else fail SchemaError.unclear_tag(name)
    if earlier.any(
      other => other.field != tag.field or other.values.any(value => tag.values.has(value))
    ) {
      fail SchemaError.unclear_tag(name)
    }

    earlier.push(tag)
  }
}

fn Schema.check_nests(self, nests: Nests) {
  check_distinct(nests.map(nest => nest.0))
  for nest in nests { @check(nest.1) }
}

fn check_keyed_lists(entity_type: EntityType) {
  claim if succeeds { keys_no_identifier(entity_type) }

  EntityType { nests, keyed_lists, .. } = entity_type
  for index, list in keyed_lists {
    check_path(nests, list.path)
    if identifying_fields(entity_type).has(list.path[0]) { fail SchemaError.bad_path(list.path) }
    if list.extent is :paged_with_total(total) { check_path(nests, total) }
    if list.flag is some(flag) {
      if list.extent is :whole { fail SchemaError.flag_on_whole_list(list.path) }
      check_path(nests, flag)
    }

    for other_index, other in keyed_lists {
      if other_index == index { continue }
      if list.path == other.path { fail SchemaError.repeated_list(list.path) }
      if list.path.first_items(other.path.size) == other.path {
        fail SchemaError.nested_list(list.path)
      }
    }
  }
}

// A path that went through another entity would silently never match, since that has its own row.
fn check_path(nests: Nests, path: Path) {
  if path.is_empty() or enters_entity(:object(nests), path) { fail SchemaError.bad_path(path) }
}

fn enters_entity(shape: Shape, path: [Text]) -> Bool {
  name = path.first() else return false
  match shape {
    :entity(_) | :one_of(_) => true
    :object(nests) => nests.any(nest => nest.0 == name and enters_entity(nest.1, path[1..]))
    :each_field(inner) => enters_entity(inner, path[1..])
  }
}

fn check_distinct(fields: [Text]) {
  var seen = Set<Str>()
  for name in fields {
    if not seen.add(name) { fail SchemaError.repeated_field(name) }
  }
}

// The identifier's fields, and then the tag's.
pub fn identifying_fields(entity_type: EntityType) -> List<Text> {
  var fields = entity_type.id_fields
  if entity_type.tag is some(tag) { fields.push_unique(tag.field) }
  fields
}

// Returns none if the field is plain data.
pub fn shape_of(nests: Nests, field: Str) -> read Shape? {
  from nests

  (try nests.first_where(nest => nest.0 == field)).1
}
