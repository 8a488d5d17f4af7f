// The user's description of the entity types, their identifiers and where they nest.

// Says where the entities are in a value. Lists need no mention: a shape applies to each item of a
// list, at any depth. A null is allowed anywhere.
pub type Shape =
  | entity(Text)        // An entity of the named type, or just its identifier.
  | one_of(List<Text>)  // An entity of whichever of the named types has its tag.
  | object(Nests)       // A plain object, with entities under some of its fields.
  | each_field(Shape)   // An object used as a dictionary, whose fields all have one shape.

// The fields that hold entities. Any other field is plain data.
pub type Nests = List<(Text, Shape)>

// The field that tells a type from others, such as "__typename", and the texts that mean this one.
pub data Tag { field: Text, values: List<Text> }

pub data EntityType {
  name: Text,
  id_fields: List<Text> = ["id"],
  nests: Nests = [],
  tag: Tag? = none,
}

pub type SchemaError =
  | repeated_type(Text)
  | unknown_type(Text)
  | no_id_fields(Text)
  | repeated_field(Text)
  | nested_id_field(Text)
  | unclear_tag(Text)

pub SchemaError is Shown {
  fn text(self) -> Text {
    match self {
      :repeated_type(name) => "the type {name} is described twice"
      :unknown_type(name) => "the schema has no type named {name}"
      :no_id_fields(name) => "the type {name} has no identifier field"
      :repeated_field(name) => "the field {name} is described twice"
      :nested_id_field(name) => "the field {name} can't both be an identifier and hold entities"
      :unclear_tag(name) => "the type {name} has no tag that tells it from the others in a one_of"
    }
  }
}

// Entity types that have been checked against each other.
pub type Schema { types: Map<Text, EntityType> }

// The types may come in any order, and may nest each other and themselves.
pub fn Schema.new(types: List<EntityType>) -> Schema fails SchemaError {
  var schema = Schema { types: Map() }
  for each in types {
    if schema.types.has(each.name) { fail SchemaError.repeated_type(each.name) }
    schema.types[each.name] = each
  }

  for each in types {
    if each.id_fields.is_empty() { fail SchemaError.no_id_fields(each.name) }
    check_distinct(each.id_fields)
    for name in identifying_fields(each) {
      if shape_of(each.nests, name) is not none { fail SchemaError.nested_id_field(name) }
    }

    schema.check_nests(each.nests)
  }

  schema
}

pub spec fn Schema.described(self, name: Str) -> EntityType? { @types.get(name) }

pub fn Schema.type_named(self, name: Str) -> read EntityType fails SchemaError {
  from self

  @types.get(name) else fail SchemaError.unknown_type(name)
}

// A type that isn't described has none.
pub fn Schema.id_fields(self, type_name: Str) -> [Text] {
  from self

  entity_type = @types.get(type_name) else return []
  entity_type.id_fields
}

// Fails if the shape names a type that isn't described, or could be read in two ways.
pub fn Schema.check(self, shape: Shape) fails SchemaError {
  match shape {
    :entity(name) => _ = @type_named(name)
    :one_of(names) => @check_tags(names)
    :object(nests) => @check_nests(nests)
    :each_field(inner) => @check(inner)
  }
}

// No object may match two of the types, so their tags need the same field and different values.
fn Schema.check_tags(self, names: [Text]) {
  var earlier = List<Tag>()
  for name in names {
    tag = @type_named(name).tag else fail SchemaError.unclear_tag(name)
    if earlier.any(
      other => other.field != tag.field or other.values.any(value => tag.values.has(value))
    ) {
      fail SchemaError.unclear_tag(name)
    }

    earlier.push(tag)
  }
}

fn Schema.check_nests(self, nests: Nests) {
  check_distinct(nests.map(nest => nest.0))
  for nest in nests { @check(nest.1) }
}

fn check_distinct(fields: [Text]) {
  var seen = Set<Str>()
  for name in fields {
    if not seen.add(name) { fail SchemaError.repeated_field(name) }
  }
}

// The identifier's fields, and then the tag's.
pub fn identifying_fields(entity_type: EntityType) -> List<Text> {
  var fields = entity_type.id_fields
  if entity_type.tag is some(tag) { fields.push_unique(tag.field) }
  fields
}

// Returns none if the field is plain data.
pub fn shape_of(nests: Nests, field: Str) -> read Shape? {
  from nests

  (try nests.first_where(nest => nest.0 == field)).1
}
