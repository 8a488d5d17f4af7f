// Lifts the entities out of a reply, and leaves references behind. It doesn't touch the tables, so
// a reply can be refused halfway through without harm.

import json
import ./keying { ItemKey, KeyedBy, Keying, key_of, unkeyed }
import ./schemas { EntityType, Nests, Schema, SchemaError, Shape, shape_of }
import ./values { Fields, Levels, MaxDepth, Ref, Value, max_nesting, whole_digits }

// What one place in a reply says about an entity.
pub data EntityCopy { ref: Ref, fields: Fields }

// For a copy of an entity that already has a row. Its identifier is what leads to that row, so it
// could differ from the stored one only in its spelling.
pub fn EntityCopy.without_id(take self, schema: Schema) -> EntityCopy {
  claim never panics
  claim terminates
  claim result.ref == old @ref
  claim every name: Text {
    spec is_id = schema.id_fields(result.ref.type_name).has(name)
    identical(result.fields.get(name), if is_id { none } else { (old @fields).get(name) })
  }

  id_fields = schema.id_fields(@ref.type_name)
  @fields.retain((name, _) => not id_fields.has(name))
  self
}

// The copies are in the order in which they end, so each comes after those that it holds.
pub data Split { root: Value, copies: List<EntityCopy> }

pub type ReplyProblem =
  | absent
  | not_an_entity
  | wrong_type
  | no_id
  | bad_id
  | too_deep
  | repeated_name
  | no_key
  | repeated_key
  | not_a_list

// The path is like posts[2].author.id, and is empty for the whole reply.
pub data ReplyError { path: Text, problem: ReplyProblem }

pub ReplyError is Shown {
  fn text(self) -> Text {
    place = if @path.is_empty() { "the reply" } else { @path }
    match @problem {
      :absent => "{place} isn't there"
      :not_an_entity => "{place} should be an entity"
      :wrong_type => "{place} doesn't have the tag of a type that belongs there"
      :no_id => "{place} is needed to identify the entity"
      :bad_id => "{place} should be a whole number, or valid text that isn't empty"
      :too_deep =>
        "{place} is over {max_nesting} levels deep, or deeper than max_depth or than it was parsed"
      :repeated_name => "{place} is given twice"
      :no_key => "{place} needs a key that's an entity, or that could be an identifier"
      :repeated_key => "{place} has the key of an earlier item"
      :not_a_list => "{place} is a keyed list, so it should be a list or a null"
    }
  }
}

pub fn split(schema: Schema, shape: Shape, reply: json.Node, max_depth: MaxDepth) -> Split
    fails ReplyError | SchemaError {
  schema.check(shape)
  var splitter = Splitter { schema }
  root = splitter.lift(shape, unkeyed, reply, max_depth)
  Split { root, copies: take splitter.copies }
}

// The shape of a field that the schema doesn't mention.
const plain: Shape = :object([])

type Splitter { schema: read Schema, copies: List<EntityCopy> = [] }

// A reply is refused for the first fault that this comes to, in the order of its text. A value is
// checked against its place, then for its depth, and only then is anything inside it read.
//
// The steps for a list and an object are inline, so each level takes one frame of a small stack.
fn Splitter.lift(
  edit self,
  shape: Shape,
  keyed: Keying,
  node: json.Node,
  levels_left: Levels,
) -> Value {
  decreases (levels_left, 0)
  claim terminates

  value = node.value()
  check_list_or_null(keyed, value, node)
  match value {
    :missing => fail refusal(node, :absent)
    :raw => fail refusal(node, :too_deep)
    :null => :null
    :bool(_) | :number(_) | :text(_) => @lift_scalar(shape, node)
    :list(items) => @lift_list(shape, keyed, items, levels_inside(node, levels_left))
    :object(members) => @lift_object(shape, keyed, node, members, levels_inside(node, levels_left))
  }
}

// In a keyed list's place, a count can't be told from an identifier, and either would replace the
// stored items.
fn check_list_or_null(keyed: Keying, value: json.Value, node: json.Node) {
  if value is :bool(_) | :number(_) | :text(_) | :object(_) and keyed.list() is not none {
    fail refusal(node, :not_a_list)
  }
}

// A list or an object takes a level even if it's empty.
fn levels_inside(node: json.Node, levels_left: Levels) -> Levels {
  if levels_left == 0 { fail refusal(node, :too_deep) }
  levels_left - 1
}

// Each item's key is checked after that item is read, and before the next one is.
inline fn Splitter.lift_list(
  edit self,
  shape: Shape,
  keyed: Keying,
  items: json.Items,
  levels_left: Levels,
) -> Value {
  decreases (levels_left, 1)

  var values = List<Value>(), keys = Set<ItemKey>()
  for item in items {
    // allow(deep-input): levels_inside fails past max_depth, and test/depths.stet shows that fits.
    value = @lift(shape, unkeyed, item, levels_left)
    if keyed.list() is some(list) { add_key(edit keys, list.key, value, item) }
    values.push(value)
  }

  :list(values)
}

// An entity's tag is checked before its fields are read, and its identifier after.
inline fn Splitter.lift_object(
  edit self,
  shape: Shape,
  keyed: Keying,
  node: json.Node,
  members: json.Members,
  levels_left: Levels,
) -> Value {
  decreases (levels_left, 1)

  entity_type = type_of(@schema, shape, node)
  around = if entity_type is some(found) { Keying { lists: found.keyed_lists } } else { keyed }
  var fields = Fields()
  for member in members {
    inner = field_shape(entity_type, shape, member.name)
    value = @lift(inner, around.inside(member.name), member.value, levels_left)
    if fields.put(member.name, value) is not none { fail refusal(member.value, :repeated_name) }
  }

  if entity_type is some(found) {
    @add_copy(identify(found, node), fields)
  } else {
    :object(fields)
  }
}

fn Splitter.lift_scalar(edit self, shape: Shape, node: json.Node) -> Value {
  match shape {
    :entity(type_name) => @lift_bare_id(@schema.type_named(type_name), node)
    :one_of(_) => fail refusal(node, :not_an_entity)
    :object(_) | :each_field(_) => scalar(node)
  }
}

// An identifier that stands in for its entity is the smallest possible copy of it. So every
// reference has a row in the tables.
fn Splitter.lift_bare_id(edit self, entity_type: EntityType, node: json.Node) -> Value {
  [id_field] = entity_type.id_fields else fail refusal(node, :not_an_entity)
  if node.value() is :bool(_) { fail refusal(node, :not_an_entity) }

  ref = Ref(entity_type.name, id_text(node))
  var fields = Fields()
  fields[id_field] = scalar(node)
  @add_copy(ref, fields)
}

// Returns the reference that takes the copy's place.
fn Splitter.add_copy(edit self, take ref: Ref, take fields: Fields) -> Value {
  @copies.push(EntityCopy { ref, fields })
  :ref(ref)
}

// Returns none if the object is plain data.
fn type_of(schema: Schema, shape: Shape, object: json.Node) -> read EntityType? {
  from schema

  match shape {
    :object(_) | :each_field(_) => none
    :one_of(names) => {
      name = names.first_where(name => has_tag(object, schema.type_named(name)))
      schema.type_named(name else fail refusal(object, :wrong_type))
    }
    :entity(name) => {
      // A copy may omit its tag here. With another type's, it would overwrite an unrelated entity.
      entity_type = schema.type_named(name)
      is_tagged = entity_type.tag is some(tag) and object.at(tag.field).has_value()
      if is_tagged and not has_tag(object, entity_type) { fail refusal(object, :wrong_type) }
      entity_type
    }
  }
}

fn has_tag(object: json.Node, entity_type: EntityType) -> Bool {
  tag = entity_type.tag else return false
  sent = object.at(tag.field).as_text() else return false
  tag.values.any(value => value == sent)
}

fn field_shape(entity_type: read EntityType?, shape: Shape, field: Str) -> read Shape {
  from entity_type, shape

  if entity_type is some(found) { return shape_of(found.nests, field) else plain }
  if shape is :object(nests) { return shape_of(nests, field) else plain }
  if shape is :each_field(inner) { inner } else { plain }
}

fn identify(entity_type: EntityType, object: json.Node) -> Ref {
  Ref.of_parts(entity_type.name, entity_type.id_fields.map(name => id_text(object.at(name))))
}

// An empty text is refused because servers send it for "none", and unrelated entities would then be
// combined into one.
fn id_text(node: json.Node) -> Text {
  match node.value() {
    :missing | :null => fail refusal(node, :no_id)
    :text(text) if not text.is_empty() and not has_half_a_pair(text, node) => text
    :number(source) => whole_digits(source) else fail refusal(node, :bad_id)
    else => fail refusal(node, :bad_id)
  }
}

fn add_key(edit keys: Set<ItemKey>, by: KeyedBy, item: Value, node: json.Node) {
  key = key_of(by, item) else fail refusal(node, :no_key)
  if key is :id(text)
      and has_half_a_pair(text, if by is :field(name) { node.at(name) } else { node }) {
    fail refusal(node, :no_key)
  }

  if not keys.add(key) { fail refusal(node, :repeated_key) }
}

// The parser reads every half of a surrogate pair as U+FFFD, which would combine entities too.
fn has_half_a_pair(text: Str, node: json.Node) -> Bool {
  text.contains("\u{FFFD}") and json.has_lone_surrogate(node.json())
}

fn scalar(node: json.Node) -> Value {
  match node.value() {
    :bool(flag) => :bool(flag)
    :number(source) => :number(json.Number.of(source) else panic("a parsed number is valid"))
    :text(text) => :text(text)
    else => panic("only called for a scalar")
  }
}

fn refusal(node: json.Node, problem: ReplyProblem) -> ReplyError {
  ReplyError { path: node.error("is refused").path, problem }
}
