// Lifts the entities out of a reply, and leaves references behind. It doesn't touch the tables, so
// a reply can be refused halfway through without harm.

import json
import ./schemas { EntityType, Nests, Schema, SchemaError, Shape, shape_of }
import ./values { Fields, Ref, Value, max_nesting }

// What one place in a reply says about an entity.
pub data EntityCopy { ref: Ref, fields: Fields }

// For a copy of an entity that already has a row. Its identifier is what leads to that row, so it
// could differ from the stored one only in its spelling.
pub fn EntityCopy.without_id(take self, schema: Schema) -> EntityCopy {
  claim never panics
  claim terminates
  claim result.ref == old @ref
  claim every name: Text {
    spec is_id = schema.id_fields(result.ref.type_name).has(name)
    identical(result.fields.get(name), if is_id { none } else { (old @fields).get(name) })
  }

  id_fields = schema.id_fields(@ref.type_name)
  @fields.retain((name, _) => not id_fields.has(name))
  self
}

// The copies are in the order in which they end, so each comes after those that it holds.
pub data Split { root: Value, copies: List<EntityCopy> }

pub type ReplyProblem =
  | absent
  | not_an_entity
  | wrong_type
  | no_id
  | bad_id
  | too_deep
  | repeated_name

// The path is like posts[2].author.id, and is empty for the whole reply.
pub data ReplyError { path: Text, problem: ReplyProblem }

pub ReplyError is Shown {
  fn text(self) -> Text {
    place = if @path.is_empty() { "the reply" } else { @path }
    match @problem {
      :absent => "{place} isn't there"
      :not_an_entity => "{place} should be an entity"
      :wrong_type => "{place} doesn't have the tag of a type that belongs there"
      :no_id => "{place} is needed to identify the entity"
      :bad_id => "{place} should be a whole number, or valid text that isn't empty"
      :too_deep => "{place} is over {max_nesting} levels deep, or deeper than it was parsed"
      :repeated_name => "{place} is given twice"
    }
  }
}

pub fn split(schema: Schema, shape: Shape, reply: json.Node) -> Split
    fails ReplyError | SchemaError {
  schema.check(shape)
  var copies = List<EntityCopy>()
  root = lift(schema, shape, reply, 0, edit copies)
  Split { root, copies }
}

// The shape of a field that the schema doesn't mention.
const plain: Shape = :object([])

// How many lists and objects are around a node.
type Depth = Int where 0 <= it <= max_nesting

fn lift(
  schema: Schema,
  shape: Shape,
  node: json.Node,
  depth: Depth,
  edit copies: List<EntityCopy>,
) -> Value {
  decreases max_nesting - depth
  claim terminates

  match node.value() {
    :null => :null
    :missing => fail refusal(node, :absent)
    :raw => fail refusal(node, :too_deep)
    :list(_) | :object(_) if depth >= max_nesting => fail refusal(node, :too_deep)
    // allow(deep-input): the arm above stops at max_nesting.
    :list(items) => :list(items.map(item => lift(schema, shape, item, depth + 1, edit copies)))
    :object(members) => {
      entity_type = type_of(schema, shape, node)
      var fields = Fields()
      for member in members {
        inner = field_shape(entity_type, shape, member.name)
        value = lift(schema, inner, member.value, depth + 1, edit copies)
        if fields.put(member.name, value) is not none { fail refusal(member.value, :repeated_name) }
      }

      ref = identify(entity_type else return :object(fields), node)
      copies.push(EntityCopy { ref, fields })
      :ref(ref)
    }
    :bool(_) | :number(_) | :text(_) => {
      match shape {
        :entity(type_name) => lift_bare_id(schema.type_named(type_name), node, edit copies)
        :one_of(_) => fail refusal(node, :not_an_entity)
        :object(_) | :each_field(_) => scalar(node)
      }
    }
  }
}

// Returns none if the object is plain data.
fn type_of(schema: Schema, shape: Shape, object: json.Node) -> read EntityType? {
  from schema

  match shape {
    :object(_) | :each_field(_) => none
    :one_of(names) => {
      name = names.first_where(name => has_tag(object, schema.type_named(name)))
      schema.type_named(name else fail refusal(object, :wrong_type))
    }
    :entity(name) => {
      // A copy may omit its tag here. With another type's, it would overwrite an unrelated entity.
      entity_type = schema.type_named(name)
      is_tagged = entity_type.tag is some(tag) and object.at(tag.field).has_value()
      if is_tagged and not has_tag(object, entity_type) { fail refusal(object, :wrong_type) }
      entity_type
    }
  }
}

fn has_tag(object: json.Node, entity_type: EntityType) -> Bool {
  tag = entity_type.tag else return false
  sent = object.at(tag.field).as_text() else return false
  tag.values.any(value => value == sent)
}

fn field_shape(entity_type: read EntityType?, shape: Shape, field: Str) -> read Shape {
  from entity_type, shape

  if entity_type is some(found) { return shape_of(found.nests, field) else plain }
  if shape is :object(nests) { return shape_of(nests, field) else plain }
  if shape is :each_field(inner) { inner } else { plain }
}

// An identifier that stands in for its entity is the smallest possible copy of it. So every
// reference has a row in the tables.
fn lift_bare_id(entity_type: EntityType, node: json.Node, edit copies: List<EntityCopy>) -> Value {
  [id_field] = entity_type.id_fields else fail refusal(node, :not_an_entity)
  if node.value() is :bool(_) { fail refusal(node, :not_an_entity) }

  ref = Ref(entity_type.name, id_text(node))
  var fields = Fields()
  fields[id_field] = scalar(node)
  copies.push(EntityCopy { ref, fields })
  :ref(ref)
}

fn identify(entity_type: EntityType, object: json.Node) -> Ref {
  Ref.of_parts(entity_type.name, entity_type.id_fields.map(name => id_text(object.at(name))))
}

// An empty text is refused because servers send it for "none", and unrelated entities would then be
// combined into one.
fn id_text(node: json.Node) -> Text {
  match node.value() {
    :missing | :null => fail refusal(node, :no_id)
    :text(text) if not text.is_empty() and not has_half_a_pair(text, node) => text
    :number(source) => whole_digits(source) else fail refusal(node, :bad_id)
    else => fail refusal(node, :bad_id)
  }
}

// The parser reads every half of a surrogate pair as U+FFFD, which would combine entities too.
fn has_half_a_pair(text: Str, node: json.Node) -> Bool {
  text.contains("\u{FFFD}") and json.has_lone_surrogate(node.json())
}

// Returns one spelling for a whole number, so that 7, 7.0 and 0.7e1 name the same entity.
fn whole_digits(number: Str) -> Text? {
  if is_digits(number) and number != "-0" { return number }
  normal = json.normalize(number) catch _ { panic("a parsed number is valid JSON") }
  if is_digits(normal) { normal } else { none }
}

fn is_digits(number: Str) -> Bool { number.trim_prefix("-").bytes.all(byte => byte.is_digit()) }

fn scalar(node: json.Node) -> Value {
  match node.value() {
    :bool(flag) => :bool(flag)
    :number(source) => :number(json.Number.of(source) else panic("a parsed number is valid"))
    :text(text) => :text(text)
    else => panic("only called for a scalar")
  }
}

fn refusal(node: json.Node, problem: ReplyProblem) -> ReplyError {
  ReplyError { path: node.error("is refused").path, problem }
}
