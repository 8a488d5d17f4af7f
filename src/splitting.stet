// Lifts the entities out of a reply, and leaves references behind. It doesn't touch the tables, so
// a reply can be refused halfway through without harm.

import json
import ./schemas { EntityType, Nests, Schema, SchemaError, Shape, shape_of }
import ./values { Fields, Ref, Value, max_nesting }

// What one place in a reply says about an entity.
pub data EntityCopy { ref: Ref, fields: Fields }

// The copies are in the order in which they end, so each comes after those that it holds.
pub data Split { root: Value, copies: List<EntityCopy> }

pub type ReplyProblem = absent | not_an_entity | no_id | bad_id | too_deep

// The path is like posts[2].author.id, and is empty for the whole reply.
pub data ReplyError { path: Text, problem: ReplyProblem }

pub ReplyError is Shown {
  fn text(self) -> Text {
    place = if @path.is_empty() { "the reply" } else { @path }
    match @problem {
      :absent => "{place} isn't there"
      :not_an_entity => "{place} should be an entity"
      :no_id => "{place} is needed to identify the entity"
      :bad_id => "{place} should be a whole number, or a text that isn't empty"
      :too_deep => "{place} is over {max_nesting} levels deep, or deeper than it was parsed"
    }
  }
}

pub fn split(schema: Schema, shape: Shape, reply: json.Node) -> Split
    fails ReplyError | SchemaError {
  schema.check(shape)
  var copies = List<EntityCopy>()
  root = lift(schema, shape, reply, 0, edit copies)
  Split { root, copies }
}

// The shape of a field that the schema doesn't mention.
const plain: Shape = :object([])

// `depth` counts the lists and objects around the node.
fn lift(
  schema: Schema,
  shape: Shape,
  node: json.Node,
  depth: Int,
  edit copies: List<EntityCopy>,
) -> Value {
  match node.value() {
    :null => :null
    :missing => fail refusal(node, :absent)
    :raw => fail refusal(node, :too_deep)
    :list(_) | :object(_) if depth >= max_nesting => fail refusal(node, :too_deep)
    :list(items) => :list(items.map(item => lift(schema, shape, item, depth + 1, edit copies)))
    :object(members) => {
      var fields = Fields()
      for member in members {
        inner = field_shape(schema, shape, member.name)
        fields[member.name] = lift(schema, inner, member.value, depth + 1, edit copies)
      }

      :entity(type_name) = shape else return :object(fields)
      ref = identify(schema.type_named(type_name), node)
      copies.push(EntityCopy { ref, fields })
      :ref(ref)
    }
    :bool(_) | :number(_) | :text(_) => {
      :entity(type_name) = shape else return scalar(node)
      lift_bare_id(schema.type_named(type_name), node, edit copies)
    }
  }
}

fn field_shape(schema: Schema, shape: Shape, field: Str) -> read Shape {
  from schema, shape

  match shape {
    :entity(type_name) => shape_of(schema.type_named(type_name).nests, field) else plain
    :object(nests) => shape_of(nests, field) else plain
    :each_field(inner) => inner
  }
}

// An identifier that stands in for its entity is the smallest possible copy of it. So every
// reference has a row in the tables.
fn lift_bare_id(entity_type: EntityType, node: json.Node, edit copies: List<EntityCopy>) -> Value {
  [id_field] = entity_type.id_fields else fail refusal(node, :not_an_entity)
  if node.value() is :bool(_) { fail refusal(node, :not_an_entity) }

  ref = Ref(entity_type.name, id_text(node))
  var fields = Fields()
  fields[id_field] = scalar(node)
  copies.push(EntityCopy { ref, fields })
  :ref(ref)
}

fn identify(entity_type: EntityType, object: json.Node) -> Ref {
  Ref.of_parts(entity_type.name, entity_type.id_fields.map(name => id_text(object.at(name))))
}

// An empty text is refused because servers send it for "none", and unrelated entities would then be
// combined into one.
fn id_text(node: json.Node) -> Text {
  match node.value() {
    :missing | :null => fail refusal(node, :no_id)
    :text(text) if not text.is_empty() => text
    :number(source) => whole_digits(source) else fail refusal(node, :bad_id)
    else => fail refusal(node, :bad_id)
  }
}

// Returns one spelling for a whole number, so that 7, 7.0 and 0.7e1 name the same entity.
fn whole_digits(number: Str) -> Text? {
  if is_digits(number) and number != "-0" { return number }
  normal = json.normalize(number) catch _ { panic("a parsed number is valid JSON") }
  if is_digits(normal) { normal } else { none }
}

fn is_digits(number: Str) -> Bool { number.trim_prefix("-").bytes.all(byte => byte.is_digit()) }

fn scalar(node: json.Node) -> Value {
  match node.value() {
    :bool(flag) => :bool(flag)
    :number(source) => :number(json.Number.of(source) else panic("a parsed number is valid"))
    :text(text) => :text(text)
    else => panic("only called for a scalar")
  }
}

fn refusal(node: json.Node, problem: ReplyProblem) -> ReplyError {
  ReplyError { path: node.error("is refused").path, problem }
}
