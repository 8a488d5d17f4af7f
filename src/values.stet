// What the tables hold: JSON values in which each entity has been replaced by a reference.

import json
import ./spots { value_at }

// Replies, views and rebuilt values are walked by recursion, so the stack limits how deep they go.
pub const max_nesting = 1_000

// A caller with a small stack, as in WebAssembly, chooses a lower limit.
pub type MaxDepth = Int where 1 <= it <= max_nesting

// How many more lists and objects a walk may go into. It starts at a MaxDepth.
pub type Levels = Int where 0 <= it <= max_nesting

// Names one entity. An identifier that was sent as a number is kept as its digits.
pub data Ref { type_name: Text, id: Text }

pub fn Ref.new(type_name: Str, id: Str) -> Ref { Ref { type_name, id } }

// Names an entity whose type has several identifier fields, from their values in the same order.
pub fn Ref.of_parts(type_name: Str, parts: List<Text>) -> Ref {
  // As JSON, ["a,b", "c"] and ["a", "b,c"] stay apart.
  Ref { type_name, id: if parts is [only] { only } else { json.encode(parts) } }
}

pub Ref is Shown {
  fn text(self) -> Text { "{@type_name} {@id}" }
}

// Returns one spelling for a whole number, so that 7, 7.0 and 0.7e1 name the same entity.
pub fn whole_digits(number: Str) -> Text? {
  if is_digits(number) and number != "-0" { return number }
  normal = json.normalize(number) catch _ { panic("a parsed number is valid JSON") }
  if is_digits(normal) { normal } else { none }
}

fn is_digits(number: Str) -> Bool { number.trim_prefix("-").bytes.all(byte => byte.is_digit()) }

// A field's name, after the names of any plain objects around it. Lists add nothing to a path.
pub type Path = List<Text>

pub type Fields = Map<Text, Value>

pub type Value =
  | null
  | bool(Bool)
  | number(json.Number)
  | text(Text)
  | list(List<Value>)
  | object(Fields)
  | ref(Ref)

// Follows a path through plain objects.
pub fn field_at(fields: Fields, path: [Text]) -> read Value? {
  from fields
  claim if path.size > 0 {
    identical(result, value_at(:object(fields), path))
  } else {
    result is none
  }

  value = try fields.get(try path.first())
  if path.size == 1 { return value }
  :object(inner) = value else return none
  field_at(inner, path[1..])
}

// A value is shown as JSON, apart from a reference, which looks like <user 7>.
pub Value is Shown {
  fn text(self) -> Text {
    var out = ""
    write(self, edit out)
    out
  }
}

fn write(value: Value, edit out: Text) {
  match value {
    :null => out.add("null")
    :bool(flag) => out.add("{flag}")
    :number(number) => out.add(number.source)
    :text(text) => out.add(json.quote(text))
    :ref(ref) => out.add("<{ref}>")
    :list(items) => {
      out.add("[")
      for index, item in items {
        if index > 0 { out.add(",") }
        write(item, edit out)
      }

      out.add("]")
    }
    :object(fields) => {
      out.add("\{")
      var separator = ""
      for name, field in fields {
        out.add("{separator}{json.quote(name)}:")
        write(field, edit out)
        separator = ","
      }

      out.add("}")
    }
  }
}
