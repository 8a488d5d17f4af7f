// However identifiers are spelled, two entities must never share a row, and one must never disagree
// with itself about who it is.

import entities { EntityType, ReplyError, Schema, Tables, Winner }

// `unit` is the UTF-16 unit that a piece of a JSON string stands for.
table Piece           | written: Str | unit: Int {
  letter              | "a"          | 0x61
  escaped_letter      | `\u0061`     | 0x61
  capital             | "A"          | 0x41
  space               | " "          | 0x20
  backslash           | `\\`         | 0x5c
  replacement         | "�"          | 0xfffd
  escaped_replacement | `\ufffd`     | 0xfffd
  first_half          | `\ud83d`     | 0xd83d
  other_first_half    | `\ud83e`     | 0xd83e
  second_half         | `\ude00`     | 0xde00
}

type Id = List<Piece> where 1 <= it.size <= 3

fn units(id: Id) -> List<Int> { id.map(piece => piece.unit) }

fn is_whole_text(id: Id) -> Bool {
  var needs_second_half = false
  for piece in id {
    if needs_second_half != (piece is :second_half) { return false }
    needs_second_half = piece is :first_half | :other_first_half
  }

  not needs_second_half
}

type Form = bare | field | one_of_two_fields

fn written(id: Id, form: Form) -> Text {
  quoted = `"` + id.map(piece => piece.written).join("") + `"`
  if form is :bare { quoted } else { `{"team":1,"id":` + quoted + "}" }
}

test "whole texts name one entity just if they're equal, and others are refused" (
  a: Id,
  b: Id,
  form: Form,
) {
  var user = EntityType { name: "user" }
  if form is :one_of_two_fields { user.id_fields.push("team") }
  var tables = Tables(Schema([user]))

  reply = "[{written(a, form)},{written(b, form)}]"
  if is_whole_text(a) and is_whole_text(b) {
    _ = tables.add(:entity("user"), reply)
    expect (tables.refs("user").size == 1) == (units(a) == units(b))
  } else {
    expect tables.add(:entity("user"), reply) fails ReplyError { problem: :bad_id, .. }
  }
}

table Seven    | written: Str | is_text: Bool {
  digit        | "7"          | false
  fraction     | "7.0"        | false
  exponent     | "0.7e1"      | false
  text         | `"7"`        | true
  escaped_text | `"\u0037"`   | true
}

// A seat is identified by `row` and `n`. Its `id` is an identifier field only in another type.
type Seat { row: Seven, n: Seven, id: Seven }

fn Seat.written(self) -> Text {
  "\{\"row\":{@row.written},\"n\":{@n.written},\"id\":{@id.written}}"
}

test "spellings agree in an entity's own identifier fields, and nowhere else" (
  first: Seat,
  second: Seat,
  winner: Winner,
  is_one_reply: Bool,
) {
  seat = EntityType { name: "seat", id_fields: ["row", "n"] }
  var tables = Tables(Schema([EntityType { name: "user" }, seat]), winner)
  if not is_one_reply { _ = tables.add(:entity("seat"), first.written()) }
  reply = if is_one_reply { "[{first.written()},{second.written()}]" } else { second.written() }

  disputed = tables.add(:entity("seat"), reply).disagreements.map(each => each.path.join("."))
  expect disputed.join(" ") == if first.id.is_text == second.id.is_text { "" } else { "id" }
  [ref] = tables.refs("seat") else panic("there's one seat")
  stored = try tables.get(ref)
  expect "{stored["row"]}" == if first.row.is_text { `"7"` } else { first.row.written }
  expect "{stored["n"]}" == if first.n.is_text { `"7"` } else { first.n.written }
}
