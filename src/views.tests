// A repeated block is shown by its number, as in ^0.
fn pick_text(view: View, pick: Pick, inside: BlockId) -> Text {
  match pick {
    :as_is => ""
    :block(id) if id <= inside => "^{Int(id)}"
    :block(id) => "({block_text(view, id)})"
  }
}

fn block_text(view: View, id: BlockId) -> Text {
  var parts = view.blocks[id].named.map(each => each.name + pick_text(view, each.pick, id))
  if view.blocks[id].others is some(pick) { parts.push("*" + pick_text(view, pick, id)) }
  parts.join("|")
}

fn outline(text: Str) -> Text {
  view = View.parse(text)
  block_text(view, top(view))
}

expect outline(`title author { name home { city } } id`) == "title|author(name|home(city))|id"
expect outline("a,b ,\n  c\{d},") == "a|b|c(d)"
expect outline(`* { name } id`) == "id|*(name)"
expect outline(`"first name" "*" $ref @id`) == "first name|*|$ref|@id"
expect outline(`a ^ b { c ^ * ^^ }`) == "a^0|b(c^1|*^0)"
expect outline(" ") == ""

test "any name can be quoted" (name: Text) {
  view = View.parse("{json.quote(name)} \{ x }")
  expect view.blocks[0].named.map(each => each.name) == [name]
}

test "a mistake is refused, with its place" {
  expect View.parse(`a { b`) fails scan.ParseError { offset: 5, .. }
  expect View.parse(`a } b`) fails scan.ParseError { offset: 2, .. }
  expect View.parse(`a.b`) fails scan.ParseError { offset: 1, .. }
  expect View.parse(`{ a }`) fails scan.ParseError { offset: 0, .. }
  expect View.parse(`a "b`) fails scan.ParseError { offset: 2, .. }
  expect View.parse(`a b a { c }`) fails scan.ParseError { message: "a is asked for twice", .. }
  expect View.parse(`* a *`) fails scan.ParseError { message: "* is asked for twice", .. }
}

test "a view may be as deep as the limit, and no deeper" {
  deepest = "a\{".repeat(max_nesting - 1) + "}".repeat(max_nesting - 1)
  expect View.parse(deepest).blocks.size == max_nesting
  expect View.parse("a\{{deepest}}") fails scan.ParseError { .. }
}

test "no text makes the parser panic" (text: Text) {
  _ = View.parse(text) catch _ { return }
}

fn cycles(text: Str) -> List<Int?> {
  View.parse(text).blocks.map(block => block.cycle.map(id => Int(id)))
}

test "a ^ puts the blocks from its target down to itself on a cycle" {
  expect cycles(`a { b { c ^^ d { e } } }`) == [none, 1, 1, none]
  expect cycles(`a ^ b { c ^ }`) == [0, 1]
  expect cycles(`a { b { c ^^ } d ^^ }`) == [0, 0, 0]
  expect View.parse(`a { b ^^^ }`) fails scan.ParseError { offset: 6, .. }
}

test "a field may be asked once of each type" {
  view = View.parse(`post:by photo:by { "a user":name }`)
  expect type_names(view).keys() == ["post", "photo", "a user"]
  twice = each("post:by post:by", "by post:by", "post:by by")
  expect View.parse(twice) fails scan.ParseError { message: "by is asked for twice", .. }
  expect View.parse("post:") fails scan.ParseError { offset: 5, .. }
}
