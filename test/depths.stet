// Checks that no depth ends the program. targets.sh runs this as JavaScript and WebAssembly too.
// Its argument is the limit on depth, if that isn't the default.

import entities {
  EntityType, KeyedList, MaxDepth, RebuildError, Ref, ReplyError, Schema, Shape, Tables, Value,
  View,
}
import json
import scan

const far_too_deep = 9_000

fn main() {
  argument = Env.args().first().map(text => text.to_int() else panic("a limit is a number"))
  limit = MaxDepth.of(argument else 1_000) else panic("a limit is from 1 to 1,000")
  chains(limit)
  nested_lists(limit)
  deep_views(limit)
  for nesting in Nesting.all {
    deepest_replies(nesting, limit)
    deeper_replies(nesting, limit)
    deepest_search(nesting, limit)
  }
}

fn check(is_right: Bool, rule: Str) {
  if not is_right {
    Console.print("wrong: {rule}")
    panic("a check failed")
  }
}

const user: Shape = :entity("user")
const first_user: Value = :ref(Ref("user", "0"))

fn new_tables(limit: MaxDepth) -> Tables {
  keyed_lists: List<KeyedList> = [
    KeyedList { path: ["whole"], key: :field("key"), extent: :whole },
    KeyedList { path: ["paged"], key: :field("key"), extent: :paged },
  ]

  Tables(
    Schema([EntityType { name: "user", nests: [("friends", user)], keyed_lists }]),
    max_depth: limit,
  )
}

// Returns the value and a line for each entity with missing fields, or none if it's too deep.
fn rebuilt(tables: Tables, limit: MaxDepth, view: Str) -> List<Text>? {
  result = tables.rebuild(first_user, View.parse(view, limit)) catch RebuildError(:too_deep) {
    return none
  }

  lines: List<Text> = [result.value.json()]
  lines + result.missing.map(each => "{each}")
}

fn chains(limit: MaxDepth) {
  for length in [90, 400, 2_000] {
    var tables = new_tables(limit)
    for id in 0..length {
      _ = tables.add(user, "\{\"id\":{id},\"friends\":[{id + 1}]}")
    }

    whole: List<Text> = [
      `{"friends":[`.repeat(length) + `{}` + "]}".repeat(length),
      "user {length}: friends",
    ]

    expected: List<Text>? = if 2 * length <= limit { whole } else { none }
    check(rebuilt(tables, limit, "friends ^") == expected, "a chain is whole, or too deep")
  }
}

fn nested_lists(limit: MaxDepth) {
  for depth in [190, 990] {
    var tables = new_tables(limit)
    reply = `{"id":0,"a":` + "[".repeat(depth) + "]".repeat(depth) + "}"
    _ = tables.add(user, reply) catch json.Error { cause: :too_deep, .. } {}
    if depth < limit {
      check(rebuilt(tables, limit, "*") == [reply], "nested lists come back whole")
    } else {
      check(tables.refs("user").is_empty(), "too many nested lists change nothing")
    }
  }
}

fn nested_view(name: Str, depth: Size, innermost: Str) -> Text {
  "{name}\{".repeat(depth - 1) + innermost + "}".repeat(depth - 1)
}

fn deep_views(limit: MaxDepth) {
  var tables = new_tables(limit)
  _ = tables.add(user, `{"id":0,"friends":0}`)
  for name in ["friends", "a ^ friends"] {
    check(
      rebuilt(tables, limit, nested_view(name, limit, "id")) is not none,
      "the deepest view works",
    )
  }

  for depth in [limit + 1, far_too_deep] {
    _ = rebuilt(tables, limit, nested_view("friends", depth, "id")) catch scan.ParseError(_) {
      continue
    }

    check(false, "a deeper view is refused")
  }
}

// The ways to nest a user's data. `first` opens the outer levels, and the others then take turns. A
// # becomes the level's number.
table Nesting       | first: Str               | odd: Str             | even: Str {
  lists             | `"a":`                   | `[`                  | `[`
  objects           | `"a":`                   | `{"a":`              | `{"a":`
  both              | `"a":`                   | `[`                  | `{"a":`
  entities          | `"friends":`             | `{"id":#,"friends":` | `{"id":#,"friends":`
  lists_of_entities | `"friends":`             | `[`                  | `{"id":#,"friends":`
  in_a_whole_list   | `"whole":[{"key":1,"a":` | `{"a":`              | `{"a":`
  in_a_paged_list   | `"paged":[{"key":1,"a":` | `{"a":`              | `{"a":`
}

// Returns user 0 with `depth` levels in all. The innermost is an object with these fields.
fn Nesting.reply(self, depth: Size, fields: Str) -> Text {
  var text = `{"id":0,` + @first
  for level in 2 + @first.count("[") + @first.count("\{")..depth {
    text.add((if level % 2 == 1 { @odd } else { @even }).replace("#", "{level}"))
  }

  ending = text.bytes.reversed().filter_map(byte => match byte {
    '[' => "]"
    '{' => "}"
    else => none
  })

  "{text}\{\"id\":\"last\"{fields}}{ending.join("")}"
}

fn parsed(reply: Str) -> json.Doc {
  json.parse_with(reply, json.Options { max_depth: far_too_deep })
}

// Adds a reply, and shows and compares all that comes back. Returns the number of disagreements.
fn add(edit tables: Tables, reply: Str) -> Size {
  var other = copy tables
  added = tables.add(user, reply)
  check(other.add_node(user, parsed(reply).root()) == added, "add_node does what add does")
  check(added.disagreements.all(each => "{each}" != ""), "a disagreement can be shown")
  added.disagreements.size
}

fn deepest_replies(nesting: Nesting, limit: MaxDepth) {
  var tables = new_tables(limit)
  reply = nesting.reply(limit, `,"n":1`)
  check(add(edit tables, reply) == 0 and add(edit tables, reply) == 0, "a copy agrees")
  for view in ["*", "* ^", nested_view("*", limit, "*")] {
    check(rebuilt(tables, limit, view) is not none, "the deepest reply can be rebuilt")
  }

  check(rebuilt(tables, limit, "* ^") == [reply], "the deepest reply comes back whole")
  check(add(edit tables, nesting.reply(limit, `,"m":1`)) == 0, "a copy fills a gap")
  check(add(edit tables, nesting.reply(limit, `,"n":2`)) == 1, "a copy disagrees at the bottom")
  nulls = `{"id":0,"a":null,"friends":null,"whole":null,"paged":null}`
  check(add(edit tables, nulls) == 1, "a copy disagrees at the top")

  tables = new_tables(limit)
  copies = [`,"n":1`, `,"m":1`, `,"n":1,"m":2`].map(fields => nesting.reply(limit - 1, fields))
  check(add(edit tables, "[{copies.join(",")},{nulls}]") == 2, "copies in one reply disagree")
}

fn deeper_replies(nesting: Nesting, limit: MaxDepth) {
  var tables = new_tables(limit)
  for depth in [limit + 1, far_too_deep] {
    reply = nesting.reply(depth, "")
    _ = tables.add(user, reply) catch json.Error { cause: :too_deep, .. } {}
    _ = tables.add_node(user, parsed(reply).root()) catch ReplyError { problem: :too_deep, .. } {}
    check(tables.refs("user").is_empty(), "a deeper reply is refused, and changes nothing")
  }

  var tree = parsed(nesting.reply(3, "")).tree(), root = first_user
  for _ in 0..far_too_deep {
    tree = :list([tree])
    root = :list([root])
  }

  _ = tables.add_node(user, tree.root()) catch ReplyError { problem: :too_deep, .. } {}
  check(tables.refs("user").is_empty(), "a deeper tree is refused, and changes nothing")
  _ = tables.rebuild(root, View.parse("*")) catch RebuildError(:too_deep) { return }
  check(false, "a deeper root is too deep")
}

// A repeating part starts at the bottom of the value, and searches the deepest row from there.
fn deepest_search(nesting: Nesting, limit: MaxDepth) {
  var tables = new_tables(limit)
  _ = tables.add(user, nesting.reply(limit, ""))
  _ = tables.add(user, `{"id":0,"friends":0}`)
  whole = rebuilt(tables, limit, nested_view("friends", limit, "* ^"))
  check(whole is none, "a row doesn't fit at the bottom of the deepest view")
}
