import entities { EntityType, MaxDepth, RebuildError, Ref, ReplyError, Schema, Tables, Value, View }
import json
import scan
import ./helpers { absent_fields, blog, chain, first_user }

test "a view that asks for 2^60 values stops at the limit" {
  var tables = blog()
  root = tables.add(:entity("user"), `{"id":1,"friends":[1,1]}`).root
  view = View.parse("friends\{".repeat(60) + "}".repeat(60))
  expect tables.rebuild(root, view, max_bytes: 100_000) fails RebuildError.too_large(100_000)
}

test "long texts count toward the limit" {
  var tables = blog()
  root = tables.add(:entity("user"), `[{"id":1,"bio":"` + "x".repeat(10_000) + `"},1,1]`).root
  expect tables.rebuild(root, View.parse("bio"), max_bytes: 30_000) fails RebuildError.too_large(
    30_000
  )
  expect tables.rebuild(root, View.parse("bio"), max_bytes: 33_000).missing == []
}

test "long numbers, long names and many small values count toward the limit" {
  var tables = blog()
  field = each(
    `"n":` + "1".repeat(10_000),
    json.quote("x".repeat(10_000)) + ":1",
    `"n":` + json.encode(List.filled(100, true)),
  )

  root = tables.add(:entity("user"), `[{"id":1,` + field + "},1,1]").root
  expect tables.rebuild(root, View.parse("*"), 30_000) fails RebuildError.too_large(30_000)
  expect tables.rebuild(root, View.parse("*"), 45_000).missing == []
}

test "missing fields count toward the limit" {
  var tables = blog()
  root = tables.add(:entity("user"), json.encode(List.filled_by(2_000, id => id))).root
  expect tables.rebuild(root, View.parse("id"), 1_000_000).missing == []
  expect tables.rebuild(root, View.parse(absent_fields(2_000)), 1_000_000) fails :too_large(_)
}

test "a missing field's whole path counts, and so does its entity's identifier" {
  var tables = blog()
  long = "x".repeat(10_000)
  (reply, view) = each(
    ("[1,2,3]", long),
    (`{"id":1,"` + long + `":{}}`, long + `{ a b }`),
    (`["a` + long + `","b` + long + `","c` + long + `"]`, "a"),
  )

  root = tables.add(:entity("user"), reply).root
  expect tables.rebuild(root, View.parse(view), 30_000) fails RebuildError.too_large(30_000)
  expect tables.rebuild(root, View.parse(view), 45_000).missing != []
}

test "a field that's missing in many places counts once" {
  var tables = blog()
  root = tables.add(:entity("user"), json.encode(List.filled(100, 7))).root
  missing = tables.rebuild(root, View.parse(absent_fields(100)), 50_000).missing
  expect missing.map(each => (each.ref, each.paths.size)) == [(Ref("user", "7"), 100)]
}

test "places that have long paths are told apart, and each is listed once" {
  var tables = blog()
  way = each(`"` + "x".repeat(200) + `":{`, `"a":{`.repeat(10))
  fields = way + `"p":[{},{"z":null},{}],"q":[{"p":{}},{"p":{}}]` + "}".repeat(way.count("\{"))
  root = tables.add(:entity("user"), "[\{\"id\":1,{fields}},\{\"id\":2,{fields}},1]").root
  missing = tables.rebuild(root, View.parse("z * ^")).missing
  expect missing.map(each => each.ref) == [Ref("user", "1"), Ref("user", "2")]
  for each in missing {
    expect each.paths.size == way.count("\{") + 5
    expect each.paths.last_items(3).map(path => path[way.count("\{")..].join("."))
      == ["p.z", "q.z", "q.p.z"]
  }
}

// In the next two tests, a rebuild that didn't count its work would go on until it was too deep.
test "the fields that each level has yet to look up count toward the limit" {
  view = View.parse("friends ^ " + absent_fields(100))
  expect chain(1_001).rebuild(first_user, view, 1_000_000) fails :too_large(_)
}

test "the search for where to write each entity counts toward the limit" {
  var tables = chain(1_001)
  _ = tables.add(
    :entity("user"),
    `{"id":0,"posts":` + json.encode(List.filled_by(10_000, id => id)) + "}",
  )
  expect tables.rebuild(first_user, View.parse("friends ^ posts ^"), 1_000_000) fails :too_large(_)
  expect tables.rebuild(first_user, View.parse("friends ^"), 1_000_000) fails :too_deep
}

test "a search's memory stops counting once its part of the view is written" {
  var tables = blog()
  long = "x".repeat(10_000)
  _ = tables.add(:entity("user"), `{"id":1,"friends":{"id":"` + long + `","friends":[]}}`)
  root = tables.add(:entity("user"), json.encode(List.filled(20, 1))).root
  expect tables.rebuild(root, View.parse("friends ^"), 40_000).missing == []
}

// Returns tables, and a root that refers to one user `count` times.
fn many_references(id_size: Size, count: Size) -> (Tables, Value) {
  var tables = blog()
  user = tables.add(:entity("user"), json.quote("x".repeat(id_size))).root
  (tables, :list(List.filled(count, user)))
}

test "identifiers that are looked up count toward the limit, even if the view leaves them out" {
  (tables, root) = many_references(100_000, 200)
  expect tables.rebuild(root, View.parse(""), 9_000_000) fails RebuildError.too_large(9_000_000)
  expect tables.rebuild(root, View.parse(""), 10_000_000) succeeds
}

test "identifiers of 128 bytes never make a value too large that would fit" {
  set_time_limit(120s)
  (tables, root) = many_references(128, 140_000)
  expect tables.rebuild(root, View.parse(""), 128 * 140_001) succeeds
}

fn nested_lists(depth: Size) -> Text { "[".repeat(depth) + "0" + "]".repeat(depth) }

test "with a lower max_depth, that many levels are allowed and no more" {
  limit: MaxDepth = each(1, 2, 200)
  schema = Schema([EntityType { name: "user" }])
  var tables = Tables(schema, max_depth: limit), unlimited = Tables(schema)
  root = tables.add(:object([]), nested_lists(limit)).root
  expect tables.rebuild(root, View.parse("*")).value.json() == nested_lists(limit)

  deeper = nested_lists(limit + 1)
  doc = json.parse_with(deeper, json.Options { max_depth: 1_000 })
  expect tables.add(:object([]), deeper) fails json.Error { cause: :too_deep, .. }
  expect tables.add_node(:object([]), doc.root()) fails ReplyError { problem: :too_deep, .. }
  expect tables.rebuild(
    unlimited.add(:object([]), deeper).root,
    View.parse("*"),
  ) fails RebuildError.too_deep

  view = "a\{".repeat(limit - 1) + "}".repeat(limit - 1)
  expect View.parse(view, max_depth: limit) succeeds
  expect View.parse("a\{{view}}", max_depth: limit) fails scan.ParseError { .. }
}
