import entities { EntityType, Ref, ReplyError, Schema, SchemaError, Shape, Tables, Tag }
import ./helpers { rebuilt, row }

fn tagged(name: Str, take values: List<Text>, field: Str = "kind") -> EntityType {
  EntityType { name, tag: Tag { field, values }, nests: [("by", :entity("user"))] }
}

fn feed() -> Tables {
  Tables(Schema([
    tagged("post", ["Post", "Draft"]),
    tagged("photo", ["Photo"]),
    tagged("sketch", ["Draft"]),
    tagged("video", ["Video"], "media"),
    EntityType { name: "user" },
  ]))
}

const item: Shape = :one_of(["post", "photo"])

test "each entity in a mixed list goes to the table that its tag names" {
  var tables = feed()
  added = tables.add(item, `[{"kind":"Draft","id":1,"by":7},null,{"id":1,"kind":"Photo"}]`)
  expect "{added.root}" == "[<post 1>,null,<photo 1>]"
  expect row(tables, "post", "1") == `{"kind":"Draft","id":1,"by":<user 7>}`
  expect row(tables, "photo", "1") == `{"id":1,"kind":"Photo"}`
}

test "an entity whose type can't be told is refused" {
  var tables = feed()
  expect tables.add(item, `[{"id":1}]`) fails ReplyError { path: "[0]", problem: :wrong_type }
  expect tables.add(item, `{"id":1,"kind":"Poll"}`) fails ReplyError { problem: :wrong_type, .. }
  expect tables.add(item, "1") fails ReplyError { problem: :not_an_entity, .. }
}

test "where only one type belongs, a copy may omit its tag but not have another" {
  var tables = feed()
  _ = tables.add(:entity("post"), `{"id":1}`)
  expect tables.add(:entity("post"), `{"id":1,"kind":"Photo"}`) fails ReplyError {
    problem: :wrong_type,
    ..,
  }
}

test "types that their tags don't tell apart can't be mixed" {
  var tables = feed()
  other = each("user", "sketch", "video", "post")
  expect tables.add(:one_of(["post", other]), "null") fails SchemaError.unclear_tag(other)
}

test "an entity that's left as its identifier keeps its tag, if that's known" {
  var tables = feed()
  shape: Shape = :object([("items", item), ("pinned", :entity("post"))])
  root = tables.add(shape, `{"items":[{"kind":"Photo","id":1,"url":"x"}],"pinned":1}`).root
  expect rebuilt(tables, root, "*") == [`{"items":[{"id":1,"kind":"Photo"}],"pinned":{"id":1}}`]
}

test "a field that's asked of one type isn't missing from another" {
  var tables = feed()
  reply = `[{"kind":"Post","id":1,"by":7,"url":"a"},{"kind":"Photo","id":1,"by":8,"url":"b"}]`
  root = tables.add(item, reply).root
  expect rebuilt(tables, root, `id post:title photo:url`)
    == [`[{"id":1},{"id":1,"url":"b"}]`, "post 1: title"]

  expect rebuilt(tables, root, `post:by ^ user:id`) == [`[{"by":{"id":7}},{}]`]
  expect rebuilt(tables, root, `photo:by { name } *`) == [
    `[{"kind":"Post","id":1,"by":{"id":7},"url":"a"},{"by":{},"kind":"Photo","id":1,"url":"b"}]`,
    "user 8: name",
  ]

  expect rebuilt(tables, root, "foto:url") fails SchemaError.unknown_type("foto")
}
