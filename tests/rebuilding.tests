import entities { EntityType, Fields, RebuildError, Ref, Schema, SchemaError, Tables, View }
import ./helpers { blog, rebuilt }

test "a view gets fields from every copy, in the order that it asks for them" {
  var tables = blog()
  root = tables.add(:entity("post"), `{"id":1,"title":"Hi","author":{"id":7,"name":"Ann"}}`).root
  _ = tables.add(:entity("user"), `{"id":7,"age":30.50,"posts":[1]}`)
  expect rebuilt(tables, root, `author { age name posts { title } } id`)
    == [`{"author":{"age":30.50,"name":"Ann","posts":[{"title":"Hi"}]},"id":1}`]
}

test "without braces, plain data comes whole and an entity comes as its identifier" {
  var tables = blog()
  root =
    tables.add(:entity("post"), `{"id":1,"tags":[{"a":1}],"author":{"id":7,"name":"Ann"}}`).root
  expect rebuilt(tables, root, "author tags") == [`{"author":{"id":7},"tags":[{"a":1}]}`]
  expect rebuilt(tables, root, "*") == [`{"id":1,"tags":[{"a":1}],"author":{"id":7}}`]
  expect rebuilt(tables, root, `* author { name }`)
    == [`{"author":{"name":"Ann"},"id":1,"tags":[{"a":1}]}`]
}

test "a missing field is left out, and listed once under its entity" {
  var tables = blog()
  reply = `{"id":1,"comments":[{"id":1,"author":{"id":7,"home":{}}},{"id":2,"author":7},{"id":3}]}`
  root = tables.add(:entity("post"), reply).root
  view = `title comments { author { name home { zip } } }`
  expect rebuilt(tables, root, view) == [
    `{"comments":[{"author":{"home":{}}},{"author":{"home":{}}},{}]}`,
    "post 1: title",
    "user 7: name, home.zip",
    "comment 3: author",
  ]

  _ = tables.add(:entity("post"), `{"id":1,"title":"Hi"}`)
  _ = tables.add(:entity("user"), `{"id":7,"name":"Ann","home":{"zip":5}}`)
  _ = tables.add(:entity("comment"), `{"id":3,"author":7}`)
  expect tables.rebuild(root, View.parse(view)).missing == []
}

test "a null and an empty list are answers, so nothing in them is missing" {
  var tables = blog()
  root = tables.add(:entity("post"), `{"id":1,"author":null,"comments":[]}`).root
  expect rebuilt(tables, root, `author { name } comments { id }`)
    == [`{"author":null,"comments":[]}`]
}

test "a scalar stays as it is, and fields that were asked of it are missing" {
  var tables = blog()
  editor = `"editor":` + each("7", `"Ann"`, "false")
  root = tables.add(:entity("post"), "\{\"id\":1,{editor}}").root
  expect rebuilt(tables, root, `editor { name }`) == ["\{{editor}}", "post 1: editor.name"]
}

test "an entity that no reply has mentioned is never complete" {
  tables = blog()
  expect rebuilt(tables, :ref(Ref("user", "9")), "id name") == ["\{}", "user 9: id, name"]
  expect rebuilt(tables, :ref(Ref("user", "9")), "*") == ["\{}", "user 9: id"]
  expect rebuilt(tables, :ref(Ref("usr", "9")), "*") fails SchemaError.unknown_type("usr")
}

test "an identifier is written from what replies said, and never from a reference" {
  var tables = Tables(Schema([EntityType { name: "repo", id_fields: ["owner", "name"] }]))
  var root = Fields()
  root["known"] = tables.add(:entity("repo"), `{"name":"site","stars":3,"owner":4}`).root
  root["unknown"] = :ref(Ref.of_parts("repo", ["4", "app"]))
  expect rebuilt(tables, :object(root), "known unknown")
    == [`{"known":{"owner":4,"name":"site"},"unknown":{}}`, `repo ["4","app"]: owner, name`]
}

test "the reply around the entities is rebuilt too" {
  var tables = blog()
  root = tables.add(
    :object([("by_role", :each_field(:entity("user")))]),
    `{"by_role":{"a":1,"b":2}}`,
  ).root
  _ = tables.add(:entity("user"), `{"id":1,"name":"Ann"}`)
  expect rebuilt(tables, root, `by_role { * { name } } total`)
    == [`{"by_role":{"a":{"name":"Ann"},"b":{}}}`, "user 2: name", "the reply: total"]
}

test "entities that refer to each other are nested just as deep as the view" {
  var tables = blog()
  root = tables.add(:entity("user"), `{"id":1,"friends":[{"id":2,"friends":[1]}]}`).root
  expect rebuilt(tables, root, `id friends { id friends { id friends } }`)
    == [`{"id":1,"friends":[{"id":2,"friends":[{"id":1,"friends":[{"id":2}]}]}]}`]
}

test "the deepest reply can be merged and rebuilt, but not nested any deeper" {
  var tables = blog()
  reply = `{"id":1,"friends":1,"deep":` + `{"a":`.repeat(999) + "0" + "}".repeat(1000)
  root = tables.add(:entity("user"), reply).root
  expect tables.add(:entity("user"), reply).disagreements == []
  expect rebuilt(tables, root, "*") == [reply.replace(`"friends":1`, `"friends":{"id":1}`)]
  expect rebuilt(tables, root, `friends { * }`) fails RebuildError.too_deep
}

test "the deepest lists can be merged and rebuilt too" {
  var tables = blog()
  reply = `{"id":1,"deep":` + "[".repeat(999) + "0" + "]".repeat(999) + "}"
  root = tables.add(:entity("user"), reply).root
  expect tables.add(:entity("user"), reply).disagreements == []
  expect rebuilt(tables, root, each("*", "* ^")) == [reply]
}
