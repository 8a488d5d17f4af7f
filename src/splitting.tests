fn blog() -> Schema {
  Schema([
    EntityType { name: "user", nests: [("friends", :entity("user"))] },
    EntityType { name: "repo", id_fields: ["owner", "name"] },
    EntityType {
      name: "post",
      nests: [
        ("author", :entity("user")),
        ("likes", :object([("edges", :object([("node", :entity("user"))]))])),
        ("roles", :each_field(:entity("user"))),
        ("repo", :entity("repo")),
      ],
    },
  ])
}

// Returns a line for the root, and then one for each copy.
fn lines(shape: Shape, reply: Str) -> List<Text> {
  options = json.Options { max_depth: 2 * max_nesting }
  result = split(blog(), shape, json.parse_with(reply, options).root(), max_nesting)
  var all: List<Text> = ["{result.root}"]
  all + result.copies.map(each => "{each.ref} {Value.object(each.fields)}")
}

fn post(reply: Str) -> List<Text> { lines(:entity("post"), reply) }

test "each entity is lifted out, and leaves a reference" {
  expect post(`{"id":1,"author":{"id":"a","friends":[{"id":"b"},null]},"tags":[{"id":9}]}`) == [
    "<post 1>",
    `user b {"id":"b"}`,
    `user a {"id":"a","friends":[<user b>,null]}`,
    `post 1 {"id":1,"author":<user a>,"tags":[{"id":9}]}`,
  ]
}

test "entities are found in envelopes, plain objects, dictionaries and lists of lists" {
  reply = `{"data":[[{"id":1,"likes":{"edges":[{"node":{"id":2}}]},"roles":{"x":{"id":3}}}]],"n":1}`
  expect lines(:object([("data", :entity("post"))]), reply) == [
    `{"data":[[<post 1>]],"n":1}`,
    `user 2 {"id":2}`,
    `user 3 {"id":3}`,
    `post 1 {"id":1,"likes":{"edges":[{"node":<user 2>}]},"roles":{"x":<user 3>}}`,
  ]
}

test "a bare identifier is a copy with no other field" {
  expect post(`{"id":1,"author":7}`)[1..]
    == [`user 7 {"id":7}`, `post 1 {"id":1,"author":<user 7>}`]
}

test "an identifier can have several fields" {
  expect post(`{"id":1,"repo":{"name":"x","owner":4}}`)[1]
    == `repo ["4","x"] {"name":"x","owner":4}`
}

test "a whole number names one entity however it's spelled, and is never rounded" {
  expect post(`{"id":` + each("7", `"7"`, "7.0", "0.7e1") + "}")[0] == "<post 7>"
  expect post(`{"id":-0}`)[0] == "<post 0>"
  expect post(`{"id":"07"}`)[0] == "<post 07>"
  expect post(`{"id":-123456789012345678901234567}`)[0] == "<post -123456789012345678901234567>"
}

test "an entity that can't be identified is refused, with its place" {
  expect post(`[{"id":1},{"id":2,"author":{}}]`) fails ReplyError {
    path: "[1].author.id",
    problem: :no_id,
  }

  expect post(`{"id":null}`) fails ReplyError { path: "id", problem: :no_id }
  bad = each(`""`, "1.5", "true", "[1]", "\{}", "1e999999999999999999999")
  expect post(`{"id":` + bad + "}") fails ReplyError { path: "id", problem: :bad_id }
}

test "a value that can't stand for an entity is refused" {
  expect post(`{"id":1,"author":false}`) fails ReplyError {
    path: "author",
    problem: :not_an_entity,
  }

  expect post(`{"id":1,"repo":5}`) fails ReplyError { path: "repo", problem: :not_an_entity }
  expect post(`{"id":1,"author":""}`) fails ReplyError { path: "author", problem: :bad_id }
  expect lines(:entity("pots"), "null") fails SchemaError.unknown_type("pots")
  doc = json.parse("\{}")
  expect split(blog(), plain, doc.at("data"), max_nesting) fails ReplyError {
    path: "data",
    problem: :absent,
  }
}

test "a reply may be as deep as the limit, and no deeper" {
  deepest = "[".repeat(max_nesting) + "]".repeat(max_nesting)
  expect post(deepest) == [deepest]
  expect post("[{deepest}]") fails ReplyError { problem: :too_deep, .. }
}

test "plain data passes through unchanged" (sample: json.Sample) {
  tree = sample.tree()
  result = split(blog(), plain, tree.root(), max_nesting)
  expect "{result.root}" == tree.json() and result.copies.is_empty()
}
