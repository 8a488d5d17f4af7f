import entities { EntityType, Ref, ReplyError, Schema, SchemaError, Tables, Winner }
import json
import ./helpers { blog, rebuilt, row }

test "an author in twenty comments is stored once, with every field" {
  var tables = blog()
  comments = List.filled_by(20, n => "\{\"id\":{n},\"author\":\{\"id\":7,\"field{n}\":{n}}}")
  added = tables.add(:entity("post"), `{"id":1,"comments":[` + comments.join(",") + "]}")

  expect added.root == :ref(Ref("post", "1")) and added.disagreements.is_empty()
  expect tables.refs("user") == [Ref("user", "7")]
  expect tables.refs("comment") == List.filled_by(20, n => Ref("comment", "{n}"))
  author = try tables.get(Ref("user", "7"))
  expect author.size == 21
  for n in 0..20 { expect "{author["field{n}"]}" == "{n}" }
}

test "two types can use the same identifier" {
  var tables = blog()
  _ = tables.add(:entity("post"), `{"id":1,"title":"Hi","author":{"id":1,"name":"Ann"}}`)
  expect row(tables, "post", "1") == `{"id":1,"title":"Hi","author":<user 1>}`
  expect row(tables, "user", "1") == `{"id":1,"name":"Ann"}`
  expect row(tables, "comment", "1") == "no row"
  expect tables.refs("comment") == []
  expect tables.refs("usr") fails SchemaError.unknown_type("usr")
}

test "a disagreement names the entity, the field and both values" {
  winner = each(Winner.all)
  var tables = blog(winner)
  _ = tables.add(:entity("user"), `{"id":7,"home":{"city":"Oslo","zip":1}}`)
  added = tables.add(:entity("post"), `{"id":1,"author":{"id":7,"home":{"city":"Rome"}}}`)

  expect added.disagreements.map(each => "{each}")
    == [`user 7: home.city was "Oslo", and then "Rome"`]
  city = if winner is :newer { "Rome" } else { "Oslo" }
  expect row(tables, "user", "7") == `{"id":7,"home":{"city":"` + city + `","zip":1}}`
}

// This is where "never erases" stops. README.md gives the same example.
test "a list that loses a disagreement takes its items' fields with it, and is reported whole" {
  var tables = blog()
  older = `[{"name":"bug","color":"red"},{"name":"ui","n":1}]`
  newer = `[{"name":"bug"},{"name":"ui","n":2}]`
  _ = tables.add(:entity("post"), `{"id":1,"labels":` + older + "}")
  added = tables.add(:entity("post"), `{"id":1,"labels":` + newer + "}")
  expect row(tables, "post", "1") == `{"id":1,"labels":` + newer + "}"
  expect added.disagreements.map(each => "{each}")
    == ["post 1: labels was {older}, and then {newer}"]
}

test "each copy that disagrees is reported, even if an earlier one said the same" {
  var tables = blog(:older)
  added = tables.add(:entity("user"), `[{"id":7,"n":1},{"id":7,"n":2},{"id":7,"n":2}]`)
  expect added.disagreements.map(each => "{each}") == List.filled(2, "user 7: n was 1, and then 2")
}

test "a copy is newer than the copies inside it, wherever its fields are written" {
  var tables = blog()
  added = tables.add(:entity("user"), `{"name":"outer","id":7,"friends":[{"id":7,"name":"inner"}]}`)
  expect added.disagreements.map(each => "{each}") == [`user 7: name was "inner", and then "outer"`]
}

test "a reference that changes is a disagreement, and both entities stay" {
  var tables = blog()
  added = tables.add(:entity("post"), `[{"id":1,"author":7},{"id":1,"author":8}]`)
  expect added.disagreements.map(each => "{each}")
    == ["post 1: author was <user 7>, and then <user 8>"]
  expect tables.refs("user").size == 2
}

test "the spellings of an identifier agree, and the first stays" {
  var tables = blog(each(Winner.all))
  (reply, first) =
    each((`[{"id":7},"7",{"id":7.0},{"id":"7"}]`, `{"id":7}`), (`["7",{"id":7}]`, `{"id":"7"}`))

  expect tables.add(:entity("user"), reply).disagreements == []
  expect tables.refs("user") == [Ref("user", "7")]
  expect rebuilt(tables, :ref(Ref("user", "7")), "id") == [first]
}

test "a number and a text still disagree outside an entity's own identifier fields" {
  var tables = Tables(Schema([EntityType { name: "seat", id_fields: ["row", "n"] }]))
  _ = tables.add(:entity("seat"), `{"row":1,"n":"2","gate":7,"by":{"n":2}}`)
  added = tables.add(:entity("seat"), `{"row":"1","n":2,"gate":"7","by":{"n":"2"}}`)
  expect added.disagreements.map(each => each.path.join(".")) == ["gate", "by.n"]
  expect row(tables, "seat", `["1","2"]`) == `{"row":1,"n":"2","gate":"7","by":{"n":"2"}}`
}

test "a refused reply changes nothing" {
  var tables = blog()
  _ = tables.add(:entity("user"), `{"id":7,"name":"Ann"}`)
  good = `[{"id":7,"name":"Bo"},{"id":8},`
  expect tables.add(:entity("user"), good + `{"name":"Cy"}]`) fails ReplyError {
    path: "[2].id",
    ..,
  }

  expect tables.add(:entity("user"), good) fails json.Error { .. }
  expect tables.add(:entity("user"), good + `{"id":1,"id":2}]`) fails json.Error { .. }
  expect tables.refs("user") == [Ref("user", "7")]
  expect row(tables, "user", "7") == `{"id":7,"name":"Ann"}`
}

test "part of a parsed document or a tree can be added" {
  var tables = blog()
  doc = json.parse(`{"data":{"id":7},"bad":[{}]}`)
  _ = tables.add_node(:entity("user"), doc.at("data"))
  expect row(tables, "user", "7") == `{"id":7}`
  tree = doc.tree()
  expect tables.add_node(:entity("user"), tree.at("bad")) fails ReplyError { path: "bad[0].id", .. }
}

test "identifiers that end in different halves of an emoji aren't taken for one entity" {
  var tables = blog()
  reply = `[{"id":"a\ud83d","name":"Ann"},{"id":"a\ud83e","email":"bo@example.com"}]`
  expect tables.add(:entity("user"), reply) fails ReplyError { path: "[0].id", problem: :bad_id }
}

test "an object that repeats a name is refused, even if the parser allowed it" {
  var tables = blog()
  reply = `{"id":1,"home":{"city":"Oslo"},"home":{"zip":1}}`
  doc = json.parse_with(reply, json.Options { allow_duplicates: true })
  expect tables.add_node(:entity("user"), doc.root()) fails ReplyError {
    path: "home",
    problem: :repeated_name,
  }
}
