fn user(take nests: Nests) -> EntityType { EntityType { name: "user", nests } }

test "types may nest themselves, and types that are described later" {
  schema = Schema([
    user([("friends", :entity("user")), ("team", :entity("team"))]),
    EntityType { name: "team", id_fields: ["slug"] },
  ])

  expect schema.type_named("user").id_fields == ["id"]
  expect schema.type_named("team").id_fields == ["slug"]
  expect schema.type_named("post") fails :unknown_type("post")
}

test "a misspelled type is refused, however deep it is" {
  deep: Shape = :object([("by_role", :each_field(:entity("usr")))])
  expect Schema([user([("boss", :entity("usr"))])]) fails :unknown_type("usr")
  expect Schema([user([("contacts", deep)])]) fails :unknown_type("usr")
}

test "a description that could be read in two ways is refused" {
  boss: (Text, Shape) = ("boss", :entity("user"))
  expect Schema([user([]), user([])]) fails :repeated_type("user")
  expect Schema([user([boss, boss])]) fails :repeated_field("boss")
  expect Schema([user([("id", :entity("user"))])]) fails :nested_id_field("id")
  expect Schema([EntityType { name: "user", id_fields: ["a", "a"] }]) fails :repeated_field("a")
  expect Schema([EntityType { name: "user", id_fields: [] }]) fails :no_id_fields("user")
}
