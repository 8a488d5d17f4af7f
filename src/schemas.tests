import ./keying

fn user(take nests: Nests) -> EntityType { EntityType { name: "user", nests } }

test "types may nest themselves, and types that are described later" {
  schema = Schema([
    user([("friends", :entity("user")), ("team", :entity("team"))]),
    EntityType { name: "team", id_fields: ["slug"] },
  ])

  expect schema.type_named("user").id_fields == ["id"]
  expect schema.type_named("team").id_fields == ["slug"]
  expect schema.type_named("post") fails :unknown_type("post")
}

test "a misspelled type is refused, however deep it is" {
  deep: Shape = :object([("by_role", :each_field(:entity("usr")))])
  expect Schema([user([("boss", :entity("usr"))])]) fails :unknown_type("usr")
  expect Schema([user([("contacts", deep)])]) fails :unknown_type("usr")
}

test "a description that could be read in two ways is refused" {
  boss: (Text, Shape) = ("boss", :entity("user"))
  expect Schema([user([]), user([])]) fails :repeated_type("user")
  expect Schema([user([boss, boss])]) fails :repeated_field("boss")
  expect Schema([user([("id", :entity("user"))])]) fails :nested_id_field("id")
  expect Schema([EntityType { name: "user", id_fields: ["a", "a"] }]) fails :repeated_field("a")
  expect Schema([EntityType { name: "user", id_fields: [] }]) fails :no_id_fields("user")
}

fn with_lists(paths: List<Path>, extent: keying.Extent = :whole, flag: Path? = none) -> Schema {
  friend: Shape = :entity("user")
  Schema([
    EntityType {
      name: "user",
      nests: [
        ("friends", friend),
        ("page", :object([("top", friend)])),
        ("roles", :each_field(friend)),
      ],
      tag: Tag { field: "kind", values: ["User"] },
      keyed_lists: paths.map(path => KeyedList { path, key: :item, extent, flag }),
    },
  ])
}

test "keyed lists may share the plain objects around them" {
  paths: List<Path> = [["friends"], ["page", "top"], ["page", "id"], ["roles", "admin"], ["pages"]]
  expect with_lists(paths).type_named("user").keyed_lists.map(list => list.path) == paths
}

test "a list that's named twice, or inside another keyed list, is refused" {
  expect with_lists([["a", "b"], ["c"], ["a", "b"]]) fails :repeated_list(["a", "b"])
  expect with_lists([["a"], ["a", "b", "c"]]) fails :nested_list(["a", "b", "c"])
  expect with_lists([["a", "b"], ["a"]]) fails :nested_list(["a", "b"])
}

test "the path of a list, a total or a flag has to stay in its entity" {
  paths: List<Path> = [[], ["friends", "a"], ["page", "top", "a"], ["roles", "admin", "a"]]
  for path in paths {
    expect with_lists([path]) fails :bad_path(_)
    expect with_lists([["a"]], :paged_with_total(path)) fails :bad_path(_)
    expect with_lists([["a"]], :paged, path) fails :bad_path(_)
    expect with_lists([["a"]], :paged_with_total(["n"]), path) fails :bad_path(_)
  }
}

test "any paged list can have a flag, and a whole one can't" {
  flag: Path = ["page", "more"]
  extent = each(keying.Extent.paged, keying.Extent.paged_with_total(["n"]))
  expect with_lists([["a"]], extent, flag).keyed_lists("user")[0].flag == flag
  expect with_lists([["a"]], :whole, flag) fails :flag_on_whole_list(["a"])
}

test "an identifier or a tag can't be a keyed list" {
  expect with_lists([["id"]]) fails :bad_path(["id"])
  expect with_lists([["kind", "a"]]) fails :bad_path(["kind", "a"])
}
