// A server's flag says whether a paged list has more pages.

import entities { EntityType, KeyedList, Path, Schema }

fn with_flag(flag: Path) -> Schema {
  Schema([
    EntityType { name: "user" },
    EntityType {
      name: "post",
      nests: [("author", :entity("user"))],
      keyed_lists: [KeyedList { path: ["comments"], key: :item, extent: :paged, flag }],
    },
  ])
}

test "a flag's path can't be empty, or go through another entity" {
  expect with_flag([]) fails :bad_path([])
  expect with_flag(["author", "has_more"]) fails :bad_path(["author", "has_more"])
}
