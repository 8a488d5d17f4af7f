import entities {
  EntityType, Extent, KeyedList, MaxDepth, Path, Ref, Schema, Shape, Tables, Value, View, Winner,
}

pub fn blog(winner: Winner = :newer) -> Tables {
  schema = Schema([
    EntityType { name: "user", nests: [("posts", :entity("post")), ("friends", :entity("user"))] },
    EntityType {
      name: "post",
      nests: [("author", :entity("user")), ("comments", :entity("comment"))],
    },
    EntityType {
      name: "comment",
      nests: [("author", :entity("user")), ("replies", :entity("comment"))],
    },
  ])

  Tables(schema, winner)
}

pub fn staff() -> Tables {
  user: Shape = :entity("user")
  Tables(Schema([EntityType { name: "user", nests: [("friends", user), ("boss", user)] }]))
}

pub const first_user: Value = :ref(Ref("user", "0"))

// Makes users from the first on, who each have the next one as their friend.
pub fn chain(length: Size, is_in_list: Bool = false) -> Tables {
  var tables = blog()
  for id in 0..length {
    friends = if is_in_list { "[{id + 1}]" } else { "{id + 1}" }
    _ = tables.add(:entity("user"), "\{\"id\":{id},\"friends\":{friends}}")
  }

  tables
}

pub fn row(tables: Tables, type_name: Str, id: Str) -> Text {
  fields = tables.get(Ref(type_name, id)) else return "no row"
  "{Value.object(fields)}"
}

// Returns the rebuilt JSON, and then a line for each entity that has missing fields.
pub fn rebuilt(tables: Tables, root: Value, view: Str) -> List<Text> {
  result = tables.rebuild(root, View.parse(view))
  lines: List<Text> = [result.value.json()]
  lines + result.missing.map(each => "{each}")
}

// Returns a view of the fields f0, f1 and so on, which no reply has.
pub fn absent_fields(count: Size) -> Text { List.filled_by(count, n => "f{n}").join(" ") }

// How the paged lists of `keyed_blog` tell that they have more to fetch.
pub type Paging = by_totals | by_flags | by_both

fn Paging.extent(self, take total: Path) -> Extent {
  if self is :by_flags { :paged } else { :paged_with_total(total) }
}

fn Paging.flag(self, take flag: Path) -> Path? {
  if self is :by_totals { none } else { flag }
}

// A post has a keyed list of each kind. Its words never have a total, and share the comments' flag.
pub fn keyed_blog(
  winner: Winner = :newer,
  paging: Paging = :by_totals,
  max_depth: MaxDepth = 1_000,
) -> Tables {
  flag = paging.flag(["has_more"])
  post = EntityType {
    name: "post",
    nests: [
      ("author", :entity("user")),
      ("related", :entity("post")),
      ("comments", :entity("comment")),
      ("page", :object([("edges", :object([("node", :entity("comment"))]))])),
    ],
    keyed_lists: [
      KeyedList { path: ["labels"], key: :field("name"), extent: :whole },
      KeyedList { path: ["comments"], key: :item, extent: paging.extent(["count"]), flag },
      KeyedList {
        path: ["page", "edges"],
        key: :field("node"),
        extent: paging.extent(["page", "total"]),
        flag: paging.flag(["page", "info", "next"]),
      },
      KeyedList { path: ["words"], key: :item, extent: :paged, flag },
    ],
  }

  comment = EntityType { name: "comment", nests: [("post", :entity("post"))] }
  Tables(Schema([post, comment, EntityType { name: "user" }]), winner, max_depth)
}

pub const first_post: Value = :ref(Ref("post", "1"))

// Returns a copy of post 1 with these fields.
pub fn post_with(fields: Str) -> Text { "\{\"id\":1,{fields}}" }

// Adds such a copy, and returns a line for each disagreement.
pub fn add_post(edit tables: Tables, fields: Str) -> List<Text> {
  tables.add(:entity("post"), post_with(fields)).disagreements.map(each => "{each}")
}

pub fn post_field(tables: Tables, name: Str) -> Text {
  fields = tables.get(Ref("post", "1")) else return "no row"
  "{fields[name]}"
}
