import entities { EntityType, KeyedList, Path, Ref, Schema, Shape, Tables, Value, View, Winner }

pub fn blog(winner: Winner = :newer) -> Tables {
  schema = Schema([
    EntityType { name: "user", nests: [("posts", :entity("post")), ("friends", :entity("user"))] },
    EntityType {
      name: "post",
      nests: [("author", :entity("user")), ("comments", :entity("comment"))],
    },
    EntityType {
      name: "comment",
      nests: [("author", :entity("user")), ("replies", :entity("comment"))],
    },
  ])

  Tables(schema, winner)
}

pub fn staff() -> Tables {
  user: Shape = :entity("user")
  Tables(Schema([EntityType { name: "user", nests: [("friends", user), ("boss", user)] }]))
}

pub fn row(tables: Tables, type_name: Str, id: Str) -> Text {
  fields = tables.get(Ref(type_name, id)) else return "no row"
  "{Value.object(fields)}"
}

// Returns the rebuilt JSON, and then a line for each entity that has missing fields.
pub fn rebuilt(tables: Tables, root: Value, view: Str) -> List<Text> {
  result = tables.rebuild(root, View.parse(view))
  lines: List<Text> = [result.value.json()]
  lines + result.missing.map(each => "{each}")
}

// Returns a view of the fields f0, f1 and so on, which no reply has.
pub fn absent_fields(count: Size) -> Text { List.filled_by(count, n => "f{n}").join(" ") }

// With `has_flags`, the comments and the words share one flag, and the edges have their own.
pub fn keyed_blog(winner: Winner = :newer, has_flags: Bool = false) -> Tables {
  flag: Path? = if has_flags { ["has_more"] } else { none }
  post = EntityType {
    name: "post",
    nests: [
      ("comments", :entity("comment")),
      ("page", :object([("edges", :object([("node", :entity("comment"))]))])),
    ],
    keyed_lists: [
      KeyedList { path: ["labels"], key: :field("name"), extent: :whole },
      KeyedList { path: ["comments"], key: :item, extent: :paged_with_total(["count"]), flag },
      KeyedList {
        path: ["page", "edges"],
        key: :field("node"),
        extent: :paged_with_total(["page", "total"]),
        flag: if has_flags { ["page", "info", "next"] } else { none },
      },
      KeyedList { path: ["words"], key: :item, extent: :paged, flag },
    ],
  }

  Tables(Schema([post, EntityType { name: "comment", nests: [("post", :entity("post"))] }]), winner)
}

// Returns a copy of post 1 with these fields.
pub fn post_with(fields: Str) -> Text { "\{\"id\":1,{fields}}" }

// Adds such a copy, and returns a line for each disagreement.
pub fn add_post(edit tables: Tables, fields: Str) -> List<Text> {
  tables.add(:entity("post"), post_with(fields)).disagreements.map(each => "{each}")
}

pub fn post_field(tables: Tables, name: Str) -> Text {
  fields = tables.get(Ref("post", "1")) else return "no row"
  "{fields[name]}"
}
