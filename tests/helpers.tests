import entities { EntityType, Ref, Schema, Tables, Value, View, Winner }

pub fn blog(winner: Winner = :newer) -> Tables {
  schema = Schema([
    EntityType { name: "user", nests: [("posts", :entity("post")), ("friends", :entity("user"))] },
    EntityType {
      name: "post",
      nests: [("author", :entity("user")), ("comments", :entity("comment"))],
    },
    EntityType {
      name: "comment",
      nests: [("author", :entity("user")), ("replies", :entity("comment"))],
    },
  ])

  Tables(schema, winner)
}

pub fn row(tables: Tables, type_name: Str, id: Str) -> Text {
  fields = tables.get(Ref(type_name, id)) else return "no row"
  "{Value.object(fields)}"
}

// Returns the rebuilt JSON, and then a line for each entity that has missing fields.
pub fn rebuilt(tables: Tables, root: Value, view: Str) -> List<Text> {
  result = tables.rebuild(root, View.parse(view))
  lines: List<Text> = [result.value.json()]
  lines + result.missing.map(each => "{each}")
}

// Returns a view of the fields f0, f1 and so on, which no reply has.
pub fn absent_fields(count: Size) -> Text { List.filled_by(count, n => "f{n}").join(" ") }
