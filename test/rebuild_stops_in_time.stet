// Checks that a rebuild stops in a time that goes by max_bytes, and not by what's in the tables. It
// pairs each thing that can be large with each way of coming to it many times. Being too large
// counts as stopping, so it's rebuild_answers_in_time.stet that checks answers.

import entities { EntityType, KeyedList, RebuildError, Ref, Schema, Shape, Tables, Value, View }
import ./timing { Timer }

// A case takes about half a second at most. One that does unpaid work takes several seconds.
const time_limit = 2s

// A place in user 1. LONG and DEEP are filled in, and MANY is what's there.
table Place       | fields: Str {
  plain           | `"id":1,"page":MANY`
  long_identifier | `"id":"LONG","page":MANY`
  long_name       | `"id":1,"page":{"LONG":MANY}`
  deep            | `"id":1,"page":DEEP`
}

// The # becomes a different number in each item.
table Many    | item: Str      | is_object: Bool {
  objects     | `{}`           | false
  scalars     | "1"            | false
  fields      | `"f#":1`       | true
  paged_lists | `{"edges":[]}` | false
}

// Each is rebuilt from user 1, and from user 3, whose many friends all have user 1 as their boss.
const views: List<Text> = [
  "z * ^",
  `page { z * { z * { z } } }`,
  `friends { boss { z } }`,
  `friends { boss { z * ^ } }`,
  `z page ^ friends ^ boss ^`,
]

const user: Shape = :entity("user")

fn Place.tables(self, many: Many) -> Tables {
  items = List.filled_by(100_000, n => many.item.replace("#", "{n}")).join(",")
  fields = @fields
    .replace("DEEP", `{"page":`.repeat(900) + "MANY" + "}".repeat(900))
    .replace("LONG", "x".repeat(2_000_000))
    .replace("MANY", if many.is_object { "\{{items}}" } else { "[{items}]" })

  var tables = Tables(Schema([
    EntityType {
      name: "user",
      nests: [("friends", user), ("boss", user)],
      keyed_lists: [
        KeyedList { path: ["page", "edges"], key: :item, extent: :paged, flag: ["more"] },
      ],
    },
  ]))

  _ = tables.add(user, "\{\"id\":2,\"boss\":\{{fields},\"more\":true}}")
  _ = tables.add(user, `{"id":3,"friends":[2` + ",2".repeat(100_000) + "]}")
  tables
}

fn main() -> u8 {
  var timer = Timer()
  for place in Place.all {
    for many in Many.all {
      tables = place.tables(many)
      for view in views {
        time_view(edit timer, "{place.name}, {many.name}", tables, view)
      }
    }
  }

  timer.finish()
}

fn time_view(edit timer: Timer, title: Str, tables: Tables, view_text: Str) {
  view = View.parse(view_text)
  for (user_name, ref) in [("user 1", tables.refs("user")[0]), ("user 3", Ref("user", "3"))] {
    root = Value.ref(ref)

    // The same memory in all, so a small limit has to stop early however large the tables are.
    for (max_bytes, times) in [(100_000_000, 1), (100_000, 1_000)] {
      timer.run("{title}, {view_text}, {user_name}, {max_bytes}", time_limit, () => {
        for _ in 0..times {
          _ = tables.rebuild(root, view, max_bytes) catch RebuildError(:too_large(_)) {}
        }
      })
    }
  }
}
