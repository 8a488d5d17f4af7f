// Checks that a rebuild's time goes by max_bytes, and not by what's in the tables. It pairs each
// thing that can be large with each way of coming to it many times.

import entities { EntityType, KeyedList, RebuildError, Ref, Schema, Shape, Tables, Value, View }
import tasks

// A case takes about half a second at most. One that does unpaid work takes several seconds.
const limits = tasks.Limits { cpu: :total(2s) }

// A place in user 1. LONG and DEEP are filled in, and MANY is what's there.
table Place       | fields: Str {
  plain           | `"id":1,"page":MANY`
  long_identifier | `"id":"LONG","page":MANY`
  long_name       | `"id":1,"page":{"LONG":MANY}`
  deep            | `"id":1,"page":DEEP`
}

// The # becomes a different number in each item.
table Many    | item: Str      | is_object: Bool {
  objects     | `{}`           | false
  scalars     | "1"            | false
  fields      | `"f#":1`       | true
  paged_lists | `{"edges":[]}` | false
}

// Each is rebuilt from user 1, and from user 3, whose many friends all have user 1 as their boss.
const views: List<Text> = [
  "z * ^",
  `page { z * { z * { z } } }`,
  `friends { boss { z } }`,
  `friends { boss { z * ^ } }`,
  `z page ^ friends ^ boss ^`,
]

const user: Shape = :entity("user")

fn Place.tables(self, many: Many) -> Tables {
  items = List.filled_by(100_000, n => many.item.replace("#", "{n}")).join(",")
  fields = @fields
    .replace("DEEP", `{"page":`.repeat(900) + "MANY" + "}".repeat(900))
    .replace("LONG", "x".repeat(2_000_000))
    .replace("MANY", if many.is_object { "\{{items}}" } else { "[{items}]" })

  var tables = Tables(Schema([
    EntityType {
      name: "user",
      nests: [("friends", user), ("boss", user)],
      keyed_lists: [
        KeyedList { path: ["page", "edges"], key: :item, extent: :paged, flag: ["more"] },
      ],
    },
  ]))

  _ = tables.add(user, "\{\"id\":2,\"boss\":\{{fields},\"more\":true}}")
  _ = tables.add(user, `{"id":3,"friends":[2` + ",2".repeat(100_000) + "]}")
  tables
}

fn main() -> u8 {
  var slow_count = 0
  for place in Place.all {
    for many in Many.all {
      tables = place.tables(many)
      for view in views {
        // The same memory in all, so a small limit has to stop early however large the tables are.
        for (max_bytes, times) in [(100_000_000, 1), (100_000, 1_000)] {
          rebuild_often(tables, View.parse(view), max_bytes, times) catch tasks.StopReport(report) {
            Console.print("{place.name}, {many.name}, {view}, {max_bytes}: {report}")
            slow_count += 1
          }
        }
      }
    }
  }

  if slow_count == 0 { 0 } else { 1 }
}

fn rebuild_often(tables: Tables, view: View, max_bytes: Size, times: Size) {
  for root in [tables.refs("user")[0], Ref("user", "3")] {
    value = Value.ref(root)
    tasks.isolated(limits: limits, () => {
      for _ in 0..times {
        _ = tables.rebuild(value, view, max_bytes) catch RebuildError(:too_large(_)) {}
      }
    })
  }
}
