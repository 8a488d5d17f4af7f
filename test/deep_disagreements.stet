// Checks that reporting disagreements takes time in proportion to their size.

import entities { EntityType, Schema, Tables }
import tasks

// A case takes under a second. If a path's time grows as its length squared, some take over ten.
const limits = tasks.Limits { cpu: :total(5s) }

// Each user has objects nested to a `depth`, with fields that disagree in the `innermost` one and
// in each of the `outer` ones. In every layout, the paths have about ten million `names` in all.
table Layout       | users: Size | depth: Size | innermost: Size | outer: Size | names: Size {
  shallow          | 1           | 49          | 200_000         | 0           | 10_000_000
  deep             | 1           | 990         | 10_000          | 0           | 9_910_000
  at_each_level    | 1           | 990         | 20              | 20          | 9_830_720
  in_many_entities | 200         | 990         | 50              | 0           | 9_910_000
}

fn Layout.reply(self, value: Int) -> Text {
  level = fields(@outer, value) + `"a":{`
  body = level.repeat(@depth) + fields(@innermost, value).trim_suffix(",") + "}".repeat(@depth)
  "[{List.filled_by(@users, id => "\{\"id\":{id + 1},{body}}").join(",")}]"
}

fn fields(count: Size, value: Int) -> Text {
  List.filled_by(count, n => "\"f{n}\":{value},").join("")
}

fn main() -> u8 {
  if Layout.all.count(layout => not is_quick(layout)) == 0 { 0 } else { 1 }
}

fn is_quick(layout: Layout) -> Bool {
  tasks.isolated(limits: limits, () => {
    var tables = Tables(Schema([EntityType { name: "user" }]))
    _ = tables.add(:entity("user"), layout.reply(0))
    found = tables.add(:entity("user"), layout.reply(1)).disagreements
    if found.size != layout.users * (layout.innermost + layout.depth * layout.outer) {
      panic("each field should be reported")
    }

    if found.sum(each => each.path.size) != layout.names { panic("each path should be whole") }
  }) catch tasks.StopReport(report) {
    Console.print("{layout.name}: {report}")
    return false
  }

  true
}
