// Checks that reporting disagreements takes time in proportion to their size.

import entities { Disagreement, DisagreementsTooLarge, EntityType, Schema, Tables }
import ./timing { Timer }

// A case takes under a second. If a path's time grows as its length squared, some take over ten.
const time_limit = 5s
const time_limit_to_refuse = 1s

// Each user has objects nested to a `depth`, with fields that disagree in the `innermost` one and
// in each of the `outer` ones. In every layout, the paths have about ten million `names` in all.
table Layout       | users: Size | depth: Size | innermost: Size | outer: Size | names: Size {
  shallow          | 1           | 49          | 200_000         | 0           | 10_000_000
  deep             | 1           | 990         | 10_000          | 0           | 9_910_000
  at_each_level    | 1           | 990         | 20              | 20          | 9_830_720
  in_many_entities | 200         | 990         | 50              | 0           | 9_910_000
}

fn Layout.reply(self, value: Int) -> Text {
  level = fields(@outer, value) + `"a":{`
  body = level.repeat(@depth) + fields(@innermost, value).trim_suffix(",") + "}".repeat(@depth)
  "[{List.filled_by(@users, id => "\{\"id\":{id + 1},{body}}").join(",")}]"
}

fn fields(count: Size, value: Int) -> Text {
  List.filled_by(count, n => "\"f{n}\":{value},").join("")
}

fn main() -> u8 {
  var timer = Timer()
  for layout in Layout.all {
    timer.run("{layout.name}, reported", time_limit, () => expect_report(layout))
    timer.run("{layout.name}, refused", time_limit_to_refuse, () => expect_refusal(layout))
  }

  timer.finish()
}

fn Layout.disagreements(self, max_bytes: Size) -> List<Disagreement> {
  var tables = Tables(Schema([EntityType { name: "user" }]))
  _ = tables.add(:entity("user"), @reply(0))
  tables.add(:entity("user"), @reply(1), max_bytes).disagreements
}

fn expect_report(layout: Layout) {
  found = layout.disagreements(4_000_000_000)
  if found.size != layout.users * (layout.innermost + layout.depth * layout.outer) {
    panic("each field should be reported")
  }

  if found.sum(each => each.path.size) != layout.names { panic("each path should be whole") }
}

fn expect_refusal(layout: Layout) {
  _ = layout.disagreements(1_000_000) catch DisagreementsTooLarge(_) { return }
  panic("ten million names can't fit")
}
