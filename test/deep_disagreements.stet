// Checks that reporting disagreements takes time in proportion to their size.

import entities { EntityType, Schema, Tables }
import tasks

const depth = 990

// A case takes under a second. If a path's time grows as its length squared, it takes over ten.
const limits = tasks.Limits { cpu: :total(5s) }

fn main() {
  tasks.isolated(limits: limits, () => {
    var tables = Tables(Schema([EntityType { name: "user" }]))
    _ = tables.add(:entity("user"), reply(0))
    found = tables.add(:entity("user"), reply(1)).disagreements
    if found.size != 10_000 or found.any(each => each.path.size != depth + 1) {
      panic("each field should be reported, with its whole path")
    }
  })
}

fn reply(value: Int) -> Text {
  wide = List.filled_by(10_000, n => "\"f{n}\":{value}").join(",")
  `{"id":1,` + `"a":{`.repeat(depth) + wide + "}".repeat(depth + 1)
}
