// Checks that a view's time grows with its length, and not with the square of that.

import entities { EntityType, Ref, Schema, Tables, View }
import tasks

const size = 100_000

// Each case takes about a tenth of a second. One that compares all pairs takes ten seconds or more.
const limits = tasks.Limits { cpu: :total(3s) }

fn main() -> u8 {
  var tables = Tables(Schema([EntityType { name: "user" }]))
  fields = List.filled_by(size, n => ",\"known{n}\":1").join("")
  _ = tables.add(:entity("user"), "\{\"id\":1{fields}}")

  names = List.filled_by(size, n => "absent{n}").join(" ")
  if is_quick("many names and a *", tables, "{names} *") { 0 } else { 1 }
}

fn is_quick(title: Str, tables: Tables, view: Str) -> Bool {
  tasks.isolated(limits: limits, () => {
    _ = tables.rebuild(:ref(Ref("user", "1")), View.parse(view))
  }) catch tasks.StopReport(report) {
    Console.print("{title}: {report}")
    return false
  }

  true
}
