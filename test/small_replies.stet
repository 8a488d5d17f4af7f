// Checks that a small reply's time doesn't grow with the tables, or with the row that it touches.

import entities { DisagreementsTooLarge, EntityType, Schema, Tables }
import json
import ./timing { Timer }

// A case takes about a tenth of a second. One that copies or walks the row takes several seconds.
const time_limit = 1s

// WIDE becomes 50,000 fields, and # becomes a different number in each call.
table Case              | stored: Str    | sent: Str          | is_refused: Bool {
  changed_field         | "WIDE"         | `"f0":#`           | false
  new_field             | "WIDE"         | `"new#":0`         | false
  in_an_object          | `"a":{WIDE}`   | `"a":{"f0":#}`     | false
  in_a_list             | `"a":[{WIDE}]` | `"a":[{"new#":0}]` | false
  against_a_large_value | `"a":[{WIDE}]` | `"a":#`            | true
}

fn main() -> u8 {
  var timer = Timer()
  for case in Case.all { timer.run(case.name, time_limit, () => add_many_times(case)) }
  timer.finish()
}

fn add_many_times(case: Case) {
  var tables = Tables(Schema([EntityType { name: "user" }]))
  _ = tables.add(:entity("user"), json.encode(List.filled_by(20_000, id => id)))
  wide = List.filled_by(50_000, n => "\"f{n}\":0").join(",")
  _ = tables.add(:entity("user"), "\{\"id\":1,{case.stored.replace("WIDE", wide)}}")

  var refusals = 0
  for n in 0..20_000 {
    reply = "\{\"id\":1,{case.sent.replace("#", "{n}")}}"
    _ = tables.add(:entity("user"), reply, 10_000) catch DisagreementsTooLarge(_) { refusals += 1 }
  }

  if refusals != if case.is_refused { 20_000 } else { 0 } { panic("only a large value is refused") }
}
