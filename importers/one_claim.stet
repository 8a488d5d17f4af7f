// Has a claim that isn't about the package. test/release_with_a_claim.sh releases this as a program
// of its own.

import entities { EntityType, Schema, Tables, View }

fn width_of(lines: [Text]) -> Size {
  claim every line in lines { line.size <= result }

  var width: Size = 0
  for line in lines { width = max(width, line.size) }
  width
}

fn main() {
  var tables = Tables(Schema([EntityType { name: "user" }]))
  user = tables.add(:entity("user"), `{"id":7}`).root
  lines = tables.rebuild(user, View.parse("name")).missing.map(missing => "fetch {missing}")
  for line in lines { Console.print(line) }
  Console.print("-".repeat(width_of(lines)))
}
