// Never rebuilds a view. test/releases.sh releases this as a program of its own.

import entities { EntityType, Schema, Tables }

fn main() {
  var tables = Tables(Schema([EntityType { name: "user" }]))
  _ = tables.add(:entity("user"), `{"id":7}`)
  for ref in tables.refs("user") { Console.print("{ref}") }
}
