// Uses every call in README.md's table. test/releases.sh releases this as a program of its own.

import entities { EntityType, Ref, Schema, Tables, Value, View }
import json

fn main() {
  var tables = Tables(Schema([EntityType { name: "user" }]))
  _ = tables.add(:entity("user"), `{"id":7,"name":"Ann"}`)
  _ = tables.add_node(:entity("user"), json.parse(`{"id":8}`).root())
  for ref in tables.refs("user") { Console.print("{ref}") }

  if tables.get(Ref.of_parts("user", ["7"])) is some(fields) {
    Console.print("{Value.object(fields)}")
  }

  page = tables.rebuild(:ref(Ref("user", "8")), View.parse("name"))
  Console.print(page.value.json())
  for missing in page.missing { Console.print("fetch {missing}") }
}
