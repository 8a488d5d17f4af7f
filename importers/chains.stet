// Rebuilds a chain of friends that fits in WebAssembly's depth, and one that doesn't.
// test/releases.sh releases this as a program of its own.

import entities { EntityType, RebuildError, Ref, Schema, Tables, View }

const max_levels = 200

fn main() {
  schema = Schema([EntityType { name: "user", nests: [("friends", :entity("user"))] }])
  view = View.parse("friends ^", max_depth: max_levels)
  for length in [90, 400] {
    var tables = Tables(schema, max_depth: max_levels)
    for id in 0..length {
      _ = tables.add(:entity("user"), "\{\"id\":{id},\"friends\":[{id + 1}]}")
    }

    chain = tables.rebuild(:ref(Ref("user", "0")), view) catch RebuildError(:too_deep) {
      Console.print("{length} users are too deep")
      continue
    }

    Console.print(chain.value.json())
    for missing in chain.missing { Console.print("fetch {missing}") }
  }
}
