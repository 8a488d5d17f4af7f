// Has a claim on each of the package's calls, so its release has to repeat the package's proofs.
// slow/own_claims.sh releases this as a program of its own.

import entities { Added, EntityType, Rebuilt, Ref, Schema, Shape, Tables, Value, View }
import json

fn empty_tables(schema: Schema) -> Tables {
  claim every ref: Ref { result.get(ref) is none }

  Tables(schema)
}

spec fn erases_nothing(before: Tables, after: Tables) -> Bool {
  every ref: Ref, name: Text {
    if before.get(ref) is some(was) and was.has(name) {
      after.get(ref) is some(now) and now.has(name)
    }
  }
}

fn add(edit tables: Tables, shape: Shape, reply: Str) -> Added {
  claim if fails { identical(tables, old tables) }
  claim erases_nothing(old tables, tables)

  tables.add(shape, reply)
}

fn add_node(edit tables: Tables, shape: Shape, reply: json.Node) -> Added {
  claim if fails { identical(tables, old tables) }
  claim erases_nothing(old tables, tables)

  tables.add_node(shape, reply)
}

fn refs(tables: Tables, type_name: Str) -> List<Ref> {
  claim if succeeds {
    every ref in result { tables.get(ref) is not none }
  }

  tables.refs(type_name)
}

fn rebuild(tables: Tables, root: Value, view: Str) -> Rebuilt {
  claim terminates
  claim if succeeds {
    every i in 0..result.missing.size {
      every j in 0..i { result.missing[i].ref != result.missing[j].ref }
    }
  }

  tables.rebuild(root, View.parse(view))
}

fn main() {
  var tables = empty_tables(Schema([EntityType { name: "user" }]))
  _ = add(edit tables, :entity("user"), `{"id":7,"name":"Ann"}`)
  _ = add_node(edit tables, :entity("user"), json.parse(`{"id":8}`).root())
  users = Value.list(refs(tables, "user").map(ref => Value.ref(ref)))
  page = rebuild(tables, users, "name")
  Console.print(page.value.json())
  for missing in page.missing { Console.print("fetch {missing}") }
}
