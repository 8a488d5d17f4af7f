// Checks that no depth ends the program. targets.sh runs this as JavaScript and WebAssembly too.

import entities { EntityType, RebuildError, Ref, Schema, Tables, Value, View }

fn main() {
  chains()
  nested_lists()
}

fn check(is_right: Bool, rule: Str) {
  if not is_right {
    Console.print("wrong: {rule}")
    panic("a check failed")
  }
}

const first_user: Value = :ref(Ref("user", "0"))

fn new_tables() -> Tables {
  Tables(Schema([EntityType { name: "user", nests: [("friends", :entity("user"))] }]))
}

// Returns the value and a line for each entity with missing fields, or none if it's too deep.
fn rebuilt(tables: Tables, view: Str) -> List<Text>? {
  result = tables.rebuild(first_user, View.parse(view)) catch RebuildError(:too_deep) {
    return none
  }

  lines: List<Text> = [result.value.json()]
  lines + result.missing.map(each => "{each}")
}

fn chains() {
  for length in [90, 400, 2_000] {
    var tables = new_tables()
    for id in 0..length {
      _ = tables.add(:entity("user"), "\{\"id\":{id},\"friends\":[{id + 1}]}")
    }

    whole: List<Text> = [
      `{"friends":[`.repeat(length) + `{}` + "]}".repeat(length),
      "user {length}: friends",
    ]

    expected: List<Text>? = if 2 * length <= 1_000 { whole } else { none }
    check(rebuilt(tables, "friends ^") == expected, "a chain is whole, or too deep")
  }
}

fn nested_lists() {
  for depth in [190, 990] {
    var tables = new_tables()
    reply = `{"id":0,"a":` + "[".repeat(depth) + "]".repeat(depth) + "}"
    _ = tables.add(:entity("user"), reply)
    check(rebuilt(tables, "*") == [reply], "nested lists come back whole")
  }
}
