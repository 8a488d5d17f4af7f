// Holds rebuilds to the memory that they really take, as the runtime counts it. limits.tests only
// sees what the budget was told about.

import entities { RebuildError, Ref, Tables, Value, View }
import json
import tasks
import ./helpers { absent_fields, blog }

// The test fails if the rebuild takes several times `max_bytes`. It may be refused as too large.
fn expect_to_keep_within(max_bytes: Size, tables: Tables, root: Value, view_text: Str) {
  view = View.parse(view_text)
  tasks.isolated(limits: tasks.Limits { memory: 3 * max_bytes }, () => {
    _ = tables.rebuild(root, view, max_bytes) catch RebuildError(:too_large(_)) { return }
  })
}

fn nested(block: Str, depth: Size) -> Text { "{block} \{".repeat(depth) + "}".repeat(depth) }

test "a long identifier isn't held once for each level" {
  var tables = blog()
  id = json.quote("x".repeat(100_000))
  root = tables.add(:entity("user"), "\{\"id\":{id},\"friends\":{id}}").root
  expect_to_keep_within(1_000_000, tables, root, nested("friends", 400))
}

test "room for a long list isn't taken at each level" {
  var tables = blog()
  friends = json.encode(List.filled(5_000, 1))
  root = tables.add(:entity("user"), "\{\"id\":1,\"friends\":{friends}}").root
  expect_to_keep_within(1_000_000, tables, root, nested("friends", 400))
}

test "absent fields count for as long as their level holds them" {
  var tables = blog()
  for id in 0..31 {
    _ = tables.add(:entity("user"), "\{\"id\":{id},\"friends\":{(id + 1) % 31}}")
  }

  block = "{absent_fields(150)} friends "
  view = "{block}\{".repeat(31) + block + "^".repeat(32) + "}".repeat(31)
  expect_to_keep_within(1_200_000, tables, :ref(Ref("user", "0")), view)
}
