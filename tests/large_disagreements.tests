// A reply whose disagreements would take more than `max_bytes` is refused.

import entities { DisagreementsTooLarge, Ref, Tables }
import json
import tasks
import ./helpers { blog, row }

fn wide(value: Int) -> Text { List.filled_by(10_000, n => "\"f{n}\":{value}").join(",") }

fn users(tables: Tables) -> List<Text> {
  tables.refs("user").map(ref => row(tables, "user", ref.id))
}

// The refusal has to change nothing, and to come within tens of megabytes.
fn expect_refusal(before: Tables, reply: Str) {
  tasks.isolated(limits: tasks.Limits { memory: 30_000_000 }, () => {
    var tables = copy before
    expect tables.add(:entity("user"), reply, max_bytes: 1_000_000) fails DisagreementsTooLarge {
      max_bytes: 1_000_000,
    }

    doc = json.parse_with(reply, json.Options { max_depth: 1_000 })
    expect tables.add_node(
      :entity("user"),
      doc.root(),
      max_bytes: 1_000_000,
    ) fails DisagreementsTooLarge { max_bytes: 1_000_000 }
    expect users(tables) == users(before)
  })
}

fn long_list() -> Text { json.encode(List.filled_by(2_000, n => n)) }

fn with_long_list() -> Tables {
  var tables = blog(:older)
  _ = tables.add(:entity("user"), "\{\"id\":1,\"a\":{long_list()}}")
  tables
}

fn contradictions(count: Size) -> Text {
  copies = List.filled_by(count, n => "\{\"id\":1,\"a\":{n}}")
  `[{"id":2},{"id":1,"b":true},` + copies.join(",") + "]"
}

test "many copies that contradict one long list are refused" {
  expect_refusal(with_long_list(), contradictions(10_000))
}

test "a few copies that contradict it are each reported with the whole list" {
  var tables = with_long_list()
  added = tables.add(:entity("user"), contradictions(3))
  expect added.disagreements.map(each => "{each}")
    == List.filled_by(3, n => "user 1: a was {long_list()}, and then {n}")
  expect users(tables) == ["\{\"id\":1,\"a\":{long_list()},\"b\":true}", `{"id":2}`]
}

test "many disagreements under a long name, a long identifier or many levels are refused" {
  long = json.quote("x".repeat(100_000))
  (start, depth) = each(
    (`{"id":1,` + long + `:{`, 2),
    (`{"id":` + long + ",", 1),
    (`{"id":1,` + `"a":{`.repeat(990), 991),
  )

  var tables = blog()
  _ = tables.add(:entity("user"), start + wide(0) + "}".repeat(depth))
  expect_refusal(tables, start + wide(1) + "}".repeat(depth))
}

test "only disagreements count toward the limit" {
  var tables = blog()
  for _ in 0..2 { _ = tables.add(:entity("user"), "\{\"id\":1,{wide(0)}}", 0) }
  _ = tables.add(:entity("user"), `["1",2,"2"]`, 0)
  expect tables.add(:entity("user"), `{"id":1,"f0":1}`, 0) fails DisagreementsTooLarge {
    max_bytes: 0,
  }
}

expect "{DisagreementsTooLarge { max_bytes: 5 }}"
  == "the reply's disagreements would take more than max_bytes, which is 5"
