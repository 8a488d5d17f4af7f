// A reply whose disagreements would take more than `max_bytes` is refused.

import entities { DisagreementsTooLarge, EntityType, KeyedList, Schema, Tables, Winner }
import json
import tasks
import ./helpers { blog, row }

fn wide(value: Int) -> Text { List.filled_by(10_000, n => "\"f{n}\":{value}").join(",") }

fn users(tables: Tables) -> List<Text> {
  tables.refs("user").map(ref => row(tables, "user", ref.id))
}

// The refusal has to change nothing, and to come within tens of megabytes.
fn expect_refusal(before: Tables, reply: Str) {
  tasks.isolated(limits: tasks.Limits { memory: 30_000_000 }, () => {
    var tables = copy before
    expect tables.add(:entity("user"), reply, max_bytes: 1_000_000) fails DisagreementsTooLarge {
      max_bytes: 1_000_000,
    }

    doc = json.parse_with(reply, json.Options { max_depth: 1_000 })
    expect tables.add_node(
      :entity("user"),
      doc.root(),
      max_bytes: 1_000_000,
    ) fails DisagreementsTooLarge { max_bytes: 1_000_000 }
    expect users(tables) == users(before)
  })
}

fn long_list() -> Text { json.encode(List.filled_by(2_000, n => n)) }

fn with_long_list() -> Tables {
  var tables = blog(:older)
  _ = tables.add(:entity("user"), "\{\"id\":1,\"a\":{long_list()}}")
  tables
}

fn contradictions(count: Size) -> Text {
  copies = List.filled_by(count, n => "\{\"id\":1,\"a\":{n}}")
  `[{"id":2},{"id":1,"b":true},` + copies.join(",") + "]"
}

test "many copies that contradict one long list are refused" {
  expect_refusal(with_long_list(), contradictions(10_000))
}

test "a few copies that contradict it are each reported with the whole list" {
  var tables = with_long_list()
  added = tables.add(:entity("user"), contradictions(3))
  expect added.disagreements.map(each => "{each}")
    == List.filled_by(3, n => "user 1: a was {long_list()}, and then {n}")
  expect users(tables) == ["\{\"id\":1,\"a\":{long_list()},\"b\":true}", `{"id":2}`]
}

test "many disagreements under a long name, a long identifier or many levels are refused" {
  long = json.quote("x".repeat(100_000))
  (start, depth) = each(
    (`{"id":1,` + long + `:{`, 2),
    (`{"id":` + long + ",", 1),
    (`{"id":1,` + `"a":{`.repeat(990), 991),
  )

  var tables = blog()
  _ = tables.add(:entity("user"), start + wide(0) + "}".repeat(depth))
  expect_refusal(tables, start + wide(1) + "}".repeat(depth))
}

test "only disagreements count toward the limit" {
  var tables = blog()
  for _ in 0..2 { _ = tables.add(:entity("user"), "\{\"id\":1,{wide(0)}}", 0) }
  _ = tables.add(:entity("user"), `["1",2,"2"]`, 0)
  expect tables.add(:entity("user"), `{"id":1,"f0":1}`, 0) fails DisagreementsTooLarge {
    max_bytes: 0,
  }
}

expect "{DisagreementsTooLarge { max_bytes: 5 }}"
  == "the reply's disagreements would take more than max_bytes, which is 5"

// One part of each disagreement takes 50 KB or more.
type Part =
  | type_name
  | identifier
  | key
  | field_name
  | depth
  | text
  | number
  | reference
  | list
  | object
  | inner_name
  | gathered_fields

// `count` values are contradicted. They are stored already, or else given earlier in the same
// reply.
type Flood { large: Part, count: Count, winner: Winner, is_stored: Bool }
type Count = Size where 1 <= it <= 400

fn Flood.padded(self, part: Part, start: Str) -> Text {
  start + "1".repeat(if @large == part { 50_000 } else { 0 })
}

// Returns the copies that give the older values, and those that contradict them.
fn Flood.copies(self) -> (List<Text>, List<Text>) {
  if @large is :type_name | :identifier | :key | :field_name | :depth {
    return ([@with_many_fields(0)], [@with_many_fields(1)])
  }

  (
    @large_value().map(value => "\{\"id\":1,\"a\":{value}}"),
    List.filled(@count, `{"id":1,"a":null}`),
  )
}

fn Flood.with_many_fields(self, value: Int) -> Text {
  levels = if @large is :depth { 990 } else { 1 }
  around = "\"{@padded(:field_name, "b")}\":\{".repeat(levels)
  fields = List.filled_by(@count, n => "\"f{n}\":{value}").join(",")
  if @large is :key {
    return "\{\"id\":1,\"items\":[\{\"key\":{@padded(:key, "")},{fields}}]}"
  }

  "\{\"id\":{@padded(:identifier, "1")},{around}{fields}{"}".repeat(levels + 1)}"
}

// Returns the partial copies that add up to the value.
fn Flood.large_value(self) -> List<Text> {
  match @large {
    :text => [json.quote(@padded(:text, ""))]
    :number => [@padded(:number, "")]
    :reference => ["\{\"link\":{@padded(:reference, "")}}"]
    :list => ["[null{",null".repeat(1_000)}]"]
    :object => ["\{{List.filled_by(500, n => "\"f{n}\":\{}").join(",")}}"]
    :inner_name => ["\{\"{@padded(:inner_name, "")}\":null}"]
    :gathered_fields => List.filled_by(100, n => "[\{\"f{n}\":\"{"x".repeat(500)}\"}]")
    :type_name | :identifier | :key | :field_name | :depth => panic("that isn't part of a value")
  }
}

type Limit = Size where 500_000 <= it <= 5_000_000

// The reply and the tables don't count toward max_bytes. The deep ones take the most.
const room_for_the_reply = 3_000_000

test "whatever is large in them, the disagreements keep near max_bytes" (
  flood: Flood,
  max_bytes: Limit,
) {
  name = flood.padded(:type_name, "user")
  schema = Schema([
    EntityType {
      name,
      nests: [("a", :object([("link", :entity(name))]))],
      keyed_lists: [KeyedList { path: ["items"], key: :field("key"), extent: :paged }],
    },
  ])
  (older, newer) = flood.copies()
  tasks.isolated(limits: tasks.Limits { memory: 2 * max_bytes + room_for_the_reply }, () => {
    var tables = Tables(schema, flood.winner)
    if flood.is_stored {
      _ = tables.add(:entity(name), "[{older.join(",")}]", max_bytes: 0)
    }

    copies = if flood.is_stored { newer } else { older + newer }
    added = tables.add(
      :entity(name),
      "[{copies.join(",")}]",
      max_bytes,
    ) catch DisagreementsTooLarge(_) {
      expect flood.count * 150_000 > max_bytes
      return
    }

    expect not added.disagreements.is_empty()
  })
}
