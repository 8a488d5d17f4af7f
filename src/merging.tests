import json
import ./schemas { Schema }
import ./splitting

fn fields(object: Str) -> Fields {
  split = splitting.split(Schema([]), :object([]), json.parse(object).root(), values.max_nesting)
  :object(result) = split.root else panic("the test gives an object")
  result
}

// Returns the merged fields, and then a line for each conflict.
fn merged(older: Str, newer: Str, winner: Winner = :newer) -> List<Text> {
  var stored = fields(older), indexes = keying.Indexes()
  conflicts = merge_fields(edit stored, fields(newer), winner, keying.unkeyed, edit indexes)
  lines: List<Text> = ["{Value.object(stored)}"]
  lines
    + conflicts.map(each => "{each.way_out.reversed().join(".")}: {each.older} then {each.newer}")
}

test "an omitted field stays, at any depth" {
  winner = each(Winner.all)
  expect merged(`{"a":1,"b":2}`, `{"b":2,"c":3}`, winner) == [`{"a":1,"b":2,"c":3}`]
  expect merged(`{"a":{"b":{"c":1}}}`, `{"a":{"b":{"d":2}}}`, winner)
    == [`{"a":{"b":{"c":1,"d":2}}}`]
  expect merged(`{"a":{"b":1}}`, `{"a":{}}`, winner) == [`{"a":{"b":1}}`]
}

test "the winner's value stays, and both are reported" {
  older = `{"a":{"b":1,"c":2}}`
  newer = `{"a":{"b":"x"},"d":4}`
  expect merged(older, newer, :newer) == [`{"a":{"b":"x","c":2},"d":4}`, `a.b: 1 then "x"`]
  expect merged(older, newer, :older) == [`{"a":{"b":1,"c":2},"d":4}`, `a.b: 1 then "x"`]
}

test "a null is a value, and not an omission" {
  expect merged(`{"a":{"b":1}}`, `{"a":null}`) == [`{"a":null}`, `a: {"b":1} then null`]
  expect merged(`{"a":null}`, `{"a":0}`) == [`{"a":0}`, "a: null then 0"]
}

test "numbers are compared by their exact values" {
  expect merged(`{"a":1.50}`, `{"a":15e-1}`) == [`{"a":1.50}`]
  expect merged(`{"a":9007199254740992}`, `{"a":9007199254740993}`).size == 2
  expect merged(`{"a":1e9999999999999999}`, `{"a":1e9999999999999999}`).size == 1
}

test "lists that differ only by omissions are combined" {
  expect merged(`{"a":[{"x":1,"y":2},[{}]]}`, `{"a":[{"x":1,"z":3},[{"w":4}]]}`)
    == [`{"a":[{"x":1,"y":2,"z":3},[{"w":4}]]}`]

  expect merged(`{"a":[{"b":{"x":1},"n":1.0}]}`, `{"a":[{"b":{"y":2},"n":1}]}`)
    == [`{"a":[{"b":{"x":1,"y":2},"n":1.0}]}`]
}

test "items of lists that disagree are never mixed" {
  expect merged(`{"a":[{"x":1,"y":2}]}`, `{"a":[{"x":5}]}`)
    == [`{"a":[{"x":5}]}`, `a: [{"x":1,"y":2}] then [{"x":5}]`]

  expect merged(`{"a":[1,2]}`, `{"a":[1]}`) == [`{"a":[1]}`, "a: [1,2] then [1]"]
  expect merged(`{"a":[1,2]}`, `{"a":[2,1]}`) == [`{"a":[2,1]}`, "a: [1,2] then [2,1]"]
}

test "the same copy a second time changes nothing" (
  a: json.Sample,
  b: json.Sample,
  winner: Winner,
) {
  older = `{"a":` + a.tree().json() + "}"
  newer = `{"a":` + b.tree().json() + "}"
  expect merged(older, older, winner) == [older]
  once = merged(older, newer, winner)[0]
  expect merged(once, newer, winner)[0] == once
}
