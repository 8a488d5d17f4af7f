// Checks that a short view of awkward tables gets its whole, right answer in time. Each case once
// stalled a rebuild. rebuild_stops_in_time.stet tries many more, but doesn't look at the answers.

import entities { EntityType, RebuildError, Rebuilt, Ref, Schema, Shape, Tables, Value, View }
import json
import ./timing { Timer }

// A case takes about half a second at most. One that's quadratic takes four seconds or more.
const time_limit = 2s

const user: Shape = :entity("user")

fn main() -> u8 {
  var timer = Timer()
  timer.run("a long name", time_limit, () => long_name())
  timer.run("a long identifier over objects", time_limit, () => long_identifier(`{}`))
  timer.run("a long identifier over scalars", time_limit, () => long_identifier("1"))
  timer.run("a boss with a long identifier", time_limit, () => shared_boss(long_text()))
  timer.run("a boss with a short identifier", time_limit, () => shared_boss("x"))
  timer.run("a deep place", time_limit, () => deep_place())
  timer.finish()
}

fn long_text() -> Text { "x".repeat(1_000_000) }

fn list_of(count: Size, item: Str) -> Text { "[{item}{",{item}".repeat(count - 1)}]" }

fn new_tables() -> Tables {
  Tables(Schema([EntityType { name: "user", nests: [("friends", user), ("boss", user)] }]))
}

fn rebuilt(reply: Str, view: Str, max_bytes: Size = 1 << 30) -> Rebuilt {
  var tables = new_tables()
  root = tables.add(user, reply).root
  tables.rebuild(root, View.parse(view), max_bytes)
}

fn check(result: Rebuilt, value: Str, missing: List<Text>) {
  if result.value.json() != value { panic("the value is wrong") }
  if result.missing.flat_map(each => each.paths.map(path => path.join("."))) != missing {
    panic("the missing list is wrong")
  }
}

fn long_name() {
  reply = "\{\"id\":1,\"{long_text()}\":{list_of(400_000, `{}`)}}"
  check(rebuilt(reply, `* { a }`, 60_000_000), reply, ["id.a", "{long_text()}.a"])
}

fn long_identifier(item: Str) {
  list = "\"l\":{list_of(200_000, item)}"
  check(rebuilt("\{\"id\":\"{long_text()}\",{list}}", `l { a }`), "\{{list}}", ["l.a"])
}

fn shared_boss(id: Str) {
  first = `{"id":2,"boss":{"id":` + json.quote(id) + `,"n":0}}`
  reply = `{"id":1,"friends":[` + first + ",2".repeat(99_999) + "]}"
  result = rebuilt(reply, `friends { boss { n } }`) catch RebuildError(:too_large(_)) {
    if id == "x" { panic("short identifiers fit") }
    return
  }

  check(result, `{"friends":` + list_of(100_000, `{"boss":{"n":0}}`) + "}", [])
}

fn deep_place() {
  reply = `{"id":1,` + `"a":{`.repeat(989) + `"a":` + list_of(500_000, `{}`) + "}".repeat(990)
  missing: List<Text> = ["z", "id.z"]
  check(
    rebuilt(reply, "z * ^"),
    reply,
    missing + List.filled_by(990, n => "a.".repeat(n + 1) + "z"),
  )
}
