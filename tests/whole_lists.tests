import entities { DisagreementsTooLarge, Winner }
import json
import ./helpers { add_post, keyed_blog, post_field, post_with }

test "items with the same key are combined, and a disagreement gives the key" {
  var tables = keyed_blog()
  older = `[{"name":"bug","color":"red"},{"name":7,"n":1}]`
  newer = `[{"name":"bug"},{"name":"7","n":2}]`
  _ = add_post(edit tables, "\"labels\":{older},\"tags\":{older}")
  expect add_post(edit tables, `"labels":` + newer)
    == ["post 1: labels.n for the key 7 was 1, and then 2"]
  expect post_field(tables, "labels") == `[{"name":"bug","color":"red"},{"name":7,"n":2}]`

  expect add_post(edit tables, `"tags":` + newer) == ["post 1: tags was {older}, and then {newer}"]
  expect post_field(tables, "tags") == newer
}

test "the winner decides which items stay, and each is combined with its match" {
  (winner, kept) = each(
    (Winner.newer, `[{"name":"new"},{"name":"bug","color":"red","n":3}]`),
    (Winner.older, `[{"name":"bug","color":"red","n":3},{"name":"ui","color":"blue"}]`),
  )

  var tables = keyed_blog(winner)
  older = `[{"name":"bug","color":"red"},{"name":"ui","color":"blue"}]`
  newer = `[{"name":"new"},{"name":"bug","n":3}]`
  _ = add_post(edit tables, `"labels":` + older)
  expect add_post(edit tables, `"labels":` + newer)
    == ["post 1: labels was {older}, and then {newer}"]
  expect post_field(tables, "labels") == kept
}

test "a new order is one disagreement, which comes before those inside the items" {
  var tables = keyed_blog()
  older = `[{"name":"a","by":{"n":1}},{"name":7.0,"n":1}]`
  newer = `[{"name":"7","n":2},{"name":"a","by":{"n":2}}]`
  _ = add_post(edit tables, `"labels":` + older)
  expect add_post(edit tables, `"labels":` + newer) == [
    "post 1: labels was {older}, and then {newer}",
    "post 1: labels.n for the key 7.0 was 1, and then 2",
    `post 1: labels.by.n for the key "a" was 1, and then 2`,
  ]

  expect post_field(tables, "labels") == `[{"name":7.0,"n":2},{"name":"a","by":{"n":2}}]`
}

test "the key counts toward the limit, in each disagreement" {
  var tables = keyed_blog()
  start = `"labels":[{"name":` + json.quote("x".repeat(10_000))
  _ = add_post(edit tables, start + `,"a":1,"b":1}]`)
  reply = post_with(start + `,"a":2,"b":2}]`)
  expect tables.add(:entity("post"), reply, 20_000) fails DisagreementsTooLarge { .. }
  expect tables.add(:entity("post"), reply, 22_000).disagreements.size == 2
}
