// A paged list that's short of its total is listed as missing.

import entities { Ref, View }
import ./helpers { add_post, first_post, keyed_blog, rebuilt }

test "a list is missing until it has its total, if the view holds it" {
  var tables = keyed_blog()
  _ = add_post(edit tables, `"count":3,"comments":[1,2]`)
  expect rebuilt(tables, first_post, "comments")
    == [`{"comments":[{"id":1},{"id":2}]}`, "post 1: comments"]
  expect rebuilt(tables, first_post, "count") == [`{"count":3}`]

  _ = add_post(edit tables, `"comments":[3]`)
  expect rebuilt(tables, first_post, "comments") == [`{"comments":[{"id":1},{"id":2},{"id":3}]}`]
  expect rebuilt(tables, first_post, "count") == [`{"count":3}`]
}

test "a short list in a plain object is listed, however the view comes to it" {
  var tables = keyed_blog()
  _ = add_post(edit tables, `"page":{"total":3,"edges":[{"cursor":"a","node":{"id":1}}]}`)
  expect add_post(edit tables, `"page":{"edges":[{"node":"1"},{"node":2}]}`) == []
  expect rebuilt(tables, first_post, `page { edges { cursor node } }`) == [
    `{"page":{"edges":[{"cursor":"a","node":{"id":1}},{"node":{"id":2}}]}}`,
    "post 1: page.edges, page.edges.cursor",
  ]

  expect rebuilt(tables, first_post, each("*", "page", "* ^"))[1..] == ["post 1: page.edges"]
}

test "a short list is listed once, and not where its entity is just an identifier" {
  var tables = keyed_blog()
  _ = add_post(edit tables, `"count":3,"comments":[{"id":1,"post":1},{"id":2,"post":1}]`)
  expect rebuilt(tables, first_post, `comments { post { comments } }`)[1..] == ["post 1: comments"]
  expect rebuilt(tables, :ref(Ref("comment", "1")), "post") == [`{"post":{"id":1}}`]
}

fn is_listed(total: Str, items: Str) -> Bool {
  var tables = keyed_blog()
  _ = add_post(edit tables, "\"count\":{total},\"comments\":{items}")
  rebuilt(tables, first_post, "comments").size > 1
}

test "a total is compared by its exact value" {
  for total in ["3", "3.0", "2.5", "2.00000000000000000001", "1e30", "0.1E+9999999999999999"] {
    expect is_listed(total, "[1,2]")
  }

  for total in [
    "2", "0.2e1", "1", "-3", "-1e9999999999999999", "0.0e9999999999999999", "9E-9999999999999999",
  ] {
    expect not is_listed(total, "[1,2]")
  }

  expect is_listed("1", "[]") and is_listed("1e-9999999999999999", "[]")
  expect not is_listed("0", "[]")
}

test "nothing is listed without a number for the total, and a list at the keyed list's own path" {
  var tables = keyed_blog()
  _ = add_post(
    edit tables,
    each(
      `"comments":[1]`,
      `"comments":[1],"count":"3"`,
      `"comments":[1],"count":null`,
      `"comments":[1],"count":[3]`,
      `"comments":null,"count":3`,
      `"words":[1],"count":3`,
      `"page":[{"total":3,"edges":[]}]`,
    ),
  )

  expect tables.rebuild(first_post, View.parse("*")).missing == []
}
