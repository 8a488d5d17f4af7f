// Only a list or a null is accepted at a keyed list's own path.

import entities { ReplyError, Winner }
import json
import ./helpers { add_post, first_post, keyed_blog, post_with, rebuilt, row }

test "a count in a paged list's place refuses the reply, and the pages stay" {
  var tables = keyed_blog(each(Winner.all), :by_flags)
  _ = add_post(edit tables, `"comments":[1,2],"has_more":true`)
  reply = post_with(`"title":"t","comments":5`)
  starts_over = each(false, true)
  expect tables.add(:entity("post"), reply, starts_over: starts_over) fails ReplyError {
    path: "comments",
    problem: :not_a_list,
  }

  doc = json.parse(reply)
  expect tables.add_node(:entity("post"), doc.root(), starts_over: starts_over) fails ReplyError {
    path: "comments",
    problem: :not_a_list,
  }

  expect row(tables, "comment", "5") == "no row"
  expect row(tables, "post", "1")
    == post_with(`"comments":[<comment 1>,<comment 2>],"has_more":true`)
  expect rebuilt(tables, first_post, "comments")
    == [`{"comments":[{"id":1},{"id":2}]}`, "post 1: comments"]
}

test "anything else that isn't a list or a null is refused too, with its path" {
  var tables = keyed_blog(paging: :by_flags)
  (fields, path) = each(
    (`"comments":"5"`, "comments"),
    (`"comments":{"id":5}`, "comments"),
    (`"comments":{"count":5}`, "comments"),
    (`"comments":true`, "comments"),
    (`"comments":1,"count":3`, "comments"),
    (`"labels":{"labels":[null]}`, "labels"),
    (`"labels":3`, "labels"),
    (`"labels":true`, "labels"),
    (`"labels":{"name":"ui"}`, "labels"),
    (`"page":{"edges":{"node":5}}`, "page.edges"),
    (`"related":[{"id":2,"comments":0}]`, "related[0].comments"),
  )

  expect add_post(edit tables, fields) fails ReplyError { path, problem: :not_a_list }
  expect tables.refs("post") == [] and tables.refs("comment") == []
}

test "a null, a value on the way to a keyed list, and a list that isn't keyed take any value" {
  var tables = keyed_blog(paging: :by_flags)
  replies = [
    `"comments":[1,2]`,
    `"comments":null`,
    `"page":5`,
    `"page":[{"edges":7}]`,
    `"related":2`,
  ]
  expect replies.map(fields => add_post(edit tables, fields).size) == [0, 1, 0, 1, 0]
  expect rebuilt(tables, first_post, "comments page related")
    == [`{"comments":null,"page":[{"edges":7}],"related":{"id":2}}`]
}
