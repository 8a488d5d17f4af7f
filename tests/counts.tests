// Only a list or a null is accepted at a keyed list's own path.

import entities { EntityType, KeyedList, Ref, ReplyError, Schema, Shape, Tables, Value, Winner }
import json
import ./helpers { add_post, post_with, rebuilt, row }

const post: Value = :ref(Ref("post", "1"))

fn new_tables(winner: Winner = :newer) -> Tables {
  comment: Shape = :entity("comment")
  post_type = EntityType {
    name: "post",
    nests: [
      ("related", :entity("post")),
      ("comments", comment),
      ("page", :object([("edges", :object([("node", comment)]))])),
    ],
    keyed_lists: [
      KeyedList { path: ["comments"], key: :item, extent: :paged, flag: ["has_more"] },
      KeyedList { path: ["labels"], key: :field("name"), extent: :whole },
      KeyedList { path: ["page", "edges"], key: :field("node"), extent: :paged },
    ],
  }

  Tables(Schema([post_type, EntityType { name: "comment" }]), winner)
}

test "a count in a paged list's place refuses the reply, and the pages stay" {
  var tables = new_tables(each(Winner.all))
  _ = add_post(edit tables, `"comments":[1,2],"has_more":true`)
  reply = post_with(`"title":"t","comments":5`)
  starts_over = each(false, true)
  expect tables.add(:entity("post"), reply, starts_over: starts_over) fails ReplyError {
    path: "comments",
    problem: :not_a_list,
  }

  doc = json.parse(reply)
  expect tables.add_node(:entity("post"), doc.root(), starts_over: starts_over) fails ReplyError {
    path: "comments",
    problem: :not_a_list,
  }

  expect row(tables, "comment", "5") == "no row"
  expect row(tables, "post", "1")
    == post_with(`"comments":[<comment 1>,<comment 2>],"has_more":true`)
  expect rebuilt(tables, post, "comments")
    == [`{"comments":[{"id":1},{"id":2}]}`, "post 1: comments"]
}

test "anything else that isn't a list or a null is refused too, with its path" {
  var tables = new_tables()
  (fields, path) = each(
    (`"comments":"5"`, "comments"),
    (`"comments":{"id":5}`, "comments"),
    (`"comments":{"count":5}`, "comments"),
    (`"comments":true`, "comments"),
    (`"comments":1,"count":3`, "comments"),
    (`"labels":{"labels":[null]}`, "labels"),
    (`"labels":3`, "labels"),
    (`"labels":true`, "labels"),
    (`"labels":{"name":"ui"}`, "labels"),
    (`"page":{"edges":{"node":5}}`, "page.edges"),
    (`"related":[{"id":2,"comments":0}]`, "related[0].comments"),
  )

  expect add_post(edit tables, fields) fails ReplyError { path, problem: :not_a_list }
  expect tables.refs("post") == [] and tables.refs("comment") == []
}

test "a null, a value on the way to a keyed list, and a list that isn't keyed take any value" {
  var tables = new_tables()
  replies = [
    `"comments":[1,2]`,
    `"comments":null`,
    `"page":5`,
    `"page":[{"edges":7}]`,
    `"related":2`,
  ]
  expect replies.map(fields => add_post(edit tables, fields).size) == [0, 1, 0, 1, 0]
  expect rebuilt(tables, post, "comments page related")
    == [`{"comments":null,"page":[{"edges":7}],"related":{"id":2}}`]
}
