// Which items of a keyed list have a key, and which refuse their reply.

import entities { EntityType, KeyedList, ReplyError, Schema, Tables }
import ./helpers { add_post, keyed_blog, post_with, row }

test "an item with no key, or a key that comes twice, refuses the reply" {
  var tables = keyed_blog()
  _ = add_post(edit tables, `"comments":[1],"labels":[{"name":"ui","n":1}]`)
  expect add_post(edit tables, `"comments":[2],"labels":[{"n":1}]`) fails ReplyError {
    path: "labels[0]",
    problem: :no_key,
  }

  expect add_post(edit tables, `"comments":[2,"2"]`) fails ReplyError {
    path: "comments[1]",
    problem: :repeated_key,
  }

  expect add_post(edit tables, `"comments":[2,null]`) fails ReplyError {
    path: "comments[1]",
    problem: :no_key,
  }

  expect row(tables, "post", "1")
    == post_with(`"comments":[<comment 1>],"labels":[{"name":"ui","n":1}]`)
  expect row(tables, "comment", "2") == "no row"
}

test "only what could be an identifier is a key" {
  var tables = keyed_blog()
  bad = each("null", "true", `""`, "1.5", "1e30", `"a\ud83d"`, "[1]", `{"id":1}`)
  expect add_post(edit tables, `"words":["a",` + bad + "]") fails ReplyError {
    path: "words[1]",
    problem: :no_key,
  }

  expect add_post(edit tables, `"labels":[{"name":` + bad + "}]") fails ReplyError {
    path: "labels[0]",
    problem: :no_key,
  }
}

test "a key's spellings count as the same key" {
  var tables = keyed_blog()
  expect add_post(
    edit tables,
    `"words":[7,"07",` + each("7", `"7"`, "7.0", "0.7e1") + "]",
  ) fails ReplyError { path: "words[2]", problem: :repeated_key }
  expect add_post(
    edit tables,
    `"page":{"edges":[{"node":{"id":1}},{"node":"1"}]}`,
  ) fails ReplyError { path: "page.edges[1]", problem: :repeated_key }
}

test "only a plain object has a field that's a key" {
  var tables = Tables(Schema([
    EntityType {
      name: "post",
      nests: [("links", :entity("post"))],
      keyed_lists: [KeyedList { path: ["links"], key: :field("id"), extent: :whole }],
    },
  ]))

  expect add_post(edit tables, `"links":[{"id":2}]`) fails ReplyError { problem: :no_key, .. }
}

test "a list is only keyed at its own path, in its own type, wherever that nests" {
  var tables = keyed_blog()
  elsewhere = each(
    `"edges":[null]`,
    `"page":{"words":[null]}`,
    `"page":[{"edges":[null]}]`,
    `"labels":[{"name":"a","labels":[null]}]`,
    `"comments":[{"id":1,"words":[null]}]`,
  )

  expect add_post(edit tables, elsewhere) == []
  expect add_post(
    edit tables,
    `"comments":[{"id":1,"post":{"id":2,"words":[null]}}]`,
  ) fails ReplyError { path: "comments[0].post.words[0]", .. }
}
