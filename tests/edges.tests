// Exact answers where one rule meets another: the byte at which a limit is reached, which of
// several faults refuses a reply, and what's left of a list, a number or a text that comes twice.

import entities { RebuildError, Ref, ReplyError, Tables, Value, View, Winner }
import json
import ./helpers { add_post, blog, first_post, keyed_blog, post_field, post_with, rebuilt, row }

// The view has to fit in `max_bytes`, and not in one byte less.
fn expect_to_need(max_bytes: Size, tables: Tables, root: Value, view: Str) {
  expect tables.rebuild(root, View.parse(view), max_bytes) == tables.rebuild(root, View.parse(view))
  expect tables.rebuild(root, View.parse(view), max_bytes - 1) fails RebuildError.too_large(
    max_bytes - 1
  )
}

test "a repeating part reaches max_bytes at an exact byte" {
  var tables = blog()
  root = tables.add(:entity("user"), `{"id":1,"friends":[{"id":2,"friends":[1]}]}`).root
  expect rebuilt(tables, root, "name friends ^")
    == [`{"friends":[{"friends":[{"id":1}]}]}`, "user 1: name", "user 2: name"]
  expect_to_need(2_581, tables, root, "name friends ^")
  expect "{RebuildError.too_large(2_580)}"
    == "the rebuilt value would take more than max_bytes, which is 2580"
}

test "a list that's listed for its flag counts toward max_bytes" {
  var last = keyed_blog(paging: :by_flags), unfinished = keyed_blog(paging: :by_flags)
  _ = add_post(edit last, `"comments":[],"has_more":false`)
  expect rebuilt(last, first_post, "comments") == [`{"comments":[]}`]
  expect_to_need(392, last, first_post, "comments")

  _ = add_post(edit unfinished, `"comments":[],"has_more":true`)
  expect rebuilt(unfinished, first_post, "comments") == [`{"comments":[]}`, "post 1: comments"]
  expect_to_need(837, unfinished, first_post, "comments")
}

fn refusal(edit tables: Tables, type_name: Str, reply: Str) -> Text {
  _ = tables.add(:entity(type_name), reply) catch ReplyError(error) { return "{error}" }
  "accepted"
}

test "a reply with several faults is refused for the first that's read" {
  var tables = keyed_blog(paging: :by_flags)
  expect refusal(edit tables, "post", `{"comments":5,"author":{}}`)
    == "comments is a keyed list, so it should be a list or a null"
  expect refusal(edit tables, "post", `{"author":{},"comments":5}`)
    == "author.id is needed to identify the entity"
  expect refusal(edit tables, "post", `{"comments":[1,1,null]}`)
    == "comments[1] has the key of an earlier item"
}

fn add_parsed_post(edit tables: Tables, fields: Str) {
  _ = tables.add_node(:entity("post"), json.parse(post_with(fields)).root())
}

test "at the limit on depth, what isn't a list is refused as that, and scalars still fit" {
  var tables = keyed_blog(paging: :by_flags, max_depth: 1)
  expect add_parsed_post(edit tables, `"labels":{}`) fails ReplyError {
    path: "labels",
    problem: :not_a_list,
  }

  expect add_parsed_post(edit tables, `"labels":[]`) fails ReplyError {
    path: "labels",
    problem: :too_deep,
  }

  add_parsed_post(edit tables, `"labels":null,"author":7`)
  expect rebuilt(tables, first_post, "labels") == [`{"labels":null}`]
  expect rebuilt(tables, first_post, "author") fails RebuildError.too_deep
}

test "an item that has left a list comes back without its fields or its key's spelling" {
  var tables = keyed_blog(paging: :by_flags)
  _ = add_post(edit tables, `"labels":[{"name":7,"color":"red"}]`)
  expect add_post(edit tables, `"labels":[]`)
    == [`post 1: labels was [{"name":7,"color":"red"}], and then []`]
  expect add_post(edit tables, `"labels":[{"name":"7"}]`)
    == [`post 1: labels was [], and then [{"name":"7"}]`]
  expect rebuilt(tables, first_post, "labels") == [`{"labels":[{"name":"7"}]}`]
}

test "two pages disagree in a reply that starts over, and the loser's entities are still stored" {
  (winner, kept) =
    each((Winner.newer, "[<comment 3>]"), (Winner.older, "[<comment 1>,<comment 2>]"))
  var tables = keyed_blog(winner, :by_flags)
  reply = `[{"id":1,"comments":[1,2]},{"id":1,"comments":[3]}]`
  added = tables.add(:entity("post"), reply, starts_over: true)
  expect added.disagreements.map(each => "{each}")
    == ["post 1: comments was [<comment 1>,<comment 2>], and then [<comment 3>]"]
  expect post_field(tables, "comments") == kept
  expect tables.refs("comment").map(ref => ref.id) == ["1", "2", "3"]
}

test "an identifier of over 21 digits has to be written as plain digits" {
  var tables = blog()
  added = tables.add(:entity("user"), `[{"id":1e20},{"id":"100000000000000000000"}]`)
  expect added.disagreements == [] and tables.refs("user").size == 1
  expect refusal(edit tables, "user", `{"id":1e21}`)
    == "id should be a whole number, or valid text that isn't empty"

  _ = tables.add(:entity("user"), `{"id":1000000000000000000000}`)
  expect tables.refs("user")
    == [Ref("user", "100000000000000000000"), Ref("user", "1000000000000000000000")]
}

test "texts that differ only in half a surrogate pair agree" {
  var tables = blog()
  _ = tables.add(:entity("user"), `{"id":1,"name":"a\ud83d"}`)
  expect tables.add(:entity("user"), `{"id":1,"name":"a\ud83e"}`).disagreements == []
  expect row(tables, "user", "1") == "\{\"id\":1,\"name\":\"a\u{FFFD}\"}"
}
