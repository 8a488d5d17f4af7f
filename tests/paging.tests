import entities { DisagreementsTooLarge, Winner }
import json
import ./helpers { add_post, keyed_blog, post_field, post_with, row }

fn comments(ids: List<Int>) -> Text { "[{ids.map(id => "<comment {id}>").join(",")}]" }

const pages: List<Text> = ["[3,4]", "[7,8]", "[1,2,3]", "[4,5]", "[]", `[8,"3"]`, "[9,8,10,1,11]"]

test "pages add up with either winner, and never disagree" {
  var tables = keyed_blog(each(Winner.all))
  for page in pages[..6] { expect add_post(edit tables, `"comments":` + page) == [] }
  expect post_field(tables, "comments") == comments([1, 2, 3, 4, 5, 7, 8])
  expect add_post(edit tables, `"comments":` + pages[6]) == []
  expect post_field(tables, "comments") == comments([1, 11, 2, 3, 4, 5, 7, 9, 8, 10])
}

test "pages add up in the same way within one reply" {
  var tables = keyed_blog(each(Winner.all))
  copies = pages.map(page => post_with(`"comments":` + page))
  expect tables.add(:entity("post"), "[{copies.join(",")}]", max_bytes: 0).disagreements == []
  expect post_field(tables, "comments") == comments([1, 11, 2, 3, 4, 5, 7, 9, 8, 10])
}

test "new items between the same two stored ones each stay next to their own" {
  var tables = keyed_blog()
  _ = add_post(edit tables, `"words":[1,2]`)
  _ = add_post(edit tables, `"words":[5,6,"2",1.0,3,4]`)
  expect post_field(tables, "words") == "[1,3,4,5,6,2]"
}

test "a page's items can still disagree with the stored ones" {
  (winner, cursor) = each((Winner.newer, `"b"`), (Winner.older, `"a"`))
  var tables = keyed_blog(winner)
  _ = add_post(edit tables, `"page":{"edges":[{"node":1,"cursor":"a"}]}`)
  expect add_post(edit tables, `"page":{"edges":[{"node":2},{"node":1,"cursor":"b"}]}`)
    == [`post 1: page.edges.cursor for the key <comment 1> was "a", and then "b"`]
  expect post_field(tables, "page")
    == `{"edges":[{"node":<comment 2>},{"node":<comment 1>,"cursor":` + cursor + "}]}"
}

test "a page needs no room for disagreements, and goes with the rest of a refused reply" {
  var tables = keyed_blog()
  _ = add_post(edit tables, `"comments":[1],"labels":[{"name":"ui","n":1}]`)
  before = row(tables, "post", "1")
  reply = post_with(`"comments":[2],"labels":[{"name":"ui","n":2}]`)
  expect tables.add(:entity("post"), reply, max_bytes: 0) fails DisagreementsTooLarge { .. }
  expect row(tables, "post", "1") == before and row(tables, "comment", "2") == "no row"

  _ = tables.add(:entity("post"), post_with(`"comments":[2]`), max_bytes: 0)
  expect post_field(tables, "comments") == comments([1, 2])
}

test "a null that wins replaces a paged list, and the next page replaces the null" {
  var tables = keyed_blog(:newer)
  _ = add_post(edit tables, `"comments":[1,2]`)
  expect add_post(edit tables, `"comments":null`)
    == ["post 1: comments was {comments([1, 2])}, and then null"]
  expect add_post(edit tables, `"comments":[2,3]`)
    == ["post 1: comments was null, and then {comments([2, 3])}"]
  expect post_field(tables, "comments") == comments([2, 3])
}

test "a null that loses leaves the pages to add up" {
  var tables = keyed_blog(:older)
  _ = add_post(edit tables, `"comments":[1,2]`)
  expect add_post(edit tables, `"comments":null`).size == 1
  expect add_post(edit tables, `"comments":[2,3]`) == []
  expect post_field(tables, "comments") == comments([1, 2, 3])
}

test "a reply that starts over has whole lists, for that call only" {
  var tables = keyed_blog()
  _ = add_post(edit tables, `"count":3,"comments":[1,2]`)
  _ = add_post(edit tables, `"comments":[3]`)
  added = tables.add(:entity("post"), post_with(`"count":2,"comments":[1,3]`), starts_over: true)
  expect added.disagreements.map(each => "{each}") == [
    "post 1: count was 3, and then 2",
    "post 1: comments was {comments([1, 2, 3])}, and then {comments([1, 3])}",
  ]

  expect post_field(tables, "comments") == comments([1, 3])
  expect row(tables, "comment", "2") == `{"id":2}`
  expect add_post(edit tables, `"comments":[2]`) == []
  expect post_field(tables, "comments") == comments([1, 3, 2])
}

test "if the older wins, starting over only reports the difference" {
  var tables = keyed_blog(:older)
  _ = add_post(edit tables, `"comments":[1,2]`)
  doc = json.parse(post_with(`"comments":[1,3]`))
  expect tables.add_node(:entity("post"), doc.root(), starts_over: true).disagreements.size == 1
  expect post_field(tables, "comments") == comments([1, 2])
}
