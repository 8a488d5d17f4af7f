// A server's flag says whether a paged list has more pages.

import entities { EntityType, KeyedList, Path, Schema }
import ./helpers { Paging, add_post, first_post, keyed_blog, post_with, rebuilt }

const edges_view = `page { edges { node } }`

fn with_flag(flag: Path) -> Schema {
  Schema([
    EntityType { name: "user" },
    EntityType {
      name: "post",
      nests: [("author", :entity("user"))],
      keyed_lists: [KeyedList { path: ["comments"], key: :item, extent: :paged, flag }],
    },
  ])
}

test "a flag's path can't be empty, or go through another entity" {
  expect with_flag([]) fails :bad_path([])
  expect with_flag(["author", "has_more"]) fails :bad_path(["author", "has_more"])
}

test "a list is missing until its flag is false, if the view holds it" {
  var tables = keyed_blog(paging: :by_flags)
  _ = add_post(edit tables, `"comments":[1,2],"has_more":true`)
  expect rebuilt(tables, first_post, "comments")
    == [`{"comments":[{"id":1},{"id":2}]}`, "post 1: comments"]
  expect rebuilt(tables, first_post, "*")[1..] == ["post 1: comments"]
  expect rebuilt(tables, first_post, "has_more") == [`{"has_more":true}`]

  expect add_post(edit tables, `"comments":[3]`) == []
  expect rebuilt(tables, first_post, "comments")[1..] == ["post 1: comments"]

  expect add_post(edit tables, `"comments":[4],"has_more":false`)
    == ["post 1: has_more was true, and then false"]
  expect rebuilt(tables, first_post, "comments")
    == [`{"comments":[{"id":1},{"id":2},{"id":3},{"id":4}]}`]
}

test "a flag that's unknown, or isn't true or false, counts as no flag" {
  var tables = keyed_blog(paging: :by_flags)
  flag = each("", `,"has_more":null`, `,"has_more":"true"`, `,"has_more":1`, `,"has_more":[true]`)
  _ = add_post(edit tables, `"comments":[1]` + flag)
  expect rebuilt(tables, first_post, "comments") == [`{"comments":[{"id":1}]}`]
}

fn rebuilt_after(fields: Str, view: Str, paging: Paging = :by_flags) -> List<Text> {
  var tables = keyed_blog(paging: paging)
  _ = add_post(edit tables, fields)
  rebuilt(tables, first_post, view)
}

test "a true flag lists an empty list, but not a null, and an absent one just once" {
  expect rebuilt_after(`"comments":[],"has_more":true`, "comments")
    == [`{"comments":[]}`, "post 1: comments"]
  expect rebuilt_after(`"comments":null,"has_more":true`, "comments") == [`{"comments":null}`]
  expect rebuilt_after(`"has_more":true`, "comments") == [`{}`, "post 1: comments"]
}

test "a list with a flag and a total is listed once, and again if its flag comes back" {
  var tables = keyed_blog(paging: :by_both)
  _ = add_post(
    edit tables,
    `"page":{"total":3,"edges":[{"node":1},{"node":2}],"info":{"next":true}}`,
  )
  expect rebuilt(tables, first_post, edges_view)[1..] == ["post 1: page.edges"]

  all = `{"page":{"edges":[{"node":{"id":1}},{"node":{"id":2}},{"node":{"id":3}}]}}`
  _ = add_post(edit tables, `"page":{"edges":[{"node":3}],"info":{"next":false}}`)
  expect rebuilt(tables, first_post, edges_view) == [all]

  _ = add_post(edit tables, `"page":{"info":{"next":true}}`)
  expect rebuilt(tables, first_post, edges_view) == [all, "post 1: page.edges"]
}

// Otherwise a last page alone would pass for complete.
test "a list that's short of its total is listed, whatever its flag" {
  info = each(`{"next":false}`, `{"next":null}`, `{}`, "null")
  fields = `"page":{"total":2,"edges":[{"node":1}],"info":` + info + "}"
  expect rebuilt_after(fields, edges_view, :by_both)
    == [`{"page":{"edges":[{"node":{"id":1}}]}}`, "post 1: page.edges"]
}

test "starting over brings back the first page's flag" {
  var tables = keyed_blog(paging: :by_flags)
  _ = add_post(edit tables, `"comments":[1,2,3],"has_more":false`)
  added =
    tables.add(:entity("post"), post_with(`"comments":[1],"has_more":true`), starts_over: true)
  expect added.disagreements.map(each => each.path.join(".")) == ["comments", "has_more"]
  expect rebuilt(tables, first_post, "comments") == [`{"comments":[{"id":1}]}`, "post 1: comments"]
}

test "with the older winner, a flag stays true" {
  var tables = keyed_blog(:older, :by_flags)
  _ = add_post(edit tables, `"comments":[1],"has_more":true`)
  expect add_post(edit tables, `"comments":[2],"has_more":false`)
    == ["post 1: has_more was true, and then false"]
  expect rebuilt(tables, first_post, "comments")
    == [`{"comments":[{"id":1},{"id":2}]}`, "post 1: comments"]
}

test "adding an early page again makes its flag true again" {
  var tables = keyed_blog(paging: :by_flags)
  first = `"comments":[1],"has_more":true`
  for page in [first, `"comments":[2],"has_more":false`, first] { _ = add_post(edit tables, page) }
  expect rebuilt(tables, first_post, "comments")
    == [`{"comments":[{"id":1},{"id":2}]}`, "post 1: comments"]
}

test "a flag is only missing if it's asked for, and the items' fields are listed as ever" {
  expect rebuilt_after(`"comments":[1]`, "comments has_more")[1..] == ["post 1: has_more"]
  expect rebuilt_after(`"comments":[1],"has_more":true`, `comments { body }`)[1..]
    == ["post 1: comments", "comment 1: body"]
  expect rebuilt_after(
    `"page":{"edges":[{"node":1}],"info":{"next":true}}`,
    `page { edges { at } }`,
    :by_both,
  )[1..] == ["post 1: page.edges, page.edges.at"]
}

test "a flagged list is listed once, however often the view comes to it" {
  fields = `"comments":[{"id":1,"post":1},{"id":2,"post":1}],"has_more":true`
  view = each(`comments { post { comments } }`, "* ^")
  expect rebuilt_after(fields, view)[1..] == ["post 1: comments"]
}

test "a flag only counts at its own path, for its own entity's list" {
  fields = each(
    `"comments":[{"id":1,"has_more":true}]`,
    `"comments":[{"id":1,"post":{"id":2,"has_more":true}}]`,
    `"page":{"edges":[]},"has_more":true`,
    `"page":{"edges":[],"info":[{"next":true}]}`,
    `"page":[{"edges":[],"info":{"next":true}}]`,
  )

  expect rebuilt_after(fields, "* ^", each(Paging.by_flags, :by_both)).size == 1
}
