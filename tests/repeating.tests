import entities { EntityType, RebuildError, Ref, Schema, Shape, Tables, View }
import json { Tree }
import ./helpers { blog, chain, first_user, rebuilt }

test "a thread is rebuilt to any depth, with its author in full each time" {
  var tables = blog()
  reply = `{"id":1,"author":{"id":7,"name":"Ann"},"replies":[{"id":2,"author":7,"replies":[3]}]}`
  root = tables.add(:entity("comment"), reply).root
  expect rebuilt(tables, root, `author { name } replies ^`) == [
    `{"author":{"name":"Ann"},"replies":[{"author":{"name":"Ann"},"replies":[{}]}]}`,
    "comment 3: author, replies",
  ]
}

test "an entity that comes around again is left as its identifier" {
  var tables = blog()
  reply = `{"id":1,"title":"Hi","author":{"id":7,"name":"Ann","posts":[1],"friends":[7]}}`
  root = tables.add(:entity("post"), reply).root
  expect rebuilt(tables, root, "* ^") == [
    `{"id":1,"title":"Hi","author":{"id":7,"name":"Ann","posts":[{"id":1}],"friends":[{"id":7}]}}`,
  ]

  expect rebuilt(tables, root, `title author { name posts ^^ }`)
    == [`{"title":"Hi","author":{"name":"Ann","posts":[{"id":1}]}}`]
}

test "an entity is written at its nearest place, and not the first" {
  var tables = blog()
  reply = `{"id":1,"n":1,"friends":[{"id":2,"n":2,"friends":[3]},{"id":3,"n":3,"friends":[]}]}`
  root = tables.add(:entity("user"), reply).root
  expect rebuilt(tables, root, "n friends ^")
    == [`{"n":1,"friends":[{"n":2,"friends":[{"id":3}]},{"n":3,"friends":[]}]}`]
}

test "a repeating part starts afresh each time that it's entered" {
  var tables = blog()
  _ = tables.add(:entity("user"), `{"id":7,"n":7,"friends":{"id":8,"n":8,"friends":7}}`)
  root = tables.add(
    :entity("comment"),
    `{"id":1,"author":7,"replies":{"id":2,"author":7,"replies":1}}`,
  ).root
  author = `{"author":{"n":7,"friends":{"n":8,"friends":{"id":7}}}`
  expect rebuilt(tables, root, `author { n friends ^ } replies ^`)
    == [author + `,"replies":` + author + `,"replies":{"id":1}}}`]
}

test "each entity in an envelope starts the repeating part afresh" {
  var tables = blog()
  root = tables.add(:each_field(:entity("user")), `{"a":{"id":1,"friends":1},"b":1}`).root
  user = `{"id":1,"friends":{"id":1}}`
  expect rebuilt(tables, root, "* ^") == ["\{\"a\":{user},\"b\":{user}}"]
}

test "a cycle ends when the ^ is on a plain object" {
  var tables = Tables(Schema([
    EntityType { name: "page", nests: [("link", :object([("to", :entity("page"))]))] },
  ]))
  root =
    tables.add(:object([("to", :entity("page"))]), `{"to":{"id":1,"n":1,"link":{"to":1}}}`).root
  expect rebuilt(tables, root, `to { n link ^^ }`) == [`{"to":{"n":1,"link":{"to":{"id":1}}}}`]
}

test "a repeating part goes through plain objects and lists" {
  connection: Shape = :object([("edges", :object([("node", :entity("user"))]))])
  var tables = Tables(Schema([EntityType { name: "user", nests: [("friends", connection)] }]))
  root = tables.add(:entity("user"), `{"id":1,"n":1,"friends":{"edges":[{"node":2}]}}`).root
  _ = tables.add(:entity("user"), `{"id":2,"friends":{"edges":[{"node":1}]}}`)
  expect rebuilt(tables, root, `n friends { edges { node ^^^ } }`) == [
    `{"n":1,"friends":{"edges":[{"node":{"friends":{"edges":[{"node":{"id":1}}]}}}]}}`,
    "user 2: n",
  ]
}

test "a repeating part follows a field that's asked of one type" {
  var tables = blog()
  root = tables.add(:entity("user"), `{"id":1,"friends":[{"id":2,"n":2,"friends":[1]}]}`).root
  expect rebuilt(tables, root, "n user:friends ^")
    == [`{"friends":[{"n":2,"friends":[{"id":1}]}]}`, "user 1: n"]
}

// Makes a user for each list, whose friends are the users at the positions in it.
fn network(friends: [List<Int>]) -> Tables {
  var tables = blog()
  for id, ids in friends {
    _ = tables.add(
      :entity("user"),
      json.object().put("id", id).put("n", id).put("friends", ids).finish(),
    )
  }

  tables
}

// Lists the users that were written in full, each with its depth.
fn written(tree: Tree, depth: Int = 0) -> List<(Int, Int)> {
  n = tree.at("n").as_int() else return []
  friends = tree.list_at("friends") else panic("a user that's written in full has friends")
  var all: List<(Int, Int)> = [(n, depth)]
  all + friends.flat_map(friend => written(friend, depth + 1))
}

fn from_first_user(tables: Tables) -> List<(Int, Int)> {
  written(tables.rebuild(first_user, View.parse("n friends ^")).value)
}

test "fifty people who all know each other are each written once" {
  everyone = List.filled_by(50, id => id)
  expect from_first_user(network(List.filled(50, everyone))) == everyone.map(id => (id, min(id, 1)))
}

type UserId = Int where 0 <= it < 6

test "in any network, each user who can be reached is written once, as near as can be" (
  pairs: List<(UserId, UserId)>,
) {
  var friends = List.filled(6, List<Int>())
  for (user, friend) in pairs { friends[user].push(friend) }

  var distances = Map<Int, Int>.of_pairs([(0, 0)])
  for distance in 0..6 {
    for (user, friend) in pairs {
      if distances.get(user) == distance and not distances.has(friend) {
        distances[friend] = distance + 1
      }
    }
  }

  expect from_first_user(network(friends)).sorted() == distances.into_list().sorted()
}

test "a chain is never cut short: it's whole, or too deep" {
  tables = chain(1_001)
  view = View.parse("friends ^")
  expect tables.rebuild(:ref(Ref("user", "1")), view).missing.map(each => "{each}")
    == ["user 1001: friends"]
  expect tables.rebuild(first_user, view) fails RebuildError.too_deep
}

test "a chain that's far too deep fails cleanly, however many levels each link takes" {
  tables = chain(1_100, is_in_list: each(false, true))
  expect tables.rebuild(first_user, View.parse("friends ^")) fails RebuildError.too_deep
}
