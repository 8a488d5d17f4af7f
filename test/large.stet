// Runs large replies and views through the built package, and prints how long each took.

import entities { EntityType, RebuildError, Ref, Schema, Tables, Value, View }
import json
import ./timing { timed }

const user_count = 20_000
const comment_count = 200_000

fn main() {
  var tables = Tables(Schema([
    EntityType { name: "user", nests: [("friends", :entity("user"))] },
    EntityType { name: "comment", nests: [("author", :entity("user"))] },
  ]))

  timed("200,000 comments", () => many_comments(edit tables))
  timed("a network of 20,000", () => large_network(edit tables))
  timed("an entity with 200,000 fields", () => wide_entity(edit tables))
  timed("a view too large to build", () => endless_view(tables))
  timed("a missing list too large to build", () => absent_fields(tables))
  timed("200,000 users who each disagree", () => many_disagreements(edit tables))
}

// Each author is in ten comments, with a different field in each.
fn many_comments(edit tables: Tables) {
  comments = List.filled_by(comment_count, id => {
    author = json.object().put("id", id % user_count).put("field{id / user_count}", id)
    json.object().put("id", id).put("body", "Comment number {id}").object("author", author).finish()
  })

  added = tables.add(:entity("comment"), "[{comments.join(",")}]")
  if not added.disagreements.is_empty() { panic("the copies don't disagree") }
  if tables.refs("user").size != user_count { panic("each author should be stored once") }

  result = tables.rebuild(added.root, View.parse(`body author { field0 field9 email }`))
  if result.missing.size != user_count { panic("each author lacks an email") }
  if result.value.json().count("field9") != comment_count { panic("each comment has its author") }
}

fn large_network(edit tables: Tables) {
  users = List.filled_by(user_count, id => {
    friends =
      List.filled_by(20, step => (id * 7 + step * step * 31 + step + 1) % user_count + step % 2)
    json.object().put("id", id).put("friends", friends.map(friend => friend % user_count)).finish()
  })

  _ = tables.add(:entity("user"), "[{users.join(",")}]")
  result = tables.rebuild(:ref(Ref("user", "0")), View.parse("field0 friends ^"))
  if result.value.json().count("field0") != user_count { panic("each user should be written once") }
}

fn wide_entity(edit tables: Tables) {
  for value in 0..2 {
    fields = List.filled_by(200_000, index => "\"f{index}\":{value}")
    added = tables.add(:entity("user"), `{"id":"wide",` + fields.join(",") + "}")
    if added.disagreements.size != value * fields.size {
      panic("the second copy differs everywhere")
    }
  }

  result = tables.rebuild(:ref(Ref("user", "wide")), View.parse("*"))
  if result.value.at("f199999").as_int() != 1 { panic("the newer copy should win") }
}

fn many_disagreements(edit tables: Tables) {
  for value in 0..2 {
    users = List.filled_by(200_000, id => json.object().put("id", id).put("n", value).finish())
    added = tables.add(:entity("user"), "[{users.join(",")}]")
    if added.disagreements.size != value * users.size { panic("each second copy disagrees once") }
  }
}

fn endless_view(tables: Tables) {
  view = View.parse("id friends\{".repeat(30) + "}".repeat(30))
  _ = tables.rebuild(:ref(Ref("user", "0")), view) catch RebuildError(:too_large(_)) { return }
  panic("20^30 users can't fit")
}

fn absent_fields(tables: Tables) {
  users = tables.refs("user").map(ref => Value.ref(ref))
  view = View.parse(List.filled_by(2_000, index => "absent{index}").join(" "))
  _ = tables.rebuild(:list(users), view, 100_000_000) catch RebuildError(:too_large(_)) { return }
  panic("40,000,000 paths can't fit")
}
