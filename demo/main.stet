// Stores a post, finds what a page still needs, "fetches" that, and rebuilds the page.

import entities { EntityType, Schema, Tables, View }
import json

const first_reply = """
  \{"id": 1, "title": "Herons", "author": \{"id": 7, "name": "Ann"}, "comments": [
    \{"id": 10, "body": "Lovely!", "author": \{"id": 8, "avatar": "bo.png"}},
    \{"id": 11, "body": "Thanks.", "author": \{"id": 7, "avatar": "ann.png"}}
  ]}
  """

const second_reply = `[{"id": 8, "name": "Bo", "avatar": "bo-2.png"}]`

fn main() {
  var tables = Tables(Schema([
    EntityType { name: "user" },
    EntityType { name: "comment", nests: [("author", :entity("user"))] },
    EntityType {
      name: "post",
      nests: [("author", :entity("user")), ("comments", :entity("comment"))],
    },
  ]))

  post = tables.add(:entity("post"), first_reply).root
  Console.print("The tables:")
  for type_name in ["post", "comment", "user"] {
    for ref in tables.refs(type_name) {
      if tables.get(ref) is some(fields) {
        Console.print("  {ref}: {entities.Value.object(fields)}")
      }
    }
  }

  page = View.parse(`title comments { body author { name avatar } }`)
  Console.print("To fetch:")
  for missing in tables.rebuild(post, page).missing { Console.print("  {missing}") }

  Console.print("Disagreements in the second reply:")
  for disagreement in tables.add(:entity("user"), second_reply).disagreements {
    Console.print("  {disagreement}")
  }

  Console.print("The page:")
  Console.print(json.pretty(tables.rebuild(post, page).value.json()))
}
