// Fetches a post's comments from the first page to the last, by their total. test/releases.sh
// releases this as a program of its own.

import entities { EntityType, KeyedList, Schema, Tables, View }

const pages: List<Text> = [
  `{"id":1,"count":5,"comments":[{"id":1,"body":"a"},{"id":2,"body":"b"}]}`,
  `{"id":1,"comments":[{"id":3,"body":"c"},{"id":4,"body":"d"}]}`,
  `{"id":1,"comments":[{"id":5,"body":"e"}]}`,
]

fn main() {
  var tables = Tables(Schema([
    EntityType { name: "comment" },
    EntityType {
      name: "post",
      nests: [("comments", :entity("comment"))],
      keyed_lists: [
        KeyedList { path: ["comments"], key: :item, extent: :paged_with_total(["count"]) },
      ],
    },
  ]))

  for reply in pages {
    post = tables.add(:entity("post"), reply).root
    thread = tables.rebuild(post, View.parse(`comments { body }`))
    Console.print(thread.value.json())
    if thread.missing.is_empty() { break }
    for missing in thread.missing { Console.print("fetch {missing}") }
  }
}
