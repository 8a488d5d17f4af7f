// The claims on adding start from the copies that were found. This starts from the reply's text,
// and looks for each of its values in what the caller can see afterward.

import entities { ReplyError, Winner }
import json
import ./helpers { blog, row }

type Name = a | b | friends
type Id = one | two

// An object may repeat a name.
type Sent = word | list(List<Sent>) | object(Id, List<(Name, Sent)>)

// Each word is different from those before it.
fn written(sent: Sent, edit words: List<Text>) -> Text {
  match sent {
    :word => {
      word = json.quote("word {words.size}")
      words.push(word)
      word
    }
    :list(items) => "[{items.map(item => written(item, edit words)).join(",")}]"
    :object(id, fields) => {
      members = fields.map(field => ",\"{field.0.name}\":{written(field.1, edit words)}")
      "\{\"id\":\"{id.name}\"{members.join("")}}"
    }
  }
}

test "however it was parsed, a reply is refused as add would refuse it, or no value is lost" (
  sent: Sent,
  winner: Winner,
) {
  var tables = blog(winner), words = List<Text>()
  reply = written(sent, edit words)
  doc = json.parse_with(reply, json.Options { allow_duplicates: true })
  if doc.root().has_duplicate_names() {
    expect tables.add(:entity("user"), reply) fails json.Error { .. }
    expect tables.add_node(:entity("user"), doc.root()) fails ReplyError { .. }
    return
  }

  added = tables.add_node(:entity("user"), doc.root())
  seen = tables.refs("user").map(ref => row(tables, "user", ref.id))
    + added.disagreements.map(each => "{each}")
  for word in words { expect seen.any(text => text.contains(word)) }
}
