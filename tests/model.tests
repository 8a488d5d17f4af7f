// Compares the package with a plain model. The model has no nested tables: it keeps a list of
// facts, each saying that one place in one entity holds one thing.

import entities { EntityType, Ref, Schema, Tables, Value, View, Winner }
import json { Tree }

// There are few identifiers, names and values, so that copies overlap and refer to each other.
type Id = one | two | three
type Name = a | b
type Data = null | flag(Bool) | list(List<Data>) | object(List<(Name, Data)>)
type Sent { id: Id, data: List<(Name, Data)>, links: List<Sent>? }

fn node_tables(winner: Winner) -> Tables {
  Tables(Schema([EntityType { name: "node", nests: [("links", :entity("node"))] }]), winner)
}

fn data_tree(data: Data) -> Tree {
  match data {
    :null => :null
    :flag(flag) => :bool(flag)
    :list(items) => :list(items.map(data_tree))
    :object(fields) => json.from_members(fields.map(field => (field.0.name, data_tree(field.1))))
  }
}

// With `is_flat`, each linked entity is written as a text such as "<node one>".
fn sent_tree(sent: Sent, is_flat: Bool) -> Tree {
  var tree = data_tree(:object(sent.data))
  _ = tree.put("id", :text(sent.id.name))
  links = sent.links else return tree
  _ = tree.put("links", :list(links.map(link => {
    if is_flat { Tree.text("<node {link.id.name}>") } else { sent_tree(link, false) }
  })))

  tree
}

// A place is like "one.a[0].b.", and it holds a scalar's JSON, "object" or "list of 2".
type Facts = Map<Text, Text>

fn add_facts(edit facts: Facts, place: Str, tree: Tree) {
  match tree {
    :object(fields) => {
      facts[place] = "object"
      for index, name in fields.names {
        add_facts(edit facts, "{place}{name}.", fields.values[index])
      }
    }
    :list(items) => {
      facts[place] = "list of {items.size}"
      for index, item in items { add_facts(edit facts, "{place}[{index}].", item) }
    }
    else => facts[place] = tree.json()
  }
}

fn facts_of(place: Str, tree: Tree) -> Facts {
  var facts = Facts()
  add_facts(edit facts, place, tree)
  facts
}

fn value_facts(place: Str, value: Value) -> Facts {
  facts_of(place, json.parse("{value}".replace("<", `"<`).replace(">", `>"`)).tree())
}

type Dispute { place: Text, older: Facts, newer: Facts }

// Where two facts clash, the outermost list around them is in dispute, or else just their place.
fn record(edit known: Facts, sent: Sent, winner: Winner, edit disputes: List<Dispute>) {
  if sent.links is some(links) {
    for link in links { record(edit known, link, winner, edit disputes) }
  }

  var said = facts_of("{sent.id.name}.", sent_tree(sent, true))
  clashes = said.keys().filter(place => known.has(place) and known[place] != said[place])
  for place in Set.of(clashes.map(clash => copy clash.cut('[').0)) {
    older = known.filter((each, _) => each.starts_with(place))
    newer = said.filter((each, _) => each.starts_with(place))
    disputes.push(Dispute { place, older, newer })
    if winner is :newer {
      known.retain((each, _) => not older.has(each))
    } else {
      said.retain((each, _) => not newer.has(each))
    }
  }

  for place, held in said { known[place] = held }
}

test "the tables and the disagreements are the model's" (replies: List<Sent>, winner: Winner) {
  var tables = node_tables(winner), known = Facts()
  for sent in replies {
    var disputes = List<Dispute>()
    record(edit known, sent, winner, edit disputes)
    added = tables.add(:entity("node"), sent_tree(sent, false).json())
    expect disputes == added.disagreements.map(each => {
      place = "{each.ref.id}.{each.path.join(".")}."
      Dispute {
        place,
        older: value_facts(place, each.older),
        newer: value_facts(place, each.newer),
      }
    })
  }

  var stored = Facts()
  for ref in tables.refs("node") {
    for place, held in value_facts("{ref.id}.", :object(try tables.get(ref))) {
      expect stored.put(place, held) is none
    }
  }

  expect stored == known
}

// A view, with at most one of each field.
type Ask { a: Inner?, b: Inner?, links: Inner? }
type Inner = fields(Ask)

fn asked(ask: Ask) -> List<(Text, Ask)> {
  var all = List<(Text, Ask)>()
  if ask.a is some(:fields(inner)) { all.push(("a", inner)) }
  if ask.b is some(:fields(inner)) { all.push(("b", inner)) }
  if ask.links is some(:fields(inner)) { all.push(("links", inner)) }
  all
}

fn view_text(ask: Ask) -> Text {
  asked(ask).map(each => "{each.0} \{ {view_text(each.1)} }").join(" ")
}

fn answer(known: Facts, place: Str, ask: Ask, edit missing: Set<Text>) -> Tree {
  held = known.get(place) else "object"
  if held.strip_prefix(`"<node `) is some(id) {
    return answer(known, "{id.trim_suffix(`>"`)}.", ask, edit missing)
  }

  if held.strip_prefix("list of ") is some(size) {
    count = size.to_int() else panic("the model wrote this number")
    return :list(
      List.filled_by(count, index => answer(known, "{place}[{index}].", ask, edit missing))
    )
  }

  if held == "null" { return :null }
  var tree = if held == "object" { json.from_members([]) } else { Tree.bool(held == "true") }
  for (name, inner) in asked(ask) {
    field = "{place}{name}."
    if known.has(field) {
      _ = tree.put(name, answer(known, field, inner, edit missing))
    } else {
      missing.add(field.split('.').filter(step => not step.starts_with("[")).join("."))
    }
  }

  tree
}

test "a view and its missing fields are the model's" (replies: List<Sent>, id: Id, ask: Ask) {
  var tables = node_tables(:newer), known = Facts(), disputes = List<Dispute>()
  for sent in replies {
    record(edit known, sent, :newer, edit disputes)
    _ = tables.add(:entity("node"), sent_tree(sent, false).json())
  }

  var missing = Set<Text>()
  expected = answer(known, "{id.name}.", ask, edit missing)
  result = tables.rebuild(:ref(Ref("node", id.name)), View.parse(view_text(ask)))
  expect result.value == expected

  var listed = List<Text>()
  for each in result.missing {
    for path in each.paths { listed.push("{(try each.ref).id}.{path.join(".")}.") }
  }

  expect listed.sorted() == missing.keys().sorted()
}
