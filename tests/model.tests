// Compares the package with a plain model. The model has no nested tables: it keeps a list of
// facts, each saying that one place in one entity holds one thing.

import entities { Disagreement, EntityType, Ref, Schema, Tables, Value, View, Winner }
import json { Tree }
import random
import ./samples { draw_reply, envelope, id_field, sample_tables }

// There are few identifiers, names and values, so that copies overlap and refer to each other.
type Id = one | two | three
type Name = a | b
type Data = null | flag(Bool) | list(List<Data>) | object(List<(Name, Data)>)
type Sent { id: Id, data: List<(Name, Data)>, links: List<Sent>? }

fn node_tables(winner: Winner) -> Tables {
  Tables(Schema([EntityType { name: "node", nests: [("links", :entity("node"))] }]), winner)
}

fn data_tree(data: Data) -> Tree {
  match data {
    :null => :null
    :flag(flag) => :bool(flag)
    :list(items) => :list(items.map(data_tree))
    :object(fields) => json.from_members(fields.map(field => (field.0.name, data_tree(field.1))))
  }
}

// With `is_flat`, each linked entity is written as a text such as "<node one>".
fn sent_tree(sent: Sent, is_flat: Bool) -> Tree {
  var tree = data_tree(:object(sent.data))
  _ = tree.put("id", :text(sent.id.name))
  links = sent.links else return tree
  _ = tree.put("links", :list(links.map(link => {
    if is_flat { Tree.text("<node {link.id.name}>") } else { sent_tree(link, false) }
  })))

  tree
}

// A place is like "node one.a[0].b.", and it holds a scalar's JSON, "object" or "list of 2".
type Facts = Map<Text, Text>

fn add_facts(edit facts: Facts, place: Str, tree: Tree) {
  match tree {
    :object(fields) => {
      facts[place] = "object"
      for index, name in fields.names {
        add_facts(edit facts, "{place}{name}.", fields.values[index])
      }
    }
    :list(items) => {
      facts[place] = "list of {items.size}"
      for index, item in items { add_facts(edit facts, "{place}[{index}].", item) }
    }
    else => facts[place] = tree.json()
  }
}

fn facts_of(place: Str, tree: Tree) -> Facts {
  var facts = Facts()
  add_facts(edit facts, place, tree)
  facts
}

fn value_facts(place: Str, value: Value) -> Facts {
  facts_of(place, json.parse("{value}".replace("<", `"<`).replace(">", `>"`)).tree())
}

type Dispute { place: Text, older: Facts, newer: Facts }

// Only whole numbers are drawn, and each in two spellings.
fn clash(a: Str, b: Str) -> Bool { a.trim_suffix(".0") != b.trim_suffix(".0") }

// Where two facts clash, the outermost list around them is in dispute, or else just their place.
fn record_copy(edit known: Facts, take said: Facts, winner: Winner, edit disputes: List<Dispute>) {
  clashes = said.keys().filter(place => known.has(place) and clash(known[place], said[place]))
  for place in Set.of(clashes.map(each => copy each.cut('[').0)) {
    older = known.filter((each, _) => each.starts_with(place))
    newer = said.filter((each, _) => each.starts_with(place))
    disputes.push(Dispute { place, older, newer })
    if winner is :newer {
      known.retain((each, _) => not older.has(each))
    } else {
      said.retain((each, _) => not newer.has(each))
    }
  }

  for place, held in said {
    if not known.has(place) { known[place] = held }
  }
}

fn record(edit known: Facts, sent: Sent, winner: Winner, edit disputes: List<Dispute>) {
  if sent.links is some(links) {
    for link in links { record(edit known, link, winner, edit disputes) }
  }

  said = facts_of("node {sent.id.name}.", sent_tree(sent, true))
  record_copy(edit known, said, winner, edit disputes)
}

fn dispute_of(each: Disagreement) -> Dispute {
  place = "{each.ref}.{each.path.join(".")}."
  Dispute { place, older: value_facts(place, each.older), newer: value_facts(place, each.newer) }
}

fn stored_facts(tables: Tables, type_names: List<Text>) -> Facts {
  var stored = Facts()
  for ref in type_names.flat_map(name => tables.refs(name)) {
    fields = tables.get(ref) else panic("a listed entity has a row")
    for place, held in value_facts("{ref}.", :object(fields)) {
      expect stored.put(place, held) is none
    }
  }

  stored
}

test "the tables and the disagreements are the model's" (replies: List<Sent>, winner: Winner) {
  var tables = node_tables(winner), known = Facts()
  for sent in replies {
    var disputes = List<Dispute>()
    record(edit known, sent, winner, edit disputes)
    added = tables.add(:entity("node"), sent_tree(sent, false).json())
    expect disputes == added.disagreements.map(dispute_of)
  }

  expect stored_facts(tables, ["node"]) == known
}

test "replies of every shape are split and merged as in the model" (seed: Int, winner: Winner) {
  var rng = random.new(seed), tables = sample_tables(winner), known = Facts()
  for _ in 0..6 {
    sample = draw_reply(edit rng)
    var disputes = List<Dispute>()
    for (ref, fields) in sample.copies {
      // However a copy spells its identifier, it means the one that was first recorded.
      var said = facts_of("{ref}.", fields)
      id_place = "{ref}.{id_field(ref.type_name)}."
      if known.get(id_place) is some(first) { said[id_place] = first }
      record_copy(edit known, said, winner, edit disputes)
    }

    added = tables.add(envelope, sample.reply.sent.json())
    expect value_facts("", added.root) == facts_of("", sample.reply.flat)
    expect added.disagreements.map(dispute_of) == disputes
    expect stored_facts(tables, ["user", "page"]) == known
  }
}

// A view, with at most one of each field.
type Ask { a: Inner?, b: Inner?, links: Inner? }
type Inner = fields(Ask)

fn asked(ask: Ask) -> List<(Text, Ask)> {
  var all = List<(Text, Ask)>()
  if ask.a is some(:fields(inner)) { all.push(("a", inner)) }
  if ask.b is some(:fields(inner)) { all.push(("b", inner)) }
  if ask.links is some(:fields(inner)) { all.push(("links", inner)) }
  all
}

fn view_text(ask: Ask) -> Text {
  asked(ask).map(each => "{each.0} \{ {view_text(each.1)} }").join(" ")
}

fn answer(known: Facts, place: Str, ask: Ask, edit missing: Set<Text>) -> Tree {
  held = known.get(place) else "object"
  if held.strip_prefix(`"<node `) is some(id) {
    return answer(known, "node {id.trim_suffix(`>"`)}.", ask, edit missing)
  }

  if held.strip_prefix("list of ") is some(size) {
    count = size.to_int() else panic("the model wrote this number")
    return :list(
      List.filled_by(count, index => answer(known, "{place}[{index}].", ask, edit missing))
    )
  }

  if held == "null" { return :null }
  var tree = if held == "object" { json.from_members([]) } else { Tree.bool(held == "true") }
  for (name, inner) in asked(ask) {
    field = "{place}{name}."
    if known.has(field) {
      _ = tree.put(name, answer(known, field, inner, edit missing))
    } else {
      missing.add(field.split('.').filter(step => not step.starts_with("[")).join("."))
    }
  }

  tree
}

test "a view and its missing fields are the model's" (replies: List<Sent>, id: Id, ask: Ask) {
  var tables = node_tables(:newer), known = Facts(), disputes = List<Dispute>()
  for sent in replies {
    record(edit known, sent, :newer, edit disputes)
    _ = tables.add(:entity("node"), sent_tree(sent, false).json())
  }

  var missing = Set<Text>()
  expected = answer(known, "node {id.name}.", ask, edit missing)
  result = tables.rebuild(:ref(Ref("node", id.name)), View.parse(view_text(ask)))
  expect result.value == expected

  var listed = List<Text>()
  for each in result.missing {
    for path in each.paths { listed.push("{try each.ref}.{path.join(".")}.") }
  }

  expect listed.sorted() == missing.keys().sorted()
}
