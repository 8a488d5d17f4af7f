// Compares rebuilding with a plain model, on views that use all of their syntax. The model has no
// search. It writes the whole value over and over, and each time lets the entities that it has just
// come to be written in full.

import entities { Fields, Ref, Tables, Value, View }
import json { Tree }
import random { Rng }
import ./samples { draw_reply, envelope, id_field, one_of, sample_tables }

// The name may be "*". `inner` is the position of the block that the field is written with.
data Entry { name: Text, type_name: Text? = none, inner: Int? = none }
type Blocks = List<List<Entry>>

// Adds a block inside those that are `open`, and returns its text.
fn draw_block(edit rng: Rng, edit blocks: Blocks, take open: List<Int>) -> Text {
  id = blocks.size
  blocks.push([])
  open.push(id)

  var text = ""
  names: List<Text> = ["a", "links", "*", "owner", "edges", "roles", "b", "id"]
  for name in rng.sample(names, 1 + rng.below(4)) {
    type_names: List<Text?> = match if name == "*" { 0 } else { rng.below(8) } {
      1 => ["user"]
      2 => ["page", "user"]
      else => [none]
    }

    for type_name in type_names {
      text.add(if type_name is some(only) { " {only}:{name} " } else { " {name} " })
      var inner: Int? = none
      if rng.chance(0.35) {
        steps = 1 + rng.below(open.size)
        inner = open[open.size - steps]
        text.add("^".repeat(steps))
      } else if open.size < 4 and rng.chance(0.5) {
        inner = blocks.size
        text.add("\{{draw_block(edit rng, edit blocks, open)} }")
      }

      blocks[id].push(Entry { name, type_name, inner })
    }
  }

  text
}

// Lists the blocks that can be reached from one in a step or more.
fn reached_from(blocks: Blocks, start: Int) -> List<Int> {
  var reached = blocks[start].filter_map(entry => entry.inner)
  for _ in 0..blocks.size {
    reached =
      Set.of(reached + reached.flat_map(id => blocks[id].filter_map(entry => entry.inner))).keys()
  }

  reached
}

// A repeating part of the view, and the address in the value at which it was entered.
data Part { start: Text, blocks: List<Int> }

// An address is like ".links[0].owner". `field` is where that's stored, like "user 1: a.".
data Position { address: Text = "", field: Text = "the reply: ", part: Part? = none }

// One part's start, an entity and a block.
type Turn = (Text, Ref, Int)

type Model {
  tables: read Tables,
  blocks: Blocks,
  reached: List<List<Int>>,
  chosen: Map<Turn, Text> = Map(),  // The address at which each is written in full.
  offered: Map<Turn, Text> = Map(),
  missing: Set<Text> = Set(),
}

fn Model.rebuild(edit self, root: Value) -> Tree {
  loop {
    @missing.clear()
    tree = @value(root, 0, Position {})
    if @offered.size == @chosen.size { return tree }
    @chosen = @offered
  }
}

fn Model.value(edit self, value: Value, block: Int?, at: Position) -> Tree {
  match value {
    :null => :null
    :list(items) => :list(List.filled_by(items.size, index => {
      @value(items[index], block, Position { ..at, address: "{at.address}[{index}]" })
    }))
    :object(fields) => @object(fields, @entries(block, none, fields), at)
    :ref(ref) => @entity(ref, block, Position { ..at, field: "{ref}: " })
    :bool(_) | :number(_) | :text(_) => {
      _ = @object(Fields(), @entries(block, none, Fields()), at)
      json.parse("{value}").tree()
    }
  }
}

fn Model.entity(edit self, ref: Ref, block: Int?, take at: Position) -> Tree {
  fields: Fields = if @tables.get(ref) is some(row) { row } else { Fields() }
  var identifier: List<Entry> = [Entry { name: id_field(ref.type_name) }]
  if fields.has("kind") { identifier.push(Entry { name: "kind" }) }
  id = block else return @object(fields, identifier, at)

  if @reached[id].has(id) {
    part = if at.part is some(current) and current.blocks.has(id) {
      current
    } else {
      Part { start: at.address, blocks: @reached[id].filter(other => @reached[other].has(id)) }
    }

    turn = (part.start, ref, id)
    if not @offered.has(turn) { @offered[turn] = at.address }
    if @chosen.get(turn) != at.address { return @object(fields, identifier, at) }
    at.part = part
  }

  if fields.is_empty() and @blocks[id].any(entry => entry.name == "*") {
    _ = @object(fields, identifier, at)
  }

  @object(fields, @entries(id, ref.type_name, fields), at)
}

fn Model.entries(self, block: Int?, type_name: Text?, fields: Fields) -> List<Entry> {
  id = block else return fields.keys().map(name => Entry { name })
  var entries = @blocks[id].filter(
    entry => entry.name != "*" and (entry.type_name is none or entry.type_name == type_name)
  )
  star = @blocks[id].first_where(entry => entry.name == "*") else return entries
  for name in fields.keys() {
    if entries.all(entry => entry.name != name) { entries.push(Entry { name, inner: star.inner }) }
  }

  entries
}

fn Model.object(edit self, fields: Fields, entries: List<Entry>, at: Position) -> Tree {
  var tree = json.from_members([])
  for entry in entries {
    inside = Position {
      ..at,
      address: "{at.address}.{entry.name}",
      field: "{at.field}{entry.name}.",
    }

    if fields.get(entry.name) is some(value) {
      _ = tree.put(entry.name, @value(value, entry.inner, inside))
    } else {
      @missing.add(inside.field)
    }
  }

  tree
}

// No reply mentions an entity whose identifier is 4.
fn draw_ref(edit rng: Rng) -> Value {
  :ref(Ref(one_of(edit rng, ["user", "page"]), one_of(edit rng, ["1", "2", "3", "4"])))
}

test "any view, and what's missing from it, are the model's" (seed: Int) {
  var rng = random.new(seed), tables = sample_tables(:newer)
  for _ in 0..6 {
    var fields = Fields()
    fields["a"] = tables.add(envelope, draw_reply(edit rng).reply.sent.json()).root
    fields["links"] = :list([draw_ref(edit rng), draw_ref(edit rng)])
    for root in [fields["a"], fields["links"], Value.object(fields)] {
      var blocks = Blocks()
      view = draw_block(edit rng, edit blocks, [])
      reached = List.filled_by(blocks.size, id => reached_from(blocks, id))
      var model = Model { tables, blocks, reached }
      expected = model.rebuild(root)

      result = tables.rebuild(root, View.parse(view))
      listed = result.missing.flat_map(each => {
        owner = if each.ref is some(ref) { "{ref}" } else { "the reply" }
        each.paths.map(path => "{owner}: {path.join(".")}.")
      })

      // The view is compared too, so that a failure shows it.
      expect (view, result.value.json()) == (view, expected.json())
      expect (view, listed.sorted()) == (view, model.missing.keys().sorted())
    }
  }
}
