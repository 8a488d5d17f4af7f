// Compares keyed lists with a plain model, which searches for every key and inserts one item at a
// time.

import entities {
  Disagreement, DisagreementsTooLarge, Path, Rebuilt, Ref, ReplyError, Tables, Value, View, Winner,
}
import json
import random { Rng }
import ./byte_sums { disagreement_bytes }
import ./helpers { keyed_blog }
import ./samples { one_of }

fn draw_data(edit rng: Rng) -> Text {
  one_of(edit rng, [
    "1",
    "1",
    "1.0",
    "3",
    "5",
    "null",
    `{"a":1}`,
    `{"a":2}`,
    `[{"a":1}]`,
    `[{"b":1}]`,
  ])
}

// Each of the `optional` fields may be left out.
fn draw_object(edit rng: Rng, needed: List<(Text, Text)>, optional: List<(Text, Text)>) -> Text {
  var fields = needed + optional.filter(_ => rng.chance(0.6))
  rng.shuffle(edit fields)
  "\{{fields.map(((name, value)) => "\"{name}\":{value}").join(",")}}"
}

fn draw_list(edit rng: Rng, key_field: Text?) -> Text {
  if rng.chance(0.1) { return "null" }
  if rng.chance(0.1) {
    return one_of(edit rng, ["1", `"1"`, "true", `{}`, `{"id":1,"name":1,"node":1}`])
  }

  numbers: List<Int> = [1, 2, 3, 4, 5, 6, 77, 888]
  keys: List<Int> = if rng.chance(0.3) { [1, 2] } else { rng.sample(numbers, rng.below(6)) }
  items = keys.map(number => {
    key = one_of(edit rng, ["{number}", "{number}.0", "\"{number}\""])
    name = key_field else return key
    draw_object(
      edit rng,
      [(name, key)],
      [("a", draw_data(edit rng)), ("words", draw_data(edit rng))],
    )
  })

  "[{items.join(",")}]"
}

fn draw_flag(edit rng: Rng) -> Text {
  one_of(edit rng, ["true", "true", "true", "false", "false", "null", `"true"`, "1", "[true]"])
}

fn draw_any_post(edit rng: Rng) -> Text {
  info = draw_object(edit rng, [], [("next", draw_flag(edit rng))])
  page = draw_object(
    edit rng,
    [],
    [
      ("edges", draw_list(edit rng, "node")),
      ("total", draw_data(edit rng)),
      ("info", if rng.chance(0.2) { one_of(edit rng, ["null", "[{info}]"]) } else { info }),
    ],
  )
  draw_object(
    edit rng,
    [("id", one_of(edit rng, ["1", "1", "2"]))],
    [
      ("labels", draw_list(edit rng, "name")),
      ("comments", draw_list(edit rng, none)),
      ("count", draw_data(edit rng)),
      ("has_more", draw_flag(edit rng)),
      ("words", draw_list(edit rng, none)),
      ("page", if rng.chance(0.2) { one_of(edit rng, ["null", "[{page}]"]) } else { page }),
    ],
  )
}

// The lists of `keyed_blog`.
table Keyed | path: Str    | key_field: Str? | is_paged: Bool {
  labels    | "labels"     | "name"          | false
  comments  | "comments"   | none            | true
  edges     | "page.edges" | "node"          | true
  words     | "words"      | none            | true
}

// Lists the keyed lists' paths at which a post has something other than a list or a null.
fn stray_paths(post: json.Node) -> List<Text> {
  Keyed.all.filter_map(list => {
    var node = post
    for name in list.path.split('.') { node = node.at(name) }
    if node.value() is :missing | :null | :list(_) { none } else { copy list.path }
  })
}

// Draws a post that isn't refused.
fn draw_post(edit rng: Rng) -> Text {
  loop {
    post = draw_any_post(edit rng)
    if stray_paths(json.parse(post).root()).is_empty() { return post }
  }
}

fn Keyed.spelling(self, item: Value) -> Value {
  if @key_field is some(name) and item is :object(fields) { fields[name] } else { item }
}

fn Keyed.key(self, item: Value) -> Text { "{@spelling(item)}".replace(`"`, "").replace(".0", "") }

fn Keyed.find(self, items: [Value], item: Value) -> Int? {
  items.find_where(other => @key(other) == @key(item))
}

type Model { winner: Winner, starts_over: Bool, found: List<Disagreement> = [] }
data Place { ref: Ref, path: Path = [], key: Value? = none, is_in_list: Bool = false }

fn Model.dispute(edit self, older: Value, newer: Value, at: Place) -> Value {
  @found.push(Disagreement { ref: at.ref, path: at.path, key: at.key, older, newer })
  if @winner is :newer { newer } else { older }
}

fn Model.merge(edit self, older: Value, newer: Value, at: Place) -> Value {
  match (older, newer) {
    (:object(known), :object(given)) => {
      var fields = known
      for name, value in given {
        inside = Place { ..at, path: at.path + [name] }
        fields[name] = if known.has(name) { @merge(known[name], value, inside) } else { value }
      }

      return :object(fields)
    }
    (:list(known), :list(given)) => {
      if not at.is_in_list
          and Keyed.all.first_where(list => list.path == at.path.join(".")) is some(list) {
        return :list(@merge_keyed(list, known, given, at))
      }

      if known.size == given.size {
        var trial = Model { ..self, found: [] }
        inside = Place { ..at, is_in_list: true }
        items = List.filled_by(known.size, index => trial.merge(known[index], given[index], inside))
        if trial.found.is_empty() { return :list(items) }
      }
    }
    else => if "{older}".trim_suffix(".0") == "{newer}".trim_suffix(".0") { return older }
  }

  @dispute(older, newer, at)
}

fn Model.merge_keyed(
  edit self,
  list: Keyed,
  known: List<Value>,
  given: List<Value>,
  at: Place,
) -> List<Value> {
  is_whole = @starts_over or not list.is_paged
  var items = known
  if is_whole and known.map(item => list.key(item)) != given.map(item => list.key(item)) {
    _ = @dispute(:list(known), :list(given), at)
    if @winner is :newer { items = given }
  }

  for index, item in given {
    if list.find(known, item) is some(position) {
      items[list.find(items, item) else panic("a key that both lists have stays")] =
        @merge_item(list, known[position], item, at)
    } else if not is_whole {
      position = if index == 0 {
        given.filter_map(later => list.find(items, later)).first() else items.size
      } else {
        1 + (list.find(items, given[index - 1]) else panic("the one before it has been added"))
      }

      items.insert(position, item)
    }
  }

  items
}

fn Model.merge_item(edit self, list: Keyed, older: Value, take newer: Value, at: Place) -> Value {
  name = list.key_field else return older
  key = list.spelling(older)
  if edit newer is :object(fields) { fields[name] = key }
  @merge(older, newer, Place { ..at, key, is_in_list: true })
}

fn posts(tables: Tables) -> Map<Ref, Value> {
  Map.of(
    tables.refs("post"),
    ref => (ref, Value.object(tables.get(ref) else panic("a listed entity has a row"))),
  )
}

// As text, the order of fields is compared too.
fn lines(rows: Map<Ref, Value>) -> List<Text> { rows.map((_, row) => "{row}") }

test "the lists, the disagreements and the bytes that they need are the model's" (
  seed: Int,
  winner: Winner,
) {
  var rng = random.new(seed), tables = keyed_blog(winner), rows = Map<Ref, Value>()
  for _ in 0..6 {
    before = lines(rows)
    starts_over = rng.chance(0.25)
    var model = Model { winner, starts_over }
    copies = List.filled_by(1 + rng.below(5), _ => draw_post(edit rng))
    for sent in copies {
      var alone = keyed_blog()
      _ = alone.add(:entity("post"), sent)
      for ref, post in posts(alone) {
        rows[ref] = if rows.has(ref) { model.merge(rows[ref], post, Place { ref }) } else { post }
      }
    }

    reply = "[{copies.join(",")}]"
    bytes = model.found.sum(each => disagreement_bytes(each))
    if bytes > 0 {
      expect tables.add(
        :entity("post"),
        reply,
        bytes - 1,
        starts_over,
      ) fails DisagreementsTooLarge { .. }
      expect lines(posts(tables)) == before
    }

    expect tables.add(:entity("post"), reply, bytes, starts_over).disagreements == model.found
    expect lines(posts(tables)) == lines(rows)
  }
}

test "whatever is sent, a keyed list's path only ever holds a list or a null" (
  seed: Int,
  winner: Winner,
) {
  var rng = random.new(seed), tables = keyed_blog(winner)
  for _ in 0..12 {
    reply = draw_any_post(edit rng)
    strays = stray_paths(json.parse(reply).root())
    before = copy tables
    added = tables.add(:entity("post"), reply, starts_over: rng.chance(0.25)) catch ReplyError(e) {
      expect e.problem is :not_a_list and strays.has(e.path)
      expect posts(tables) == posts(before) and tables.refs("comment") == before.refs("comment")
      continue
    }

    expect stray_paths(tables.rebuild(added.root, View.parse("*")).value.root()) == []
    expect strays == []
  }
}

fn is_short(object: json.Node, list: Str, total: Str) -> Bool {
  object.at(list).value() is :list(items)
    and object.at(total).value() is :number(source)
    and source.to_float() is some(count)
    and F64(items.map(_ => 1).size) < count
}

test "just the lists that a rebuilt value shows to be short are missing from it" (
  seed: Int,
  winner: Winner,
) {
  var rng = random.new(seed), tables = keyed_blog(winner)
  for _ in 0..12 {
    added = tables.add(:entity("post"), draw_post(edit rng), starts_over: rng.chance(0.25))
    result = tables.rebuild(added.root, View.parse(one_of(edit rng, ["*", "* ^"])))
    var short = List<Text>()
    if is_short(result.value.root(), "comments", "count") { short.push("comments") }
    if is_short(result.value.at("page"), "edges", "total") { short.push("page.edges") }
    expect result.missing.flat_map(each => each.paths.map(path => path.join("."))).sorted() == short
  }
}

fn is_flagged(list: json.Node, flag: json.Node) -> Bool {
  list.value() is :list(_) and flag.value() is :bool(true)
}

fn missing_lines(result: Rebuilt) -> List<Text> {
  result.missing.flat_map(each => {
    owner = each.ref else panic("the root is an entity")
    each.paths.map(path => "{owner}: {path.join(".")}")
  })
}

test "flags change nothing but the missing list, which gains each flagged list that's held, once" (
  seed: Int,
  winner: Winner,
) {
  var rng = random.new(seed)
  var plain = keyed_blog(winner, :by_totals)
  var flagged = keyed_blog(winner, :by_both)
  for _ in 0..12 {
    reply = draw_post(edit rng)
    starts_over = rng.chance(0.25)
    added = flagged.add(:entity("post"), reply, starts_over: starts_over)
    expect added == plain.add(:entity("post"), reply, starts_over: starts_over)
    expect lines(posts(flagged)) == lines(posts(plain))
    expect flagged.refs("comment") == plain.refs("comment")

    view = View.parse(one_of(edit rng, [
      "*",
      "* ^",
      "has_more labels",
      `words comments { body }`,
      `page { edges { a } }`,
      `comments page { info { next } }`,
    ]))

    result = flagged.rebuild(added.root, view)
    unflagged = plain.rebuild(added.root, view)
    expect result.value.json() == unflagged.value.json()

    :ref(ref) = added.root else panic("the reply is a post")
    held = result.value.root()
    whole = plain.rebuild(added.root, View.parse("*")).value
    var expected = missing_lines(unflagged)
    if is_flagged(held.at("comments"), whole.at("has_more")) {
      expected.push_unique("{ref}: comments")
    }

    if is_flagged(held.at("words"), whole.at("has_more")) { expected.push_unique("{ref}: words") }
    if is_flagged(held.at("page").at("edges"), whole.at("page").at("info").at("next")) {
      expected.push_unique("{ref}: page.edges")
    }

    expect missing_lines(result).sorted() == expected.sorted()
  }
}
