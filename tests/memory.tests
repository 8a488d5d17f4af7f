// Holds rebuilds to the memory that they really take, as the runtime counts it. limits.tests only
// sees what the budget was told about.

import entities { EntityType, RebuildError, Ref, Schema, Shape, Tables, Value, View }
import json
import tasks
import ./helpers { absent_fields, blog, rebuilt, staff }

// Returns false if the rebuild is refused as too large. Either way, the test fails if it takes
// three times `max_bytes`.
fn fits_in(max_bytes: Size, tables: Tables, root: Value, view_text: Str) -> Bool {
  view = View.parse(view_text)
  tasks.isolated(limits: tasks.Limits { memory: 3 * max_bytes }, () => {
    _ = tables.rebuild(root, view, max_bytes) catch RebuildError(:too_large(_)) { return false }
    true
  })
}

fn nested(block: Str, depth: Size) -> Text { "{block} \{".repeat(depth) + "}".repeat(depth) }

test "a long identifier isn't held once for each level" {
  var tables = blog()
  id = json.quote("x".repeat(100_000))
  root = tables.add(:entity("user"), "\{\"id\":{id},\"friends\":{id}}").root
  expect fits_in(1_000_000, tables, root, nested("friends", 400))
}

fn own_friend(edit tables: Tables, id: Str) -> Value {
  tables.add(:entity("user"), "\{\"id\":\"{id}\",\"boss\":null,\"friends\":\"{id}\"}").root
}

test "a long identifier isn't held for free by each repeating part that starts at it" {
  var tables = staff()
  view = nested("boss ^ friends", 990)
  long = own_friend(edit tables, "x".repeat(1_000_000))
  expect not fits_in(1_000_000, tables, long, view)

  short = own_friend(edit tables, "x")
  expect fits_in(1_000_000, tables, short, view)
  expect rebuilt(tables, short, view)
    == [`{"boss":null,"friends":`.repeat(990) + `{}` + "}".repeat(990)]
}

test "room for a long list isn't taken at each level" {
  var tables = blog()
  friends = json.encode(List.filled(5_000, 1))
  root = tables.add(:entity("user"), "\{\"id\":1,\"friends\":{friends}}").root
  expect not fits_in(1_000_000, tables, root, nested("friends", 400))
}

test "absent fields count for as long as their level holds them" {
  var tables = blog()
  for id in 0..31 {
    _ = tables.add(:entity("user"), "\{\"id\":{id},\"friends\":{(id + 1) % 31}}")
  }

  block = "{absent_fields(150)} friends "
  view = "{block}\{".repeat(31) + block + "^".repeat(32) + "}".repeat(31)
  expect not fits_in(1_200_000, tables, :ref(Ref("user", "0")), view)
}

// Users stand in a ring, and each links to the next. Any of these parts can be made large.
type Part =
  | identifier
  | link_name
  | text
  | row
  | list_of_links
  | absent_before
  | absent_after
  | fields_of_another_type

table Layout   | users: Size | blocks: Size {
  one_user     | 1           | 200
  one_block    | 200         | 1
  some_of_both | 15          | 16
}

// The last block may repeat the first, and each may be a repeating part of its own.
type Ring {
  large: Set<Part>,
  layout: Layout,
  has_wrappers: Bool,
  has_star: Bool,
  repeats: Bool,
  repeats_each_block: Bool,
}

fn Ring.size_of(self, part: Part, size: Size) -> Size {
  if @large.has(part) { size } else { 0 }
}

fn Ring.link(self) -> Text { "next" + "x".repeat(@size_of(:link_name, 5_000)) }

fn Ring.id(self, user: Int) -> Text {
  "{user % @layout.users}" + "x".repeat(@size_of(:identifier, 50_000))
}

fn Ring.tables(self) -> Tables {
  shape: Shape = if @has_wrappers { :each_field(:entity("user")) } else { :entity("user") }
  var tables = Tables(Schema([
    EntityType { name: "user", nests: [(@link(), shape)] },
    EntityType { name: "post" },
  ]))

  for user in 0..@layout.users {
    links = "[{json.quote(@id(user + 1))}{",null".repeat(@size_of(:list_of_links, 200))}]"
    row = json.object()
      .put("id", @id(user))
      .raw(@link(), if @has_wrappers { "\{\"to\":{links}}" } else { links })
      .put("text", "x".repeat(@size_of(:text, 5_000)))
      .finish()
    fields = List.filled_by(@size_of(:row, 60), n => ",\"known{n}\":null").join("")
    _ = tables.add(:entity("user"), row.trim_suffix("}") + fields + "}")
  }

  tables
}

// Returns the names for a part, each beginning with `prefix`.
fn Ring.names(self, part: Part, prefix: Str) -> Text {
  List.filled_by(@size_of(part, 60), n => " {prefix}{n} ").join("")
}

// The blocks are inside each other.
fn Ring.view(self) -> Text {
  block = @names(:absent_before, "before")
    + @names(:fields_of_another_type, "post:other")
    + (if @repeats_each_block { "boss ^ " } else { "" })
    + (if @has_star { "* " } else { "text " })
    + @link()
    + (if @has_wrappers { " \{ to " } else { " " })
  ending = (if @has_wrappers { " }" } else { "" }) + @names(:absent_after, "after")
  levels = @layout.blocks * (if @has_wrappers { 2 } else { 1 })
  "{block}\{".repeat(@layout.blocks - 1)
    + "{block}{"^".repeat(if @repeats { levels } else { 0 })}{ending}"
    + "}{ending}".repeat(@layout.blocks - 1)
}

type Limit = Size where 100_000 <= it <= 1_000_000

test "whatever is large in the tables or the view, a rebuild keeps near max_bytes" (
  ring: Ring,
  max_bytes: Limit,
) {
  _ = fits_in(max_bytes, ring.tables(), :ref(Ref("user", ring.id(0))), ring.view())
}

// Each of these is in a row, and is thirty times the limit by itself. LONG and WIDE are filled in.
table Piece    | fields: Str {
  identifier   | `"id":"LONG"`
  friend       | `"id":1,"friends":"LONG"`
  text         | `"id":1,"a":"LONG"`
  number       | `"id":1,"a":LONG`
  name         | `"id":1,"LONG":0`
  inner_name   | `"id":1,"a":{"LONG":0}`
  row          | `"id":1,WIDE`
  inner_object | `"id":1,"a":{WIDE}`
}

test "a rebuild doesn't copy anything that's far over max_bytes by itself" {
  var tables = staff()
  wide = List.filled_by(5_000, n => "\"f{n}\":0").join(",")
  fields = each(Piece.all).fields.replace("LONG", "1".repeat(600_000)).replace("WIDE", wide)
  root = tables.add(:entity("user"), "\{{fields}}").root
  for view in ["*", "* ^", "friends ^ *"] { expect not fits_in(20_000, tables, root, view) }
  for view in ["a", "absent", "friends ^", `* { absent }`] {
    _ = fits_in(20_000, tables, root, view)
  }
}
