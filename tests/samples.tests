// Draws replies that use every kind of shape and value. There are few identifiers, names and
// values, so that copies overlap and refer to each other.

import entities { EntityType, Ref, Schema, Shape, Tables, Tag, Winner }
import json { Tree }
import random { Rng }

const any_entity: Shape = :one_of(["user", "page"])

// Entities and the envelope of a reply all have these fields, and the plain fields a and b.
const nests: List<(Text, Shape)> = [
  ("links", any_entity),
  ("owner", :entity("user")),
  ("edges", :object([("links", any_entity)])),
  ("roles", :each_field(:entity("user"))),
]

pub const envelope: Shape = :object(nests)

pub fn id_field(type_name: Str) -> Text {
  if type_name == "user" { "id" } else { "slug" }
}

pub fn sample_tables(winner: Winner) -> Tables {
  type_names: List<Text> = ["user", "page"]
  types = type_names.map(name => {
    EntityType {
      name,
      id_fields: [id_field(name)],
      nests,
      tag: Tag { field: "kind", values: [name] },
    }
  })

  Tables(Schema(types), winner)
}

pub fn one_of(edit rng: Rng, choices: List<Text>) -> Text { choices[rng.below(choices.size)] }

// A value as it's `sent`, and `flat`, with a text such as "<user 1>" in place of each entity.
pub data Drawn { sent: Tree, flat: Tree }

// `copies` has each entity's flat fields, in the order in which the entities end.
pub data Sample { reply: Drawn, copies: List<(Ref, Tree)> }

pub fn draw_reply(edit rng: Rng) -> Sample {
  var drawer = Drawer { rng, copies: [] }
  reply = drawer.draw(:envelope, 4)
  rng = drawer.rng
  Sample { reply, copies: drawer.copies }
}

type Drawer { rng: Rng, copies: List<(Ref, Tree)> }
type Kind = plain | envelope | any_entity | user | edge | roles

fn fields_of(kind: Kind) -> List<(Text, Kind)> {
  match kind {
    :plain => [("a", :plain), ("b", :plain)]
    :edge => [("a", :plain), ("links", :any_entity)]
    :roles => [("a", :user), ("b", :user)]
    :envelope | :any_entity | :user => [
      ("a", :plain),
      ("links", :any_entity),
      ("owner", :user),
      ("edges", :edge),
      ("roles", :roles),
      ("b", :plain),
    ]
  }
}

fn Drawer.draw(edit self, kind: Kind, depth: Int) -> Drawn {
  if @rng.chance(0.05) { return Drawn { sent: :null, flat: :null } }
  if depth > 0 and @rng.chance(0.3) {
    items = List.filled_by(@rng.below(3), _ => @draw(kind, depth - 1))
    return Drawn {
      sent: :list(items.map(item => item.sent)),
      flat: :list(items.map(item => item.flat)),
    }
  }

  if kind is :any_entity | :user { return @entity(kind, depth) }
  if not @rng.chance(if kind is :plain { 0.5 } else { 0.1 }) { return @object(kind, depth) }
  scalar = json.parse(one_of(edit @rng, ["true", "false", "1", "1.0", "2", `"1"`, `"x"`])).tree()
  Drawn { sent: scalar, flat: scalar }
}

fn Drawer.object(edit self, kind: Kind, depth: Int) -> Drawn {
  var object = Drawn { sent: json.from_members([]), flat: json.from_members([]) }
  var fields = fields_of(kind)
  @rng.shuffle(edit fields)
  for (name, inner) in fields {
    if depth > 0 and @rng.chance(0.5) { object.put(name, @draw(inner, depth - 1)) }
  }

  object
}

// Where only a user belongs, it may come without its tag, or as a bare identifier.
fn Drawer.entity(edit self, kind: Kind, depth: Int) -> Drawn {
  type_name = if kind is :user { "user" } else { one_of(edit @rng, ["user", "page"]) }
  ref = Ref(type_name, one_of(edit @rng, ["1", "2", "3"]))
  id = json.parse(one_of(edit @rng, [ref.id, ref.id, "{ref.id}.0", json.quote(ref.id)])).tree()
  is_bare = kind is :user and @rng.chance(0.4)

  var object = @object(kind, if is_bare { 0 } else { depth })
  object.put(id_field(type_name), Drawn { sent: id, flat: id })
  if kind is :any_entity or (not is_bare and @rng.chance(0.5)) {
    object.put("kind", Drawn { sent: :text(type_name), flat: :text(type_name) })
  }

  @copies.push((ref, object.flat))
  Drawn { sent: if is_bare { id } else { object.sent }, flat: :text("<{ref}>") }
}

fn Drawn.put(edit self, name: Str, value: Drawn) {
  _ = @sent.put(name, value.sent)
  _ = @flat.put(name, value.flat)
}
