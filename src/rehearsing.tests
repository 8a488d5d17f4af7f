import json
import random { Rng }
import tasks
import ./schemas { EntityType }
import ./splitting
import /tests/byte_sums { disagreement_bytes }

// Most values have the kind that their depth suggests, so that copies often agree and fill each
// other's gaps, in lists too, before one of them disagrees.
fn draw_value(edit rng: Rng, depth: Int) -> Text {
  if rng.chance(0.05) {
    return ["null", "1.0", `"1"`, "22", "[]", `{}`][rng.below(6)]
  }

  match depth {
    0 => "1"
    2 | 4 => "[{draw_value(edit rng, depth - 1)},{draw_value(edit rng, depth - 2)}]"
    else => "\{{draw_fields(edit rng, depth - 1).join(",")}}"
  }
}

fn draw_fields(edit rng: Rng, depth: Int) -> List<Text> {
  names = ["a", "bb", "id"].filter(_ => rng.chance(0.5))
  names.map(name => "\"{name}\":{draw_value(edit rng, depth)}")
}

fn draw_user(edit rng: Rng) -> Text {
  ids = ["1", `"1"`, "20"]
  json.object()
    .raw("id", ids[rng.below(3)])
    .raw("friend", ids[rng.below(3)])
    .raw(["a", "b"][rng.below(2)], draw_value(edit rng, 5))
    .finish()
}

fn copies_in(schema: Schema, reply: Str) -> List<EntityCopy> {
  splitting.split(schema, :entity("user"), json.parse(reply).root(), values.max_nesting).copies
}

test "a rehearsal counts exactly the disagreements that merging then returns" (
  seed: Int,
  winner: Winner,
) {
  schema = Schema([EntityType { name: "user", nests: [("friend", :entity("user"))] }])
  var rng = random.new(seed), rows = Rows.new()
  for _ in 0..3 {
    reply = "[{List.filled_by(rng.below(12), _ => draw_user(edit rng)).join(",")}]"
    copies = copies_in(schema, reply)
    before = copy rows
    found = rows.add_all(schema, copies, winner, false)
    bytes = found.sum(each => disagreement_bytes(each))
    expect check_disagreements_fit(schema, before, copies, winner, bytes, false) succeeds
    if bytes > 0 {
      expect check_disagreements_fit(schema, before, copies, winner, bytes - 1, false) fails
    }
  }
}

test "a refusal doesn't copy the keys of a large stored list" {
  (extent, starts_over) = each((keying.Extent.whole, false), (keying.Extent.paged, true))
  keyed_lists: List<keying.KeyedList> = [keying.KeyedList { path: ["a"], key: :item, extent }]
  schema = Schema([EntityType { name: "user", keyed_lists }])
  var rows = Rows.new()
  _ = rows.add_all(
    schema,
    user_with(schema, List.filled_by(1_000, n => "{n}" + "x".repeat(5_000))),
    :newer,
    false,
  )

  copies = user_with(schema, [])
  tasks.isolated(limits: tasks.Limits { memory: 1_000_000 }, () => {
    expect check_disagreements_fit(schema, rows, copies, :newer, 100_000, starts_over) fails
  })
}

fn user_with(schema: Schema, words: List<Text>) -> List<EntityCopy> {
  reply = json.object().put("id", 1).put("a", words).finish()
  copies_in(schema, reply)
}
