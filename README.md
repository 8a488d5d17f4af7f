# entities

Splits nested JSON replies into one table per entity type, combines partial copies of the same
entity, and rebuilds nested views on request, with a list of the fields that are still to fetch. It
works in memory, and does no fetching itself.

Add it to a program with `stet add PATH/TO/THIS/FOLDER local/entities`.

```stet
import local/entities { EntityType, Schema, Tables, View }

fn main() {
  var tables = Tables(Schema([
    EntityType { name: "user" },
    EntityType { name: "post", nests: [("author", :entity("user"))] },
  ]))

  post = tables.add(:entity("post"), `{"id":1,"author":{"id":7,"name":"Ann","city":"Oslo"}}`).root

  added = tables.add(:entity("user"), `[{"id":7,"city":"Rome"}]`)
  for disagreement in added.disagreements { Console.print("{disagreement}") }

  page = tables.rebuild(post, View.parse(`author { name city email }`))
  Console.print(page.value.json())
  for missing in page.missing { Console.print("fetch {missing}") }
}
```
```text
user 7: city was "Oslo", and then "Rome"
{"author":{"name":"Ann","city":"Rome"}}
fetch user 7: email
```

demo/main.stet goes on to supply what's missing.

## Describing entities
An `EntityType` has a `name`, its `id_fields` (`["id"]` unless you say otherwise), and its `nests`,
which pair each field that holds entities with a `Shape`. All other fields are plain data.

| Shape | What's there |
|-|-|
| `:entity("user")` | A user, or just a user's identifier |
| `:object([("node", shape)])` | A plain object, such as an envelope, with entities under some fields |
| `:each_field(shape)` | An object that's used as a dictionary |
| `:one_of(["post", "photo"])` | One of several types. Give each a tag, as in `tag: Tag { field: "kind", values: ["Post"] }` |

Lists need no mention, since a shape applies to each of their items. A null is allowed anywhere.

## The calls
| Call | What it does |
|-|-|
| `Tables(schema)` | Makes empty tables. Where copies disagree the newer value stays, or with `Tables(schema, :older)` the older. |
| `add(shape, reply)` | Stores a reply's entities. Returns the `disagreements`, and the `root`, which is the reply with references in their place. Fails with the path of an entity that it can't identify. |
| `add_node(shape, node)` | The same for parsed JSON, such as `doc.at("data")`. |
| `refs(type_name)` | Lists a table's entities. |
| `get(ref)` | Returns an entity's fields. Name it by `Ref("user", "7")`, or `Ref.of_parts("repo", ["acme", "site"])` if it has several identifier fields. |
| `rebuild(root, view)` | Returns a `json.Tree` as `value`, and the `missing` fields by entity. `root` comes from `add`, or is one entity, as in `:ref(Ref("user", "7"))`. |

## Where "never erases" stops
A field that a copy omits stays, in an entity and in its plain objects at any depth. A field can
only go along with a value around it that loses a disagreement, and that's reported with both whole
values. It happens in two ways:
- **A plain object meets something that isn't one,** such as a null.
- **Two lists differ.** Their items have no identifiers, so they're combined by position only if the
  lists are equally long, and no two values at the same place in them differ. Otherwise the winner
  replaces the other list whole, even in the items that agreed.

So after `"labels":[{"name":"bug","color":"red"},{"name":"ui","n":1}]`, a copy with
`"labels":[{"name":"bug"},{"name":"ui","n":2}]` drops the color, because `n` differs. With `:older`
the first list stays, and gains nothing from the second. To keep such fields, describe the items as
entities, here with `id_fields: ["name"]`.

## Views
| View | What it asks for |
|-|-|
| `title tags` | Those fields. An entity in one comes as just its identifier, such as `{"id":7}`. |
| `author { name }` | Fields of an entity or a plain object, or of each one in a list |
| `*` | Every other field that's known. It can take braces too. |
| `body replies ^` | The braces that the `^` is in, over again, to any depth. `^^` repeats those around them, and so on. |
| `* ^` | Everything that can be reached |
| `photo:url` | A field of one type only |
| `"first name"` | A name with unusual characters, as a JSON string |

A part of a view that repeats writes each entity in full once, as near to its start as it can, and
as an identifier everywhere else. That's how cycles end. Any other braces write it in full each time.

A missing field is left out of the value, and is never filled with a null. If `author` itself is
missing, only `author` is listed, since nobody knows yet whose `name` is needed. So fetch what's
listed, add it, and rebuild. Stop once the list no longer changes, since a server may never send a
field.

**Limits.** Replies, views and rebuilt values may be about 1,000 levels deep. Small tables can unfold
into a huge value, so `rebuild` fails once its result would take about 1 GiB. Pass `max_bytes` to
change that, and lower it if strangers write the views.

## What's proved
- The tables get a row for each entity that's found in a reply, and for no other. A table lists each
  of its rows once.
- No call removes an entity or one of its fields. A field that every copy in a reply omits keeps its
  value. When a copy is merged, that also goes for fields of nested plain objects, at any depth.
- When a merge meets a different value for one of an entity's own texts, Bools, nulls or references,
  it reports both values and keeps the one that you chose.
- A reply that's refused changes nothing.
- Reading a view always ends, and so does rebuilding, with a value or a failure.

## What's only tested
- Finding the entities in a reply, working out their identifiers, and passing them to the tables.
- Disagreements about numbers, lists and nested fields, omissions inside lists, and that every
  disagreement reaches the caller.
- That a rebuilt value holds only what replies said, and that just the absent fields are listed.
- That a cycle ends with a value, and not at a limit.

tests/model.tests compares merging and rebuilding with a plain model, on generated replies and
views. test/large.stet adds and rebuilds 200,000 comments, which takes about a second.
