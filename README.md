# entities

A server's replies may embed the same author in twenty places, each time with different fields. This
package stores each such entity once, in a table for its type. It combines the partial copies, and
tells you where they disagree. You can then rebuild any nested view, and it lists the fields that you
still have to fetch. It works in memory, and does no fetching itself.

## A first program
Make a program, and add this package to it.

```sh
stet new blog tool empty
cd blog
stet add PATH/TO/THIS/FOLDER local/entities
```

Put this in src/main.stet, and run it with `stet run`. It describes two types, adds two replies, and
rebuilds a view of the post.

```stet
import local/entities { EntityType, Schema, Tables, View }

fn main() {
  var tables = Tables(Schema([
    EntityType { name: "user" },
    EntityType { name: "post", nests: [("author", :entity("user"))] },
  ]))

  post = tables.add(:entity("post"), `{"id":1,"author":{"id":7,"name":"Ann","city":"Oslo"}}`).root

  added = tables.add(:entity("user"), `[{"id":7,"city":"Rome"}]`)
  for disagreement in added.disagreements { Console.print("{disagreement}") }

  page = tables.rebuild(post, View.parse(`author { name city email }`))
  Console.print(page.value.json())
  for missing in page.missing { Console.print("fetch {missing}") }
}
```
```text
user 7: city was "Oslo", and then "Rome"
{"author":{"name":"Ann","city":"Rome"}}
fetch user 7: email
```

demo/main.stet goes on to supply what's missing. Read [Limits and warnings](#limits-and-warnings)
before you ship, and above all if you build for WebAssembly or take input from strangers.

## The calls
| Call | What it does |
|-|-|
| `Tables(schema)` | Makes empty tables. Where copies disagree the newer value wins, or with `Tables(schema, :older)` the older. |
| `add(shape, reply)` | Stores a reply's entities. Returns the `disagreements`, and the `root`, which is the reply with references in their place. If it can't identify an entity, it refuses the whole reply with a `ReplyError` that has the path. A refused reply changes nothing. |
| `add_node(shape, node)` | Does the same for parsed JSON, such as `doc.at("data")`. |
| `rebuild(root, view)` | Returns a `json.Tree` as `value`, and the `missing` fields by entity. `root` comes from `add`, or is one entity, as in `:ref(Ref("user", "7"))`. |
| `get(ref)` | Returns an entity's fields. Name it by `Ref("user", "7")`, or `Ref.of_parts("repo", ["acme", "site"])` if it has several identifier fields. |
| `refs(type_name)` | Lists a table's entities. |

## Describing entities
An `EntityType` has a `name`, its `id_fields` (`["id"]` unless you say otherwise), and its `nests`,
which pair each field that holds entities with a `Shape`. All other fields are plain data.

| Shape | What's there |
|-|-|
| `:entity("user")` | A user, or just a user's identifier |
| `:object([("node", shape)])` | A plain object, such as an envelope, with entities under some fields |
| `:each_field(shape)` | An object that's used as a dictionary |
| `:one_of(["post", "photo"])` | One of several types. Give each a tag, as in `tag: Tag { field: "kind", values: ["Post"] }` |

Lists need no mention, since a shape applies to each of their items. A null is allowed anywhere,
except as a keyed list's item or key. `7`, `7.0` and `"7"` are one identifier, and its first spelling
stays with either winner. Outside an entity's own identifier fields, `7` and `"7"` disagree.

## Writing a view
| View | What it asks for |
|-|-|
| `title tags` | Those fields. An entity in one comes as just its identifier, such as `{"id":7}`. |
| `author { name }` | Fields of an entity or a plain object, or of each one in a list |
| `*` | Every other field that's known. It can take braces too. |
| `body replies ^` | The braces that the `^` is in, over again, to any depth. `^^` repeats those around them, and so on. |
| `* ^` | Everything that can be reached |
| `photo:url` | A field of one type only |
| `"first name"` | A name with unusual characters, as a JSON string |

A missing field is left out of the value, and is never filled with a null. If `author` itself is
missing, only `author` is listed, since nobody knows yet whose `name` is needed. So fetch what's
listed, add it, and rebuild. A server may never send a field, so ask just once for each field and each
page, and stop when there's nothing new to ask for. Don't stop because the missing list hasn't
changed, since it's the same from one page to the next.

Cycles end because a part of a view that repeats writes each entity in full just once for each of its
pairs of braces, as near to its start as it can. Everywhere else it writes the identifier. The part
starts afresh at each entity that it comes to first, such as each one in a root list or an envelope.
So `* ^` on a list of entities that all reach each other writes all of them under each item. Any other
braces write an entity in full each time.

## Keyed lists and pages
An `EntityType` can name its `keyed_lists`. Items with the same key are combined field by field,
wherever they stand, and a paged list grows with each page. This fetches a post's comments from the
first page to the last.

```stet
import json
import local/entities { EntityType, KeyedList, Ref, Schema, Tables, View }

// Stands in for the server.
table fetch(cursor: Str) -> Str {
  ""   => `{"id":1,"comments":[1,2],"has_more":true,"next":"b"}`
  "b"  => `{"id":1,"comments":[3],"has_more":true,"next":"c"}`
  else => `{"id":1,"comments":[4],"has_more":false}`
}

fn main() {
  var tables = Tables(Schema([
    EntityType { name: "comment" },
    EntityType {
      name: "post",
      nests: [("comments", :entity("comment"))],
      keyed_lists: [
        KeyedList { path: ["comments"], key: :item, extent: :paged, flag: ["has_more"] },
      ],
    },
  ]))

  // No page is asked for twice, even if the list is still missing after the last.
  post = Ref("post", "1")
  var cursor = "", asked = Set<Text>()
  while asked.add(cursor) {
    reply = fetch(cursor)
    _ = tables.add(:entity("post"), reply)
    thread = tables.rebuild(:ref(post), View.parse("comments"))
    Console.print(thread.value.json())
    if not thread.missing.any(each => each.ref == post and each.paths.has(["comments"])) { break }
    cursor = json.parse(reply).at("next").as_text() else break
  }
}
```
```text
{"comments":[{"id":1},{"id":2}]}
{"comments":[{"id":1},{"id":2},{"id":3}]}
{"comments":[{"id":1},{"id":2},{"id":3},{"id":4}]}
```

| In a `KeyedList` | What it means |
|-|-|
| `path: ["page", "edges"]` | The list is there in its entity. The path goes only through plain objects, and can't be at or inside another keyed list. |
| `key: :item` | Each item is its own key. |
| `key: :field("name")` | Each item is a plain object, with its key in that field. |
| `extent: :whole` | Each copy has all the items. |
| `extent: :paged` | A copy has only some. |
| `extent: :paged_with_total(["count"])` | The same, and the entity has their number at that path, as in importers/paging_by_total.stet. |
| `flag: ["has_more"]` | The entity has `true` at that path while there are more pages. A whole list can't have a flag. |

**A key** is an entity, or anything that could be an identifier. Its spellings agree, and the first
stays. An item with no key, or with the key of an earlier item in its copy, refuses the reply. So does
anything but a list or a null at the list's own path, such as `"comments":5`, with the problem
`:not_a_list`. A disagreement inside an item has the item's `key`.

**A whole list** has one disagreement, with both lists, if two copies differ in their keys or their
order. That comes before any inside the items. The winner decides which items stay, and their order,
and each that stays is still combined with its match.

**Pages** add up with either winner, and stored items keep their order. New items that begin a page go
just before its first stored item, or at the end if it has none. Any other new item goes right after
the one before it in its page. To drop deleted items, call `add(shape, reply, starts_over: true)`,
which counts that reply's paged lists as whole.

**A list is listed as missing** while its stored flag is `true`, or it has fewer items than its total.
The value still has the known items. The view needn't ask for the flag, and if it doesn't, the flag is
never listed. A total that's unknown or isn't a number lists nothing, and nor does a flag that's
unknown or is anything else, such as `"true"` or `1`. A flag is stored like any other field, so a copy
that omits it leaves it alone, and a change is a disagreement.

## Limits and warnings
### Where "never erases" stops
A field that a copy omits stays, in an entity and in its plain objects at any depth. It can only go
along with a value around it that loses a disagreement, which is reported with both whole values.
- A plain object or a list can lose to something that isn't one, such as a null.
- A whole keyed list can lose to one that lacks an item. Only that item goes.
- Two lists that aren't keyed are combined by position only if they're equally long, and no two values
  at the same place differ. Otherwise the winner replaces the other whole, and gains nothing from it.

So after `"labels":[{"name":"bug","color":"red"},{"name":"ui","n":1}]`, a copy with
`"labels":[{"name":"bug"},{"name":"ui","n":2}]` drops the color, because `n` differs. To keep such
fields, key the list, here by `:field("name")`. Do that too if a server may reorder the items, since
`[{"name":"bug"},{"name":"ui"}]` and `[{"color":"blue"},{"color":"red"}]` pair with no disagreement.

### Depth
Replies, views and rebuilt values may be about 1,000 levels deep, as native code or JavaScript. A chain
such as `"friends":[2]` takes two levels for each entity. Past the limit, `add` fails with a
`json.Error`, `add_node` with a `ReplyError` of `:too_deep`, `View.parse` with a `scan.ParseError`, and
`rebuild` with `RebuildError.too_deep`.

**As WebAssembly, set `max_depth` to 200,** since 1,000 levels don't fit on the stack there, and would
end your program. Pass it in both places: `Tables(schema, max_depth: 200)` and
`View.parse(text, max_depth: 200)`. That's safe in development and optimized builds. `max_depth` can
be from 1 to 1,000. As JavaScript, 1,000 levels take up to three quarters of Node's stack, so lower it
there too if your engine has less.

### Memory and time
**Small tables can unfold into a huge value or a huge missing list.** So `rebuild` fails with
`too_large` once those, and the work of building them, would take about 1 GiB. Pass `max_bytes` to
change that. It's an estimate of memory, so if strangers write the views, lower it and limit their
length too. At worst, the time grows as `max_bytes` times the view's length, except that a total of
very many digits may slow each rebuild of its list. A rebuild is also `too_large` if it would look up
identifiers of over 128 bytes too often, even though the view leaves them out.

**Disagreements can be far larger than their reply.** Each copy that disagrees is reported, with its
entity, the whole path and both whole values, and nothing is ever shortened. So `add` and `add_node`
take a `max_bytes` too, with the same default. Past that, they fail with `DisagreementsTooLarge` before
they build any. The estimate can be about twice what the disagreements really take. Here `max_bytes`
doesn't limit time, and a stored number of very many digits may slow each later copy of its field.

**A reply can take about 200 times its length in memory.** Neither it nor the tables count toward
`max_bytes`, so limit its length yourself.

### Paging
- Add pages that don't overlap in their own order. A preview, such as the latest comment, that's added
  before the pages can put them out of order.
- A short list can pass for complete after a null between pages, a deletion during paging, or a total
  that grows under the older winner.
- A list that's short of its total stays missing, even if its flag is `false`. If a server's total
  counts items that it never sends, describe only the flag.
- With `:older`, a flag stays `true`, so its list is still missing after the last page. Page by a flag
  with the newer winner, or stop by the reply itself.
- Adding an early page again makes its flag `true` again, though the list has every item. Add the last
  page again, or leave the flag out of the early one.
- Starting over applies to every paged list in that reply, even another entity's, and keeps any flag
  that the reply omits. With `:older` it reports the difference, but the stored items stay.
- One null as a keyed list's item or key refuses the whole reply.
- Rebuilding after every page, as the example does, takes quadratic time. Adding a page doesn't get
  slower as the list grows, unless it puts a new item before a stored one. Any other copy of a keyed
  list may take time in proportion to the two lists.

### Releasing
A program with no claims of its own is released without repeating the package's proofs. One that has
any claim, even about something else, repeats some of them, so its first release takes a minute or so.
A program with `must not panic` or `must terminate` can't be released with this package, but
`must only panic explicitly` is fine.

## What's proved
The proofs are about calls that return, so they don't rule out a panic. They take the `Schema` as
given, so it's only tested that it holds what you described.

**Adding** is proved from the point where a reply's copies have been found.
- A reply that can be parsed and split into copies is accepted, or else fails with
  `DisagreementsTooLarge`. It never fails so if it holds no keyed list, and contradicts neither itself
  nor the tables. A reply that's refused, for any reason, changes nothing.
- The tables get a row for each entity that's found, and for no other, and `refs` lists each once. No
  call removes an entity or one of its own fields.
- An entity's identifier fields keep their first spelling, and no disagreement is about one.

The next five rules leave out keyed lists, all that's in them, and later spellings of an identifier.
- Nothing is lost silently. Each value that was stored or is in a copy, at any depth, ends up at the
  same place in the tables, or else on the losing side of a disagreement that the call returns. Two
  spellings of a number count as one value.
- Nothing gets into the tables unless a copy gave it, for that entity and at that place.
- If only the stored row or one copy gives a field, the tables have exactly that value. If the first
  two that give it disagree, you get both values, and unless a third gives it, the winner's stays. This
  covers fields of plain objects too, unless the row or a copy has a list, a null or another
  scalar on the way there.
- All that the newest copy says is in the tables. With `:older`, that's so of the stored row, or else
  of the first copy.
- Each disagreement is real. Its newer value is a copy's, its older value is made of what was said at
  that place, and the two differ somewhere.

**Keyed lists** are proved only in the two functions that combine a copy with the stored list. It's
only tested that `add` picks the right one, and gives it unique keys and a correct index.
- The combined list holds no key twice. A whole list has the winner's keys, in the winner's order.
- A page never removes or reorders the stored items, and each of its own keys is then in the list.
- An item that stays keeps its key's spelling, and each field that its match omits, in plain objects
  at any depth. One with no match is unchanged.

**Rebuilding** always ends, and so does reading a view. The rest is proved of a rebuild that succeeds,
starting from the parsed view.
- Nothing is invented. All that's in the value is at the same place in the root or the tables, and
  each list has all its stored items. An entity with no row counts as `{}`.
- The value has a field just if it's asked for and known, except that an entity in a repeating part
  may have just its identifier and tag.
- Each field that's asked for and isn't known is listed as missing. So is each paged list that's asked
  for and is short of its total, and each list in the value whose stored flag is `true`.
- Nothing else is listed, except perhaps an identifier field that isn't known, and nothing is listed
  twice. The list fits in `max_bytes`, counting each path as its names and 128 bytes.

Behind a `^`, the missing list is complete only by a rule that's **checked on every call**: a repeating
part has to write each entity that it comes to. If a bug broke that, `rebuild` would panic.

## What's only tested
Everything else is only tested, much of it by comparing the package with plain models on generated
replies and views. These are the main things.

**In adding,** tests check finding a reply's entities, working out their identifiers and keys, and
which descriptions and replies are refused. They check the order of fields, that other numbers keep
their first spelling, and that a copy gets at most one disagreement for a field. Once a field has
three values in one call, only tests say which two a disagreement pairs, and which stays if the
winner omits it.

**In keyed lists,** tests check where a page's new items go, what an item gains from a copy, that
nothing is invented, and that each disagreement is reported. They also check that only a list or a
null is stored there, that a total is compared rightly, and that a flag changes nothing but the
missing list.

**In rebuilding,** tests check that a view's text is read as it's meant, and that a rebuild within
the limits succeeds, so that a cycle ends with a value. They check that a repeating part writes each
entity just once, at its nearest place.

**The limits** on depth, memory and time are tested too, with depth as JavaScript and WebAssembly as
well. A reply is refused as too large just if the estimate of its disagreements is over `max_bytes`,
to the byte. On generated tables and views, a rebuild's real memory stays under three times its
`max_bytes`. Adding and rebuilding 200,000 comments takes a second or two, and adding 10,000 pages of
20 takes less. The tests also release the examples above, and other programs that import the package,
for all three targets.

To work on the package itself, start with AGENTS.md.
