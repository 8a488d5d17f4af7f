# entities

Splits nested JSON replies into one table per entity type, combines partial copies of the same
entity, and rebuilds nested views on request, with a list of the fields that are still to fetch. It
works in memory, and does no fetching itself.

Add it to a program with `stet add PATH/TO/THIS/FOLDER local/entities`.

```stet
import local/entities { EntityType, Schema, Tables, View }

fn main() {
  var tables = Tables(Schema([
    EntityType { name: "user" },
    EntityType { name: "post", nests: [("author", :entity("user"))] },
  ]))

  post = tables.add(:entity("post"), `{"id":1,"author":{"id":7,"name":"Ann","city":"Oslo"}}`).root

  added = tables.add(:entity("user"), `[{"id":7,"city":"Rome"}]`)
  for disagreement in added.disagreements { Console.print("{disagreement}") }

  page = tables.rebuild(post, View.parse(`author { name city email }`))
  Console.print(page.value.json())
  for missing in page.missing { Console.print("fetch {missing}") }
}
```
```text
user 7: city was "Oslo", and then "Rome"
{"author":{"name":"Ann","city":"Rome"}}
fetch user 7: email
```

demo/main.stet goes on to supply what's missing.

## Describing entities
An `EntityType` has a `name`, its `id_fields` (`["id"]` unless you say otherwise), and its `nests`,
which pair each field that holds entities with a `Shape`. All other fields are plain data.

| Shape | What's there |
|-|-|
| `:entity("user")` | A user, or just a user's identifier |
| `:object([("node", shape)])` | A plain object, such as an envelope, with entities under some fields |
| `:each_field(shape)` | An object that's used as a dictionary |
| `:one_of(["post", "photo"])` | One of several types. Give each a tag, as in `tag: Tag { field: "kind", values: ["Post"] }` |

Lists need no mention, since a shape applies to each of their items. A null is allowed anywhere,
except as a keyed list's item or key.

`7`, `7.0` and `"7"` are one identifier. In an entity's own identifier fields they agree, and the
first spelling stays, with either winner. In any other field, `7` and `"7"` disagree.

## Keyed lists and pages
An `EntityType` can name its `keyed_lists`. Items with the same key are combined field by field, as
plain objects are, wherever they stand. This fetches a post's comments from the first page to the last:

```stet
import local/entities { EntityType, KeyedList, Schema, Tables, View }

const pages: List<Text> = [
  `{"id":1,"count":5,"comments":[{"id":1,"body":"a"},{"id":2,"body":"b"}]}`,
  `{"id":1,"comments":[{"id":3,"body":"c"},{"id":4,"body":"d"}]}`,
  `{"id":1,"comments":[{"id":5,"body":"e"}]}`,
]

fn main() {
  var tables = Tables(Schema([
    EntityType { name: "comment" },
    EntityType {
      name: "post",
      nests: [("comments", :entity("comment"))],
      keyed_lists: [
        KeyedList { path: ["comments"], key: :item, extent: :paged_with_total(["count"]) },
      ],
    },
  ]))

  for reply in pages {
    post = tables.add(:entity("post"), reply).root
    thread = tables.rebuild(post, View.parse(`comments { body }`))
    Console.print(thread.value.json())
    if thread.missing.is_empty() { break }
    for missing in thread.missing { Console.print("fetch {missing}") }
  }
}
```
```text
{"comments":[{"body":"a"},{"body":"b"}]}
fetch post 1: comments
{"comments":[{"body":"a"},{"body":"b"},{"body":"c"},{"body":"d"}]}
fetch post 1: comments
{"comments":[{"body":"a"},{"body":"b"},{"body":"c"},{"body":"d"},{"body":"e"}]}
```

| In a `KeyedList` | What it means |
|-|-|
| `path: ["page", "edges"]` | Where the list is in its entity. It goes only through plain objects, and can't be at or inside another keyed list. |
| `key: :item` | Each item is its own key |
| `key: :field("name")` | Each item is a plain object, with its key in that field |
| `extent: :whole` | Each copy has all the items |
| `extent: :paged` | A copy has only some |
| `extent: :paged_with_total(["page", "total"])` | The same, and the entity has their number at that path |
| `flag: ["page", "info", "next"]` | The entity has `true` at that path while there are more pages. Any paged list may have a flag, and a whole one can't. |

At a keyed list's own path, only a list or a null is accepted. Anything else, such as a count in
`"comments":5`, refuses the reply with a `ReplyError` that has its path and the problem `:not_a_list`.

**Keys.** A key is an entity, or anything that could be an identifier. Its spellings agree, and the
first stays. An item with no such key, or with the key of an earlier item in its copy, refuses the
reply. A disagreement inside an item has the item's `key`, and is shown as in
`post 1: labels.n for the key 7 was 1, and then 2`.

**Whole lists.** If two copies differ in their keys or their order, that's one disagreement, with both
lists, before any inside their items. The winner decides which items stay, and their order. Each that
stays is still combined with its match.

**Paged lists** add up with either winner, and stored items keep their order. New items that begin a
page go just before its first stored item, or at the end if it has none. Any other new item goes right
after the one before it in its page. So add pages that don't overlap in their own order.

A rebuilt list with fewer items than its total has the known items, and its path is also listed as
missing. A total that's unknown, or isn't a number, lists nothing.

To drop deleted items, call `tables.add(shape, reply, starts_over: true)`. That reply's paged lists
count as whole, so with `:older` the difference is reported, but the stored items stay.

A page that puts no new item before a stored one doesn't get slower as the list grows. Any other copy
may take time in proportion to the two lists.

## Paging by a flag
While a list's stored `flag` is `true`, a rebuilt value has the known items, and the list's path is
listed as missing. The view needn't ask for the flag, and if it doesn't, the flag is never listed.

```stet
import json
import local/entities { EntityType, KeyedList, Ref, Schema, Tables, View }

// Stands in for the server.
table fetch(cursor: Str) -> Str {
  ""   => `{"id":1,"comments":[1,2],"has_more":true,"next":"b"}`
  "b"  => `{"id":1,"comments":[3],"has_more":true,"next":"c"}`
  else => `{"id":1,"comments":[4],"has_more":false}`
}

fn main() {
  var tables = Tables(Schema([
    EntityType { name: "comment" },
    EntityType {
      name: "post",
      nests: [("comments", :entity("comment"))],
      keyed_lists: [
        KeyedList { path: ["comments"], key: :item, extent: :paged, flag: ["has_more"] },
      ],
    },
  ]))

  // No page is asked for twice, even if the list is still missing after the last.
  post = Ref("post", "1")
  var cursor = "", asked = Set<Text>()
  while asked.add(cursor) {
    reply = fetch(cursor)
    _ = tables.add(:entity("post"), reply)
    thread = tables.rebuild(:ref(post), View.parse("comments"))
    Console.print(thread.value.json())
    if not thread.missing.any(each => each.ref == post and each.paths.has(["comments"])) { break }
    cursor = json.parse(reply).at("next").as_text() else break
  }
}
```
```text
{"comments":[{"id":1},{"id":2}]}
{"comments":[{"id":1},{"id":2},{"id":3}]}
{"comments":[{"id":1},{"id":2},{"id":3},{"id":4}]}
```

Once the flag is `false`, the list drops off the missing list, unless it also has a total and is short
of that. So if a server's total counts items that it never sends, describe only the flag. A flag that's
unknown, or is anything else, such as `"true"` or `1`, counts as no flag.

The flag is stored like any other field. A copy that omits it leaves it alone, a change is a
disagreement, and the winner decides what stays. That has two limits:
- **With `:older`, a flag stays `true`,** so its list is still missing after the last page. Page by a
  flag with the newer winner, or stop by the reply itself.
- **Adding an early page again makes it `true` again,** so the list is missing again, though it has
  every item. Add the last page again, or leave the flag out of the early one.

## The calls
| Call | What it does |
|-|-|
| `Tables(schema)` | Makes empty tables. Where copies disagree the newer value stays, or with `Tables(schema, :older)` the older. As WebAssembly, also pass `max_depth: 200` (see "Limits"). |
| `add(shape, reply)` | Stores a reply's entities. Returns the `disagreements`, and the `root`, which is the reply with references in their place. Fails with the path of an entity that it can't identify, a keyed list that isn't a list or an item with no key of its own, or if the disagreements are too large. |
| `add_node(shape, node)` | The same for parsed JSON, such as `doc.at("data")`. |
| `refs(type_name)` | Lists a table's entities. |
| `get(ref)` | Returns an entity's fields. Name it by `Ref("user", "7")`, or `Ref.of_parts("repo", ["acme", "site"])` if it has several identifier fields. |
| `rebuild(root, view)` | Returns a `json.Tree` as `value`, and the `missing` fields by entity. `root` comes from `add`, or is one entity, as in `:ref(Ref("user", "7"))`. |

## Where "never erases" stops
A field that a copy omits stays, in an entity and in its plain objects at any depth. A field can
only go along with a value around it that loses a disagreement, and that's reported with both whole
values. It happens in three ways:
- **A plain object or a list meets something that isn't one,** such as a null.
- **A whole keyed list loses to one that lacks an item.** Only that item goes.
- **Two lists that aren't keyed differ.** They're combined by position only if they're equally long,
  and no two values at the same place in them differ. Otherwise the winner replaces the other list
  whole, even in the items that agreed.

So after `"labels":[{"name":"bug","color":"red"},{"name":"ui","n":1}]`, a copy with
`"labels":[{"name":"bug"},{"name":"ui","n":2}]` drops the color, because `n` differs. With `:older`
the first list stays, and gains nothing from the second. To keep such fields, describe the list as
keyed, here by `:field("name")`. Do that too if a server may reorder the items, since
`[{"name":"bug"},{"name":"ui"}]` and `[{"color":"blue"},{"color":"red"}]` don't differ anywhere, and
are paired by position with no disagreement.

## Views
| View | What it asks for |
|-|-|
| `title tags` | Those fields. An entity in one comes as just its identifier, such as `{"id":7}`. |
| `author { name }` | Fields of an entity or a plain object, or of each one in a list |
| `*` | Every other field that's known. It can take braces too. |
| `body replies ^` | The braces that the `^` is in, over again, to any depth. `^^` repeats those around them, and so on. |
| `* ^` | Everything that can be reached |
| `photo:url` | A field of one type only |
| `"first name"` | A name with unusual characters, as a JSON string |

A part of a view that repeats writes each entity in full once for each of its pairs of braces, as
near to its start as it can, and as an identifier everywhere else. That's how cycles end. It starts
afresh at each entity that it comes to first, such as each one in a root list or an envelope. So
`* ^` on a list of entities that all reach each other writes all of them under each item. Any other
braces write an entity in full each time.

A missing field is left out of the value, and is never filled with a null. If `author` itself is
missing, only `author` is listed, since nobody knows yet whose `name` is needed. So fetch what's
listed, add it, and rebuild. A server may never send a field, so ask just once for each field, and for
each page of a list, and stop when there's nothing new to ask for. Don't stop because the missing list
hasn't changed, since it's the same from one page to the next.

## Limits
**Depth.** Replies, views and rebuilt values may be about 1,000 levels deep, as native code or
JavaScript. A chain such as `"friends":[2]` takes two levels for each entity. Past the limit, `add`
fails with a `json.Error`, `add_node` with a `ReplyError` of `:too_deep`, `View.parse` with a
`scan.ParseError`, and `rebuild` with `RebuildError.too_deep`.

**As WebAssembly, set `max_depth` to 200,** since 1,000 levels don't fit on the stack there, and would
end your program. Pass it in both places: `Tables(schema, max_depth: 200)` and
`View.parse(text, max_depth: 200)`. You then get those same errors past 200 levels. That's safe in
development and optimized builds. `max_depth` can be from 1 to 1,000. As JavaScript, 1,000 levels take
about three quarters of Node's stack, so lower it there too if your engine has less.

**Rebuilding.** Small tables can unfold into a huge value or a huge missing list, so `rebuild` fails
with `too_large` once those, and the work of building them, would take about 1 GiB. Pass `max_bytes` to
change that, and lower it if strangers write the views. It's an estimate of memory, so limit the length
of their views too. At worst, the time grows as `max_bytes` times the view's length, apart from a total
of very many digits. To keep to that, a rebuild is also `too_large` if it would look up very long
identifiers too often, even though the view leaves them out. Those of up to 128 bytes never cause that.

**Adding.** Each copy that disagrees is reported, with its entity's type and identifier, the whole path
and both whole values. So the disagreements can be far larger than the reply. `add` and `add_node` take
a `max_bytes` too, with the same default. If the disagreements would take more than about that, the
call fails with `DisagreementsTooLarge { max_bytes }` before it builds any, and nothing has changed.
Neither the list nor a value in it is ever shortened. The estimate can be about twice what they really
take. The reply and the tables don't count, and a reply can take about 200 times its length in memory,
so limit its length yourself. Here `max_bytes` doesn't limit time: a stored number of very many digits
may slow each later copy of its field.

**Keyed lists and paging.**
- A short list can pass for complete after a null between pages, a deletion during paging, or a total
  that grows under the older winner.
- Starting over applies to every paged list in that reply, even another entity's, and keeps any flag
  that the reply omits.
- A preview, such as the latest comment, that's added before the pages can put them out of order.
- A null can't be a keyed list's item or key. One refuses the whole reply.
- Rebuilding after every page, as the examples above do, takes quadratic time.

**Releasing.** A program with no claims of its own is released without repeating the package's proofs.
One that has any claim, even about something else, repeats some of them, so its first release takes a
minute or so. A program with `must not panic` or `must terminate` can't be released with this package.
`must only panic explicitly` is fine.

## What's proved
The proofs are about calls that return, so they don't rule out a panic. They take the `Schema` as
given: that it holds the identifier fields, keyed lists and flags that you described is only tested.

**Adding.** These are claims on `add` and `add_node` (src/adding_rules.stet). They start from the
copies that were found in the reply. Finding those and working out their identifiers is only tested.
- A reply that can be parsed and split into copies is accepted, or else fails with
  `DisagreementsTooLarge`. One that's refused, for any reason, changes nothing.
- A reply that contradicts neither itself nor the tables is never refused as too large. For a reply
  that holds a keyed list, this is only tested. So is the limit itself.
- An entity's identifier fields keep their first spelling, and no disagreement is about one.
- The tables get a row for each entity that's found, and for no other. `refs` lists each row once.
  No call removes an entity or one of its own fields.

The next five rules leave out keyed lists and everything in them, and later spellings of an entity's
identifier. They cover the rest of each entity.
- Nothing is lost silently. Each value that was stored, or is in a copy, ends up at the same place in
  the tables, or else on the losing side of a disagreement that the call returns. That covers any
  depth, in lists too. Two spellings of a number count as one value.
- Nothing gets into the tables unless a copy gave it, for that entity and at that place.
- Omitting a field never erases it: if only the stored row or one copy gives it, the tables have
  exactly that value. If the first two that give it disagree, you get both values, and unless a third
  gives it, the winner's stays. This covers the fields of plain objects too, unless the row or a copy
  has a list, a null or another scalar on the way to the field (see "Where 'never erases' stops").
- However many copies there are, all that the newest one says is in the tables. With `:older`, that's
  so of the stored row, or else of the first copy.
- Each disagreement is real. Its newer value is a copy's, its older value is made of what was said
  at that place, and the two differ somewhere.

**Keyed lists.** These are claims on the two functions that combine a whole list or a page with the
stored list (src/matching.stet), and not on `add`. So it's only tested that `add` treats a list as
whole or paged as you asked, and that it gives those functions what they need: a key for every item,
none twice, and a correct index of the stored list.
- The combined list holds no key twice.
- An item that stays keeps its key's spelling, and each field that its match omits, in plain objects
  at any depth. One with no match is unchanged.
- A whole list ends up with the winner's keys, in the winner's order.
- A page never removes or reorders the stored items, and each of its own keys is then in the list.

**Rebuilding.** These are claims on `rebuild` (src/rebuilding_rules.stet). They start from the parsed
view, and apart from the first, they're about calls that succeed.
- Reading a view always ends, and so does rebuilding.
- Nothing is invented. All that's in the value is at the same place in the root or the tables, and
  each list has all its stored items. An entity with no row counts as `{}`.
- The value has a field just if it's asked for and known. The exception is an entity in a repeating
  part, which may have just its identifier and tag in place of those fields.
- Each field that the view asks for and that isn't known is listed as missing, however many times a
  `^` has to be followed to reach it. For a `^`, this relies on the check below.
- So is each paged list that the view asks for and that's short of its total, whatever its flag.
  Comparing the two numbers is only tested.
- So is each list in the value whose stored flag is `true`, whether or not the view asks for the flag.
- Nothing else is listed, except perhaps an entity's identifier field that isn't known. So a flag is
  only listed if it's asked for, and a list with a `false` flag only if it's short of its total.
- Nothing is listed twice.
- The missing list fits in `max_bytes`, counting each path as its names and 128 bytes.

## What's checked on every call
A repeating part goes through the fields of each entity that it comes to. If a bug broke that,
`rebuild` would panic, and not return a missing list with something left out.

## What's only tested
- Finding the entities in a reply, working out their identifiers, and which replies are refused.
- Which descriptions are refused, and working out an item's key.
- Everything about a keyed list's contents but the four rules above. That includes where a page's new
  items go, what an item gains from a copy, that nothing is invented, and that each disagreement at or
  inside the list is reported.
- That a view's text is read as it's meant.
- Once a field has three or more values in one call, which two a disagreement pairs, and which stays
  if the winning copy omits the field.
- That a number keeps its first spelling, where it isn't an identifier or a key.
- That a rebuild succeeds when it's within the limits, and so that a cycle ends with a value.
- That the value has each entity of a repeating part in full, just once, and at its nearest place.
- The order of fields, and that a copy gets at most one disagreement for a field.
- That describing a flag changes nothing that's stored, no disagreement and no rebuilt value.
- That only a list or a null is stored at a keyed list's path.
- That the value and the work of building it count toward `max_bytes`. tests/memory.tests holds
  real memory to three times that, on generated tables and views.
- A rebuild's time. test/rebuild_answers_in_time.stet and test/rebuild_stops_in_time.stet time long names, long
  identifiers, deep places and large rows.
- The limit on depth, and that it fits on the stack. test/targets.sh runs test/depths.stet as
  JavaScript and WebAssembly, in development and optimized builds.
- That a reply is refused just if its disagreements are over `max_bytes`. src/rehearsing.tests and
  tests/keyed_model.tests compare the estimate with the disagreements that are returned, to the byte,
  and tests/large_disagreements.tests measures real memory.
- That a program that imports the package can be released. test/releases.sh and
  test/readme_releases.sh add it to new programs, and release those as native code, JavaScript and
  WebAssembly. A proof can pass here and fail there, so test/release_with_a_claim.sh and
  slow/own_claims.sh repeat the proofs from a program with claims. Run the slow one by hand after
  changing a proof.

tests/model.tests compares splitting and merging with a plain model, on generated replies of every
shape. tests/view_model.tests does that for rebuilding, on views with `*`, `^` and `type:field`.
tests/keyed_model.tests does it for keyed lists, with both winners and with replies that start over.
It also gives the same replies to tables with and without flags, and compares all that they return.
test/large.stet adds and rebuilds 200,000 comments, which takes about a second.
test/long_views.stet times views of 100,000 names. test/deep_disagreements.stet times long paths, and
test/small_replies.stet times small replies to large rows. test/long_lists.stet adds 10,000 pages of
20 comments, and reverses 100,000 labels, in under half a second each.
