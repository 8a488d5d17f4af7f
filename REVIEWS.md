# Reviews

## 2027-01-07, at 638cbeb
One bug, which is about time and takes a hostile reply. I found no wrong answer, lost data or panic.

### What I tried
All of it went through a separate program that added the package with `stet add`.
- 80,000 generated replies and a view of each accepted one, against a model in Python. They had
  cycles, keyed and paged lists, totals, flags, both winners and starting over. The rows,
  disagreements, values and missing lists all matched, and so did `add`'s `max_bytes`, to the byte.
- Odd identifiers, numbers, names, tags and views, 999 to 1,001 levels, and README.md's three programs.
- Time: 500,000 comments, fields or disagreements took at most 2 s a call. 10,000 pages took under 1 s,
  as did thousands of small replies to a list of 500,000.
- Memory: in 11 adds and rebuilds at or near a `max_bytes` of 200 MB, it stayed under that.

### Bugs
**1. A short view can keep `rebuild` busy for minutes, well within `max_bytes`.**
- **Input.** Describe a plain `user`, and add `{"id":1,"NAME":[{},{},…]}`, where NAME is 2,000,000
  `x`s and the list has 800,000 empty objects (4.4 MB). Rebuild its root with the view `* { a }`.
- **Right answer.** The value and one missing path, in about a second or less. The view `*` gives the
  same value in 0.06 s. README.md says, under "Limits", that at worst the time grows as `max_bytes`
  times the view's length. So someone who limits both expects to be safe.
- **What it did.** It took 193 s. With the same view, four times the `max_bytes` allowed 36 times the time:

  | Length of NAME | Objects | `max_bytes` | Time |
  |-|-|-|-|
  | 500,000 | 200,000 | 30,000,000 | 5 s |
  | 1,000,000 | 400,000 | 60,000,000 | 31 s |
  | 2,000,000 | 800,000 | 120,000,000 | 193 s |

  A long identifier does it too, with no `*`. Add `{"id":"ID","l":[{},{},…]}`, with an ID of 1,000,000
  `x`s and 200,000 objects, and `l { a }` takes 13 s, where `l` takes under 0.05 s. So does depth:
  `z * ^` took 12 s on 500,000 objects under 990 levels of `{"a":…}`, where `*` took 0.08 s.

### For the owner to decide
These follow README.md or NOTES.md, but could hurt a user. I saw each. The post is the one in
TICKET.md's cases.

1. **A `false` flag doesn't end a list that's short of its total.** After
   `"page":{"total":3,"edges":[{"node":1},{"node":2}],"info":{"next":false}}`, `page.edges` is still
   missing. TICKET.md says that it drops off, so a loop that trusts that never ends on a server whose
   total counts hidden items. This is the open question in NOTES.md.
2. **Starting over keeps an old `false` flag.** Add `"comments":[1,2,3],"has_more":false`, and start
   over with `"comments":[1]`. One comment is left, and nothing is missing, though that flag was about
   the list that was dropped.
3. **A null between pages leaves a short list that passes for complete.** Add
   `"comments":[1,2],"has_more":true`, then `"comments":null`, then `"comments":[3],"has_more":false`.
   The loss is reported as a disagreement, but the view gives just comment 3, with nothing missing.
   GraphQL servers send such a null when one field fails.
4. **With `:older`, a total that grows is ignored.** Add a total of 2 with one edge, and then a total
   of 3 with another. There's a disagreement, and then two edges with nothing missing, so a loop stops
   early. README.md gives this winner's limit for flags, but not for totals.
5. **Lists that aren't keyed can be paired wrongly, with no warning.** `[{"name":"bug"},{"name":"ui"}]`
   and then `[{"color":"blue"},{"color":"red"}]` make `bug` blue, even if the server had reordered them.
6. **One null in a keyed list refuses the whole reply,** as in `"comments":[1,null]` or an edge of
   `{"node":null}`. So does `"comments":[1,2,1]`. Servers send nulls for deleted or hidden items, and
   that page can't be added until the caller edits it. README.md also says "A null is allowed anywhere".
7. **`name * ^` lists fields that nobody can fetch.** On `{"id":1,"name":"A","city":"O"}` it lists
   `id.name` and `city.name`, since a field that's asked of a scalar is missing.
8. **`max_bytes` doesn't limit the time of `add`.** A second copy of 500,000 objects, under 490 levels
   of `[{"a":…}]`, took 6 s (4 MB, with no disagreement). And 2,500 pages of 20 that each go before
   the stored items took 5 s, where 10,000 that go after them took 0.2 s.
