# Reviews

## 2027-01-07, at 638cbeb
One bug, which is about time and takes a hostile reply. I found no wrong answer, lost data or panic.

### What I tried
All of it went through a separate program that added the package with `stet add`.
- 80,000 generated replies and a view of each accepted one, against a model in Python. They had
  cycles, keyed and paged lists, totals, flags, both winners and starting over. The rows,
  disagreements, values and missing lists all matched, and so did `add`'s `max_bytes`, to the byte.
- Odd identifiers, numbers, names, tags and views, 999 to 1,001 levels, and README.md's three programs.
- Time: 500,000 comments, fields or disagreements took at most 2 s a call. 10,000 pages took under 1 s,
  as did thousands of small replies to a list of 500,000.
- Memory: in 11 adds and rebuilds at or near a `max_bytes` of 200 MB, it stayed under that.

### Bugs
**1. A short view can keep `rebuild` busy for minutes, well within `max_bytes`.**
- **Input.** Describe a plain `user`, and add `{"id":1,"NAME":[{},{},…]}`, where NAME is 2,000,000
  `x`s and the list has 800,000 empty objects (4.4 MB). Rebuild its root with the view `* { a }`.
- **Right answer.** The value and one missing path, in about a second or less. The view `*` gives the
  same value in 0.06 s. README.md says, under "Limits", that at worst the time grows as `max_bytes`
  times the view's length. So someone who limits both expects to be safe.
- **What it did.** It took 193 s. With the same view, four times the `max_bytes` allowed 36 times the time:

  | Length of NAME | Objects | `max_bytes` | Time |
  |-|-|-|-|
  | 500,000 | 200,000 | 30,000,000 | 5 s |
  | 1,000,000 | 400,000 | 60,000,000 | 31 s |
  | 2,000,000 | 800,000 | 120,000,000 | 193 s |

  A long identifier does it too, with no `*`. Add `{"id":"ID","l":[{},{},…]}`, with an ID of 1,000,000
  `x`s and 200,000 objects, and `l { a }` takes 13 s, where `l` takes under 0.05 s. So does depth:
  `z * ^` took 12 s on 500,000 objects under 990 levels of `{"a":…}`, where `*` took 0.08 s.

### For the owner to decide
These follow README.md or NOTES.md, but could hurt a user. I saw each. The post is the one in
TICKET.md's cases.

1. **A `false` flag doesn't end a list that's short of its total.** After
   `"page":{"total":3,"edges":[{"node":1},{"node":2}],"info":{"next":false}}`, `page.edges` is still
   missing. TICKET.md says that it drops off, so a loop that trusts that never ends on a server whose
   total counts hidden items. This is the open question in NOTES.md.
2. **Starting over keeps an old `false` flag.** Add `"comments":[1,2,3],"has_more":false`, and start
   over with `"comments":[1]`. One comment is left, and nothing is missing, though that flag was about
   the list that was dropped.
3. **A null between pages leaves a short list that passes for complete.** Add
   `"comments":[1,2],"has_more":true`, then `"comments":null`, then `"comments":[3],"has_more":false`.
   The loss is reported as a disagreement, but the view gives just comment 3, with nothing missing.
   GraphQL servers send such a null when one field fails.
4. **With `:older`, a total that grows is ignored.** Add a total of 2 with one edge, and then a total
   of 3 with another. There's a disagreement, and then two edges with nothing missing, so a loop stops
   early. README.md gives this winner's limit for flags, but not for totals.
5. **Lists that aren't keyed can be paired wrongly, with no warning.** `[{"name":"bug"},{"name":"ui"}]`
   and then `[{"color":"blue"},{"color":"red"}]` make `bug` blue, even if the server had reordered them.
6. **One null in a keyed list refuses the whole reply,** as in `"comments":[1,null]` or an edge of
   `{"node":null}`. So does `"comments":[1,2,1]`. Servers send nulls for deleted or hidden items, and
   that page can't be added until the caller edits it. README.md also says "A null is allowed anywhere".
7. **`name * ^` lists fields that nobody can fetch.** On `{"id":1,"name":"A","city":"O"}` it lists
   `id.name` and `city.name`, since a field that's asked of a scalar is missing.
8. **`max_bytes` doesn't limit the time of `add`.** A second copy of 500,000 objects, under 490 levels
   of `[{"a":…}]`, took 6 s (4 MB, with no disagreement). And 2,500 pages of 20 that each go before
   the stored items took 5 s, where 10,000 that go after them took 0.2 s.

## 2027-01-07, a second review, at 96d34ac
Two new bugs. One is about memory, and takes a hostile reply and view. The other is a panic that I saw
only as Wasm. I found no wrong answer or lost data. The code hasn't changed since the review above, so
its bug is still open.

### What I tried
I used a separate program that added the package, and looked where the review above hadn't.
- 24,000 replies that were cut from known entities, and each added twice, by `add` or by `add_node` on
  a parsed document or a `Tree`. They had `one_of`, tags, dictionaries, envelopes, lists of lists,
  identifiers of two fields and plain data that looks like an entity. With `max_bytes` at 0, none was
  refused or disagreed. The numbers of rows, and 48,000 views with their missing lists, were right.
- `add_node` with escaped and repeated names, comments, a byte-order mark and a part that's too deep to
  have been parsed. Identifiers and totals with exponents of about 20 digits.
- Rule 11, with keyed items of 100,000 fields, paged lists of 300,000, empty and repeated pages, starting
  over and refusals. Each run of 3,000 small replies took at most 0.02 s.
- Rule 8, with repeating parts inside each other.
- The depth limit in a task, as JavaScript and as Wasm.

### Bugs
In both, a `user` has `friends` that are users.

**1. A rebuild can take 1,900 times its `max_bytes`, and still succeed.**
- **Input.** Let `boss` hold a user too. Add `{"id":"ID","boss":null,"friends":"ID"}`, where ID is
  1,000,000 `x`s (2 MB in all). The view is `boss ^ friends {` 990 times, and then 990 `}`s (17 KB).
  Rebuild the root with a `max_bytes` of 1,000,000.
- **Right answer.** The value, in a few MB, or else `too_large`. Rule 8 in NOTES.md says that a rebuild
  fails before it takes much more than `max_bytes`, whatever the view, give or take a copy of one text.
  README.md offers that limit as the defense when strangers write the views.
- **What it did.** It returned the 24 KB value, and the process peaked at 1,901 MB. The same view without
  its `^`s gives a value of the same size in 24 MB.

  | Length of ID | Levels | `max_bytes` | Peak | Peak without the `^`s |
  |-|-|-|-|-|
  | 100,000 | 990 | 1,000,000 | 194 MB | 15 MB |
  | 1,000,000 | 100 | 1,000,000 | 202 MB | 24 MB |
  | 1,000,000 | 990 | 1,000,000 | 1,901 MB | 24 MB |
  | 2,000,000 | 990 | the default, 1 GiB | 3,795 MB | 34 MB |

  Inside `tasks.isolated` with a memory limit of 100 MB, the first row is stopped for going over it.

**2. As Wasm, a chain of 400 entities makes `rebuild` panic.**
- **Input.** For each N from 0 to 399, add `{"id":N,"friends":[N+1]}`, with the sum written out. Rebuild
  user 0 with `friends ^`, under `stet run --wasm` or `stet test --wasm`. A history of commits, each with
  its parents, has this shape.
- **Right answer.** The value, with user 400's `friends` missing, as native code and `--js` give. It's
  about 800 levels deep, and README.md allows about 1,000 and names no target. A chain of 2,000 should
  fail with `too_deep`, which a caller can catch.
- **What it did.** Both chains ended the program with `stopped: Depth`. One of 300 works. `add` panics in
  the same way on a field of 990 nested lists, though not on 700. Those commands make development
  builds. I didn't run an optimized Wasm build, whose limit may differ.

### For the owner to decide
These follow README.md or NOTES.md, but could hurt a user, and aren't in the list above. I saw each. A
post's `comments` are paged and keyed by the item, with the flag `has_more` unless a total is given.

1. **A preview puts the pages out of order, with no warning.** A feed shows a post's latest comment, as
   `"comments":[4]`. Then the pages `[1,2]` and `[3,4]` are added, in their own order as README.md asks.
   The list is 3, 4, 1, 2.
2. **Starting over cuts the lists of other entities too.** Post 2 has `[7,8,9]` and a `false` flag. Start
   post 1 over, with a reply that embeds `{"id":2,"comments":[7]}`. That's reported as a disagreement,
   but post 2 is left with one comment, and nothing is missing.
3. **A deletion during paging ends a loop early.** Of comments 1 to 4, the first page has `[1,2]` and a
   total of 4. Comment 1 is deleted, so the next has `[3]` and a total of 3. Nothing is then missing,
   and 4 is never fetched.
4. **A count in a list's place is taken for an identifier.** Some servers send `"comments":5` in a
   summary. That makes a row for comment 5, which `comments { body }` says to fetch. The view `comments`
   gives `{"comments":{"id":5}}` with nothing missing, even while the flag is `true`.
5. **One item that can't be identified refuses the whole reply.** So a feed stops loading when its server
   adds a type that the `one_of` doesn't name, or sends `{"deleted":true}` for a comment.
6. **README.md's paging loops take quadratic time.** Only a rebuild tells whether a list is missing, and
   it builds the whole list. With pages of 20, adding, rebuilding and writing out the JSON took 3 s for
   1,000 pages, 10 s for 2,000 and 60 s for 4,000.
7. **A long number lets a 1.3 MB reply keep `add` busy for 89 s.** It has `{"id":1,"n":1.000…}`, with
   1,000,000 zeros, and then `{"id":1,"n":1}` 20,000 times. README.md only says that this "may slow" a copy.
8. **A reply can take nearly 200 times its length in memory.** `[1,1,…]`, as 5 MB of bare identifiers,
   peaked at 944 MB to store one row. README.md says to limit a reply's length, but gives no such ratio.
9. **`add_node` on a `Tree` combines two entities that `add` refuses.** The identifiers `"a\ud83d"` and
   `"a\ud83e"` become one row with the fields of both, and no disagreement.
