# Notes

## Open questions about the spec
None.

## Rules that must always hold
1. Each entity is stored once, under its type and identifier.
2. A copy that omits a field never erases it. The field can only go along with a list or a plain
   object around it that loses a disagreement, which is reported whole.
3. When two copies disagree, I'm told, and given both values. Either I'm given every disagreement
   whole, or the reply is refused.
4. A reply that's refused changes nothing.
5. Rebuilding always ends, even when entities refer to each other.
6. A rebuilt view holds only what some reply said. Nothing is invented.
7. Whatever I asked for and didn't get is listed as missing, and nothing else is.
8. A rebuild fails before it takes much more memory than `max_bytes`, whatever the view. It may go over
   by a copy of one text, one row's names or one pair of braces, which is made before it's counted.
9. How an identifier is spelled never causes a disagreement about that entity's identifier fields.
10. Whatever the reply, its disagreements never take much more memory than `max_bytes`, even on the
    way to a refusal. A reply with no disagreement is never refused for their size.
11. Reporting disagreements takes time in proportion to their size. Apart from that, and from the
    long numbers below, a small reply doesn't get slower as the tables, or the row that it touches,
    grow.

## Other rules
- The newer copy wins a disagreement, unless I choose the older.
- Two lists of plain objects pair by position if they're equally long and contradict each other
  nowhere. Otherwise they disagree, and one replaces the other whole.
- Each item of a root list starts its repeating part afresh.
- `max_bytes` doesn't limit time, in adding or in rebuilding. A stored number of very many digits may
  slow each later copy of its field.
- A null is a value. It disagrees with any other value, and can replace it.
- Numbers are never rounded, and agree if their values are equal. The first spelling stays. With an
  exponent of over 15 digits, only the same spelling agrees.
- An identifier is a whole number or a text that isn't empty. `7.0` is `7`, but `"07"` isn't. A number
  of over 21 digits has to be written as plain digits.
- A bare identifier counts as a copy with no other field, so it makes a row.
- Within one reply, a copy is newer than those that end before it does, including those inside it.
- Disagreements are returned by the call that found them, and aren't kept. Each copy that disagrees
  is reported, even if an earlier copy said the same.
- Toward `max_bytes`, a disagreement counts as 256 bytes, 128 more for each value and each value
  inside one, and 48 for each name in its path or its values, plus the length of every text in it.
- Entities inside a value that loses a disagreement are still stored.
- One entity with no identifier, or with a tag that doesn't belong there, refuses the whole reply. So
  does an object that repeats a name.
- Half a surrogate pair in an identifier refuses the reply. Anywhere else it's read as U+FFFD, so two
  texts that differ only in such halves agree. A `json.Tree` has already lost its halves that way.
- A view gives its named fields in its own order, and then those of `*` in the order first stored.
- A view can't name a field twice between the same braces, unless that's for different types.
- Nothing is missing from a null or an empty list. A field that's asked of any other scalar is.
- An entity that no reply has mentioned is rebuilt as `{}`. Under `*`, its identifier is missing.
- An entity that's left as its identifier also has its tag, if that's known.
