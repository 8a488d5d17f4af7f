# Notes

## Open questions about the spec
None.

## Rules that must always hold
- **One row.** Each entity is stored once, under its type and identifier. How that's spelled never
  causes a disagreement about the entity's identifier fields.
- **Nothing is erased.** A copy that omits a field never erases it, even in an item that stays in a
  keyed list. The field can only go along with a list or a plain object around it that loses a
  disagreement. If that's a keyed list, only the items that don't stay go.
- **Disagreements.** When two copies disagree, I'm given both values whole, or else the reply is
  refused. Its disagreements never take much more memory than `max_bytes`, even on the way to a
  refusal, and a reply that has none is never refused for their size.
- **Refusals.** A reply that's refused changes nothing.
- **Keyed lists.** What's stored at a keyed list's path is a null, or a list with no key twice. Unless
  I start over, a page never removes or reorders the stored items, and all of its own are then there.
- **Nothing is invented.** A rebuilt view holds only what some reply said.
- **The missing list.** Whatever I asked for and didn't get is listed, just once, and nothing else is.
  That includes a rebuilt list whose stored flag is `true`, and one that's short of its total, even if
  its flag is `false`. Listing a list is a flag's only effect.
- **Rebuilding ends,** even when entities refer to each other. Whatever the view and the tables, it
  fails before it takes much more memory than `max_bytes`. It may go over by a copy of the names
  between one pair of the view's own braces.
- **Time.** Apart from numbers of very many digits, a rebuild's time grows at worst as `max_bytes` times
  the view's length. Reporting disagreements takes time in proportion to their size. Otherwise a small
  reply doesn't get slower as the tables, or the row that it touches, grow. That's so of a page that
  puts no new item before a stored one. Any other copy of a keyed list may take time in proportion to
  the two lists.
- **Depth.** Used as README.md says, no depth of reply, view or stored data ends my program, as native
  code, JavaScript or WebAssembly.
- **Releasing.** A program that imports the package as README.md says can be released for each of those
  three, whichever calls it uses, and even if its own claims rely on the package's. If it has no
  claims, its release never waits for the package's proofs.

## Other rules
### Values and identifiers
- A null is a value. It disagrees with any other value, and can replace it.
- Numbers are never rounded. They agree if their values are equal, and two items are short of a total
  of `2.5`. With an exponent of over 15 digits, only the same spelling agrees.
- An identifier is a whole number or a text that isn't empty, and `"07"` isn't `7`. A number of over 21
  digits has to be written as plain digits.
- Half a surrogate pair in an identifier refuses the reply. Anywhere else it's read as U+FFFD, so two
  texts that differ only in such halves agree. A `json.Tree` has already lost its halves that way.

### Adding
- A bare identifier counts as a copy with no other field, so it makes a row.
- A tag that doesn't belong in its place refuses the whole reply. So does an object that repeats a name.
- Within one reply, a copy is newer than those that end before it does, including those inside it.
- Disagreements aren't kept, and a copy's is reported even if an earlier copy said the same.
- Entities inside a value that loses a disagreement are still stored.
- Toward `max_bytes`, a disagreement counts as 256 bytes, 128 more for each value and each value
  inside one, and 48 for each name in its path or its values, plus the length of every text in it.
  An item's key counts as a third value.

### Keyed lists
- A description is refused if the path of a keyed list, a total or a flag is empty or goes through an
  entity, or if a list's path begins at an identifier field or the tag. Two lists may share a flag.
- Where a reply has a list on the way to a keyed list's path, nothing inside that list is keyed. A flag
  with a list on the way to it is unknown.
- An item that's an entity has no key in a list that's keyed by a field, so it refuses the reply.
- A refusal for a key gives the item's path. For a key that comes twice, that's the second item's.
- A disagreement gives an item's key as it was first spelled. Those inside a list's items come in the
  newer copy's order.
- An item that has left a keyed list is forgotten, with its fields and its key's spelling.
- Two pages of one list disagree if they're in the same reply, and that starts over.

### Rebuilding
- A view gives its named fields in its own order, and then those of `*` in the order first stored.
- A view can't name a field twice between the same braces, unless that's for different types.
- Nothing is missing from a null or an empty list. A field that's asked of any other scalar is.
- Under `*`, an entity that no reply has mentioned has its identifier listed as missing.
- An entity that's left as its identifier also has its tag, if that's known.
- A rebuild is too large once the identifiers that it looks up add up to over 16 MiB, and also to over
  twice `max_bytes` for the view and each pair of braces in it. A repeating part looks each up twice.
- A rebuild that's both too large and too deep may fail as either.
