# Notes

## Open questions about the spec
None.

## Rules that must always hold
1. Each entity is stored once, under its type and identifier.
2. A copy that omits a field never erases it. The field can only go along with a list or a plain
   object around it that loses a disagreement, which is reported whole. If that's a keyed list, only
   the items that don't stay go.
3. When two copies disagree, I'm told, and given both values. Either I'm given every disagreement
   whole, or the reply is refused.
4. A reply that's refused changes nothing.
5. Rebuilding always ends, even when entities refer to each other.
6. A rebuilt view holds only what some reply said. Nothing is invented.
7. Whatever I asked for and didn't get is listed as missing, and nothing else is. That includes the
   rest of a paged list: a rebuilt list that's short of its total is always listed, even if its flag
   is `false`. One whose stored flag is `true` is always listed too, and just once.
8. Whatever the view and the tables, a rebuild fails before it takes much more memory than
   `max_bytes`. It may go over by a copy of the names between one pair of the view's own braces.
   Its time grows at worst as `max_bytes` times the view's length, apart from a total of many digits.
9. How an identifier is spelled never causes a disagreement about that entity's identifier fields.
10. Whatever the reply, its disagreements never take much more memory than `max_bytes`, even on the
    way to a refusal. A reply with no disagreement is never refused for their size.
11. Reporting disagreements takes time in proportion to their size. Apart from that, and from the
    long numbers below, a small reply doesn't get slower as the tables, or the row that it touches,
    grow. That's so of a page that puts no new item before a stored one. Any other copy of a keyed
    list may take time in proportion to the two lists.
12. A keyed list never holds a key twice, and an item that stays in it never loses a field because a
    copy omitted it.
13. Unless I start over, a page never removes or reorders a stored list's items, and all of its own
    are then in that list.
14. Describing a flag never changes what's stored, which disagreements I get, or a rebuilt value.
15. Used as README.md says, no depth of reply, view or stored data ends my program, as native code,
    JavaScript or WebAssembly.
16. Whatever is stored at a keyed list's path is a list or a null.
17. A program that imports the package as README.md says can be released, whichever calls it uses, as
    native code, JavaScript or WebAssembly. That includes one whose own claims rely on the package's.
18. Releasing a program that has no claims of its own never waits for the package's proofs.

## Other rules
- The newer copy wins a disagreement, unless I choose the older.
- Two lists that aren't keyed pair by position if they're equally long and contradict each other
  nowhere. Otherwise they disagree, and one replaces the other whole.
- Each item of a root list starts its repeating part afresh.
- In adding, `max_bytes` doesn't limit time. A stored number of very many digits may slow each later
  copy of its field.
- A rebuild is too large once the identifiers that it looks up add up to over 16 MiB, and also to over
  twice `max_bytes` for the view and each pair of braces in it. A repeating part looks each up twice.
- A rebuild that's both too large and too deep may fail as either.
- A null is a value. It disagrees with any other value, and can replace it.
- Numbers are never rounded, and agree if their values are equal. The first spelling stays. With an
  exponent of over 15 digits, only the same spelling agrees.
- An identifier is a whole number or a text that isn't empty. `7.0` is `7`, but `"07"` isn't. A number
  of over 21 digits has to be written as plain digits.
- A bare identifier counts as a copy with no other field, so it makes a row.
- Within one reply, a copy is newer than those that end before it does, including those inside it.
- Disagreements are returned by the call that found them, and aren't kept. Each copy that disagrees
  is reported, even if an earlier copy said the same.
- Toward `max_bytes`, a disagreement counts as 256 bytes, 128 more for each value and each value
  inside one, and 48 for each name in its path or its values, plus the length of every text in it.
  An item's key counts as a third value.
- Entities inside a value that loses a disagreement are still stored.
- One entity with no identifier, or with a tag that doesn't belong there, refuses the whole reply. So
  does an object that repeats a name.
- Half a surrogate pair in an identifier refuses the reply. Anywhere else it's read as U+FFFD, so two
  texts that differ only in such halves agree. A `json.Tree` has already lost its halves that way.
- A view gives its named fields in its own order, and then those of `*` in the order first stored.
- A view can't name a field twice between the same braces, unless that's for different types.
- Nothing is missing from a null or an empty list. A field that's asked of any other scalar is.
- An entity that no reply has mentioned is rebuilt as `{}`. Under `*`, its identifier is missing.
- An entity that's left as its identifier also has its tag, if that's known.
- A description is refused if the path of a keyed list, a total or a flag is empty or goes through an
  entity, if a list's path begins at an identifier field or the tag, or if a whole list has a flag.
- Where a reply has a list on the way to a keyed list's path, nothing inside that list is keyed.
- An item that's an entity has no key in a list that's keyed by a field, so it refuses the reply.
- A refusal for a key gives the item's path. For a key that comes twice, that's the second item's.
- A disagreement gives an item's key as it was first spelled. Those inside a list's items come in the
  newer copy's order.
- An item that has left a keyed list is forgotten, with its fields and its key's spelling.
- In a reply that starts over, each copy of a paged list counts as whole, so two pages there disagree.
- A total is compared by its exact value, so two items are short of `2.5`. `"3"` isn't a number.
- A total of very many digits may slow each rebuild of its list.
- Two lists may share a flag. A flag with a list on the way to it is unknown.
- A list that's listed for its flag counts toward `max_bytes`, as any missing path does. So a rebuild
  that only just fits without the flag can fail with it.
