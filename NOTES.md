# Notes

## Open questions about the spec
- **Which copy wins a disagreement?** The spec only asks that it's noted. The newer copy wins, unless
  the user chooses the older one. Both values are reported either way.
- **Does "never erases" reach into lists of plain objects?** Their items have no identifiers. Two
  lists that are equally long, and contradict each other nowhere, are taken for the same items and
  combined by position. Any other two lists disagree, and one replaces the other whole, since
  pairing their items could give one item another's fields.
- **Are `7` and `"7"` one identifier?** They're taken to be, since servers often send both. The two
  spellings are reported as a disagreement, so the guess is never silent.

## Rules that must always hold
1. Each entity is stored once, under its type and identifier.
2. A copy that omits a field never erases it.
3. When two copies disagree, I'm told, and given both values.
4. A reply that's refused changes nothing.
5. Rebuilding always ends, even when entities refer to each other.
6. A rebuilt view holds only what some reply said. Nothing is invented.
7. Whatever I asked for and didn't get is listed as missing, and nothing else is.
