// The user's description of the lists whose items are matched by a key.

import ./values { Path }

pub type KeyedBy =
  | item         // The item itself, which is an entity or could be an identifier.
  | field(Text)  // That field of an item that's a plain object.

// How much of a list each copy of it has.
pub type Extent =
  | whole
  | paged
  | paged_with_total(Path)  // The total's path starts at the entity, as the list's does.

pub data KeyedList { path: Path, key: KeyedBy, extent: Extent }
