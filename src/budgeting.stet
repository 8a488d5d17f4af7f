// Limits a rebuild's memory. An entity is written once for each reference to it, so a short view of
// small tables can ask for more than any memory holds. A rebuild therefore adds up what it takes.

import ./costs { member_bytes }
import ./values { Fields, max_nesting }

pub type RebuildError = too_deep | too_large(Int)

pub RebuildError is Shown {
  fn text(self) -> Text {
    match self {
      :too_deep =>
        "the rebuilt value would be over {max_nesting} levels deep, or deeper than max_depth"
      :too_large(limit) => "the rebuilt value would take more than max_bytes, which is {limit}"
    }
  }
}

pub type Budget { pub readonly max_bytes: Size, pub readonly spent: Int }
  claim @spent <= @max_bytes

pub fn Budget.new(max_bytes: Size) -> Budget { Budget { max_bytes, spent: 0 } }

pub fn Budget.spend(edit self, bytes: Int) {
  if bytes > @max_bytes - @spent { fail RebuildError.too_large(@max_bytes) }
  @spent += bytes
}

// For names that are about to be copied, and are counted afterward.
pub fn Budget.check_room_for_names(self, fields: Fields) {
  var room = @max_bytes - @spent
  for name, _ in fields {
    room -= member_bytes(name)
    if room < 0 { fail RebuildError.too_large(@max_bytes) }
  }
}

// For something that's about to be copied, and may have been counted already.
pub fn Budget.check_size(self, bytes: Int) {
  if bytes > @max_bytes { fail RebuildError.too_large(@max_bytes) }
}

// Gives back what was spent on something that has been freed.
pub fn Budget.refund(edit self, bytes: Int) {
  require bytes >= 0

  @spent -= bytes
}
