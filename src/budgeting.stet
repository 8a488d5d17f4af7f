// Limits a rebuild's memory. An entity is written once for each reference to it, so a short view of
// small tables can ask for more than any memory holds. A rebuild therefore adds up what it takes.

import ./costs { member_bytes }
import ./values { Fields, max_nesting }
import ./views { Pick, View, Wanted }

pub type RebuildError = too_deep | too_large(Int)

pub RebuildError is Shown {
  fn text(self) -> Text {
    match self {
      :too_deep =>
        "the rebuilt value would be over {max_nesting} levels deep, or deeper than max_depth"
      :too_large(limit) => "the rebuilt value would take more than max_bytes, which is {limit}"
    }
  }
}

pub type Budget { pub readonly max_bytes: Size, pub readonly spent: Int }
  claim @spent <= @max_bytes

pub fn Budget.new(max_bytes: Size) -> Budget { Budget { max_bytes, spent: 0 } }

pub fn Budget.spend(edit self, bytes: Int) {
  if bytes > @max_bytes - @spent { fail RebuildError.too_large(@max_bytes) }
  @spent += bytes
}

// For something that's about to be copied, and may have been counted already.
pub fn Budget.check_size(self, bytes: Int) {
  if bytes > @max_bytes { fail RebuildError.too_large(@max_bytes) }
}

// Gives back what was spent on something that has been freed.
pub fn Budget.refund(edit self, bytes: Int) {
  require bytes >= 0

  @spent -= bytes
}

// Lists what a pick asks of these fields. The list can copy every name in a row that's far larger
// than the budget, so this first makes sure that the caller will be able to pay for those.
pub fn Budget.list_wanted(
  self,
  view: View,
  pick: Pick,
  type_name: Str?,
  fields: Fields,
) -> List<Wanted> {
  if views.takes_every_field(view, pick) {
    var trial = copy self
    for name, _ in fields { trial.spend(member_bytes(name)) }
  }

  views.wanted(view, pick, type_name, fields)
}
