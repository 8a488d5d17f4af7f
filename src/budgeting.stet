// An entity is written once for each reference to it, so a short view of small tables can ask for
// more than any memory holds. A rebuild therefore adds up roughly what it takes. So does adding a
// reply, for its disagreements.

import ./values { Fields, Path, Ref, max_nesting }

pub type RebuildError = too_deep | too_large(Int)

pub RebuildError is Shown {
  fn text(self) -> Text {
    match self {
      :too_deep =>
        "the rebuilt value would be over {max_nesting} levels deep, or deeper than max_depth"
      :too_large(limit) => "the rebuilt value would take more than max_bytes, which is {limit}"
    }
  }
}

pub data DisagreementsTooLarge { max_bytes: Size }

pub DisagreementsTooLarge is Shown {
  fn text(self) -> Text {
    "the reply's disagreements would take more than max_bytes, which is {@max_bytes}"
  }
}

pub const default_max_bytes = 1 << 30
pub const bytes_per_value = 128
const bytes_per_name = 48

pub fn ref_bytes(ref: Ref) -> Int { bytes_per_value + ref.type_name.size + ref.id.size }

pub fn member_bytes(name: Str) -> Int { bytes_per_value + name.size }

pub fn name_bytes(name: Str) -> Int { bytes_per_name + name.size }

pub fn path_bytes(path: Path) -> Int {
  bytes_per_value + path.sum(name => bytes_per_name + name.size)
}

pub type Budget { pub readonly max_bytes: Size, pub readonly spent: Int }
  claim @spent <= @max_bytes

pub fn Budget.new(max_bytes: Size) -> Budget { Budget { max_bytes, spent: 0 } }

pub fn Budget.spend(edit self, bytes: Int) {
  if bytes > @max_bytes - @spent { fail RebuildError.too_large(@max_bytes) }
  @spent += bytes
}

// For names that are about to be copied, and are counted afterward.
pub fn Budget.check_room_for_names(self, fields: Fields) {
  var room = @max_bytes - @spent
  for name, _ in fields {
    room -= member_bytes(name)
    if room < 0 { fail RebuildError.too_large(@max_bytes) }
  }
}

// For something that's about to be copied, and may have been counted already.
pub fn Budget.check_size(self, bytes: Int) {
  if bytes > @max_bytes { fail RebuildError.too_large(@max_bytes) }
}

// Gives back what was spent on something that has been freed.
pub fn Budget.refund(edit self, bytes: Int) {
  require bytes >= 0

  @spent -= bytes
}

// Some of a rebuild's work leaves nothing in memory, so a Budget alone wouldn't limit its time.
pub type Effort { searches: Budget, block_count: Size, id_bytes: Int = 0 }

// Looking up this much takes about a millisecond, so it's allowed under any limit.
const free_id_bytes = 16 << 20

pub fn Effort.new(max_bytes: Size, block_count: Size) -> Effort {
  Effort { searches: Budget(max_bytes), block_count }
}

// For the values and names that a repeating part searches. The rebuild goes on to write each of
// them, so this only brings forward a failure that would have come anyway.
pub fn Effort.search(edit self, bytes: Int) { @searches.spend(bytes) }

// Finding a row reads its whole identifier, even if the view leaves that out. A reference counts as
// a value, and comes here at most twice, so only long identifiers can add up to the limit.
pub fn Effort.look_up(edit self, ref: Ref) {
  @id_bytes += ref.id.size
  if @id_bytes > free_id_bytes and @id_bytes / (2 * @block_count) > @searches.max_bytes {
    fail RebuildError.too_large(@searches.max_bytes)
  }
}
