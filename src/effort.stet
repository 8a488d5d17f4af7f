// Limits a rebuild's time, which may grow at worst as `max_bytes` times the view's length. The
// Budget does most of that. This counts the two kinds of work that leave nothing in memory.

import ./budgeting { RebuildError }
import ./values { Ref }

pub type Effort { max_bytes: Size, block_count: Size, searched_bytes: Int = 0, id_bytes: Int = 0 }

pub fn Effort.new(max_bytes: Size, block_count: Size) -> Effort {
  Effort { max_bytes, block_count }
}

// For the values and names that a repeating part searches. The rebuild goes on to write each of
// them, so this only brings forward a failure that would have come anyway.
pub fn Effort.search(edit self, bytes: Int) {
  if bytes > @max_bytes - @searched_bytes { fail RebuildError.too_large(@max_bytes) }
  @searched_bytes += bytes
}

// Looking up this much takes about a millisecond, so it's allowed under any limit.
const free_id_bytes = 16 << 20

// A reference is looked up once to write it, and once more if a repeating part searches it.
const lookups_per_ref = 2

// Finding a row reads its whole identifier, even if the view leaves that out. The Budget counts
// each reference as `bytes_per_value`, so only identifiers longer than that can add up to this
// limit.
//
// Each of the view's blocks gets a `max_bytes` of its own. Nested blocks can all come to the same
// long identifier while the value stays small, and a longer view is allowed more time.
pub fn Effort.look_up(edit self, ref: Ref) {
  @id_bytes += ref.id.size
  if @id_bytes > free_id_bytes and @id_bytes / (lookups_per_ref * @block_count) > @max_bytes {
    fail RebuildError.too_large(@max_bytes)
  }
}
