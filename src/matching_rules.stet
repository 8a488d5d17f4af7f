// What combining two copies of a keyed list has to do, for its claims. None of this is built.

import ./keying { KeyedBy, Positions, key_of, key_spelling }
import ./merging_rules { keeps_omitted }
import ./values { Value }

pub spec fn same_key(by: KeyedBy, a: Value, b: Value) -> Bool { key_of(by, a) == key_of(by, b) }

pub spec fn has_each_key_once(by: KeyedBy, items: [Value]) -> Bool {
  every item in items { key_of(by, item) is not none } and every j in 0..items.size {
    every i in 0..j { not same_key(by, items[i], items[j]) }
  }
}

pub spec fn is_indexed(by: KeyedBy, items: [Value], positions: Positions) -> Bool {
  every at, item in items { key_of(by, item) is some(key) and positions.get(key) == at }
    and every key, at in positions { at < items.size and key_of(by, items[at]) == key }
}

pub spec fn has_keys_of(by: KeyedBy, items: [Value], others: [Value]) -> Bool {
  every other in others {
    any item in items { same_key(by, item, other) }
  }
}

pub spec fn has_same_keys(by: KeyedBy, a: [Value], b: [Value]) -> Bool {
  a.size == b.size and every at in 0..a.size { same_key(by, a[at], b[at]) }
}

// No two of the items from before have changed places.
pub spec fn keeps_order(by: KeyedBy, before: [Value], after: [Value]) -> Bool {
  every i, first in before {
    every j, second in before {
      every p, left in after {
        every q, right in after {
          if i < j and same_key(by, first, left) and same_key(by, second, right) { p < q }
        }
      }
    }
  }
}

// The item has its key's first spelling, and each field that its match omitted. With no match, it's
// as it was.
pub spec fn keeps_fields(by: KeyedBy, was: Value, incoming: [Value], now: Value) -> Bool {
  identical(key_spelling(by, now), key_spelling(by, was))
    and (identical(now, was)
      or any given in incoming { same_key(by, was, given) and keeps_omitted(was, given, now) })
}

pub spec fn items_keep_fields(
  by: KeyedBy,
  before: [Value],
  incoming: [Value],
  after: [Value],
) -> Bool {
  every was in before {
    every now in after {
      if same_key(by, was, now) { keeps_fields(by, was, incoming, now) }
    }
  }
}
