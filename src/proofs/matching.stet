// Terms and lemmas for the claims about keyed lists.

part of matching

spec fn are_matches(by: KeyedBy, items: [Value], incoming: [Value], matches: [Size?]) -> Bool {
  has_each_key_once(by, items)
    and has_each_key_once(by, incoming)
    and matches.size == incoming.size
    and every index, given in incoming {
      if matches[index] is some(at) {
        at < items.size and same_key(by, items[at], given)
      } else {
        every item in items { not same_key(by, item, given) }
      }
    }
}

spec fn is_combined(by: KeyedBy, before: [Value], incoming: [Value], after: [Value]) -> Bool {
  has_same_keys(by, before, after)
    and every at, was in before { keeps_fields(by, was, incoming, after[at]) }
}

spec fn leaves_alone(by: KeyedBy, before: [Value], after: [Value]) -> Bool {
  every was in before {
    every now in after { identical(was, now) or not same_key(by, was, now) }
  }
}

spec fn has_distinct_keys(by: KeyedBy, all: [Anchored]) -> Bool {
  every j in 0..all.size {
    every i in 0..j { not same_key(by, all[i].item, all[j].item) }
  }
}

// These are the page's items that have no match.
spec fn are_new(by: KeyedBy, page: [Value], matches: [Size?], new: [Anchored]) -> Bool {
  page.size <= matches.size
    and every each in new {
      any index, given in page { matches[index] is none and identical(each.item, given) }
    }
    and every index, given in page {
      matches[index] is not none or any each in new { identical(each.item, given) }
    }
    and (has_distinct_keys(by, new) or not has_each_key_once(by, page))
}

// The tail has the stored items from `start` on, each anchored at its own position, and the page's
// new ones.
spec fn is_tail(by: KeyedBy, before: [Value], page: [Value], start: Int, tail: [Anchored]) -> Bool {
  has_distinct_keys(by, tail)
    and every each in tail { key_of(by, each.item) is not none }
    and every each in tail {
      every at, was in before {
        if same_key(by, was, each.item) {
          at >= start and each.anchor == at and identical(was, each.item)
        }
      }
    }
    and every at, was in before {
      at < start or any each in tail { same_key(by, was, each.item) }
    }
    and every given in page {
      any was in before { same_key(by, was, given) }
        or any each in tail { same_key(by, given, each.item) }
    }
}

proof fn tail_fits(
  by: KeyedBy,
  before: [Value],
  page: [Value],
  start: Int,
  tail: [Anchored],
  after: [Value],
) {
  require 0 <= start <= before.size and after.size == start + tail.size
  require every at in 0..start { identical(after[at], before[at]) }
  require every at in start..after.size { identical(after[at], tail[at - start].item) }
  require every j in 0..tail.size {
    every i in 0..j { tail[i].anchor <= tail[j].anchor }
  }

  spec is_valid = has_each_key_once(by, before) and is_tail(by, before, page, start, tail)
  claim if is_valid { has_each_key_once(by, after) }
  claim if is_valid { has_keys_of(by, after, before) }
  claim if is_valid { has_keys_of(by, after, page) }
  claim if is_valid { keeps_order(by, before, after) }
  claim if is_valid { leaves_alone(by, before, after) }
}
