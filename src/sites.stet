// Lets a claim say which parts of a value are keyed. None of this is built.

import ./keying { KeyedList }
import ./spots { Spot, is_under, value_at }
import ./values { Value }

// A place in an entity that has these keyed lists.
pub spec data Site { lists: [KeyedList], path: [Text] }

// The list is at this place or below it.
pub spec fn Site.leads_to(self, list: KeyedList) -> Bool {
  @path.size <= list.path.size and list.path[..@path.size] == @path
}

pub spec fn Site.inside(self, name: Text) -> Site {
  inner = Site { ..self, path: @path + [name] }
  if @lists.any(list => inner.leads_to(list)) { inner } else { Site { lists: [], path: [] } }
}

pub spec fn Site.is_keyed(self) -> Bool { @lists.any(list => list.path == @path) }

// The next three go a field at a time, as a merge does. Their claims tie that to the whole paths.
pub spec fn Site.covers(self, spot: Spot) -> Bool {
  claim if result {
    any list in @lists { @leads_to(list) and is_under(list.path[@path.size..], spot) }
  }

  @is_keyed() or (spot is :field(name, rest) and @inside(name).covers(rest))
}

pub spec fn Site.covers_path(self, path: [Text]) -> Bool {
  claim if result {
    any list in @lists {
      @leads_to(list) and list.path[@path.size..].is_prefix_of(path)
    }
  }

  @is_keyed() or (path.size > 0 and @inside(path[0]).covers_path(path[1..]))
}

pub spec fn Site.finds_list(self, value: Value) -> Bool {
  claim if result {
    any list in @lists {
      @leads_to(list) and value_at(value, list.path[@path.size..]) is some(:list(_))
    }
  }

  :object(fields) = value else return value is :list(_) and @is_keyed()
  any name, field in fields { @inside(name).finds_list(field) }
}
