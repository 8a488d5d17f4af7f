// Terms and lemmas for the claim that a rehearsal only fails if something is contradicted.

part of rehearsing

spec fn Draft.atom(self, spot: Spot) -> Atom? {
  match self {
    :borrowed(value) => atom_at(value, spot)
    // This is right until a copy gives the list, and the claims stop there.
    :keyed(list) => {
      if spot is :here { return Atom.list(list.base.size) }
      :item(index, rest) = spot else return none
      atom_at(try list.base.get(index), rest)
    }
    :object(object) => {
      if spot is :here { return Atom.object }
      :field(name, rest) = spot else return none
      if object.changed.get(name) is some(field) { return field.atom(rest) }
      atom_at(try object.base.get(name), rest)
    }
    :list(drafts) => {
      if spot is :here { return Atom.list(drafts.size) }
      :item(index, rest) = spot else return none
      (try drafts.get(index)).atom(rest)
    }
  }
}

spec fn DraftObject.atom(self, name: Str, rest: Spot) -> Atom? {
  if @changed.get(name) is some(field) {
    field.atom(rest)
  } else {
    atom_at(try @base.get(name), rest)
  }
}

// The draft has nothing that wasn't in one of the other two.
spec fn Draft.comes_from(self, before: Draft, incoming: Value) -> Bool {
  every spot: Spot {
    is_either(@atom(spot), before.atom(spot), atom_at(incoming, spot))
  }
}

spec fn DraftObject.comes_from(self, before: DraftObject, incoming: Fields) -> Bool {
  every name: Text, rest: Spot {
    is_either(@atom(name, rest), before.atom(name, rest), field_atom(incoming, name, rest))
  }
}

spec fn is_either(found: Atom?, older: Atom?, newer: Atom?) -> Bool {
  found is none or found == older or found == newer
}

spec fn Draft.clashes(self, incoming: Value) -> Bool {
  any spot: Spot { differ(@atom(spot), atom_at(incoming, spot)) }
}

spec fn DraftObject.clashes(self, incoming: Fields, skipped: [Text]) -> Bool {
  any name: Text, rest: Spot {
    not skipped.has(name) and differ(@atom(name, rest), field_atom(incoming, name, rest))
  }
}

spec fn DraftObject.was_said(self, rows: Rows, copies: [EntityCopy], ref: Ref) -> Bool {
  every name: Text, rest: Spot {
    if @atom(name, rest) is some(atom) { is_said(rows, copies, ref, name, rest, atom) }
  }
}

proof fn clash_in_object(object: DraftObject, incoming: Fields) {
  claim if object.clashes(incoming, []) { Draft.object(object).clashes(:object(incoming)) }

  prove every name: Text, rest: Spot {
    object.atom(name, rest) == Draft.object(object).atom(:field(name, rest))
      and field_atom(incoming, name, rest) == atom_at(:object(incoming), :field(name, rest))
  }
}

proof fn clash_in_field(object: DraftObject, incoming: Fields, name: Text) {
  require incoming.has(name)

  spec field = object.changed.get(name)
  claim if field is some(draft) and draft.clashes(incoming[name]) { object.clashes(incoming, []) }
  claim if field is none and object.base.has(name) and clash(object.base[name], incoming[name]) {
    object.clashes(incoming, [])
  }
}

proof fn clash_in_item(drafts: List<Draft>, items: List<Value>, index: Int) {
  require 0 <= index < min(drafts.size, items.size)
  claim if drafts[index].clashes(items[index]) { Draft.list(drafts).clashes(:list(items)) }

  prove every rest: Spot {
    drafts[index].atom(rest) == Draft.list(drafts).atom(:item(index, rest))
      and atom_at(items[index], rest) == atom_at(:list(items), :item(index, rest))
  }
}
