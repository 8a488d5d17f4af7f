// What a rebuild has to give, for its claims. None of this is built.

import json { Tree }
import ./spots { Atom, Spot, atom_in_tree, atom_of }
import ./storing { Rows }
import ./values { Value }

// A field of a plain object, or of the entity that a reference names.
pub spec fn field_of(rows: Rows, value: Value, name: Text) -> Value? {
  match value {
    :object(fields) => fields.get(name)
    :ref(ref) => rows.field(ref, name)
    else => none
  }
}

// What's at a spot if each reference is replaced by its entity's row.
pub spec fn known_atom(rows: Rows, value: Value, spot: Spot) -> Atom? {
  match spot {
    :here => if value is :ref(_) { Atom.object } else { atom_of(value) }
    :field(name, rest) => known_atom(rows, try field_of(rows, value, name), rest)
    :item(index, rest) => {
      :list(items) = value else return none
      known_atom(rows, try items.get(index), rest)
    }
  }
}

// Everything in the tree is known at the same spot, and no list is shortened.
pub spec fn invents_nothing(rows: Rows, value: Value, tree: Tree) -> Bool {
  every spot: Spot {
    if atom_in_tree(tree, spot) is some(atom) { known_atom(rows, value, spot) == atom }
  }
}

pub spec fn invents_no_field(rows: Rows, fields: values.Fields, tree: Tree) -> Bool {
  tree is :object(_) and every name: Text {
    if tree.member_named(name) is some(member) {
      fields.get(name) is some(field) and invents_nothing(rows, field, member)
    }
  }
}
