// Lets a claim talk about every place inside a value. None of this is built.

import json { Tree }
import ./values { Ref, Value }

// The way from the top of a value to one place in it.
pub spec type Spot = here | field(Text, Spot) | item(Int, Spot)

// What's at one spot, apart from anything inside it. A list's atom has its length.
pub spec type Atom =
  | null
  | bool(Bool)
  | number(json.Number)
  | text(Text)
  | list(Int)
  | object
  | ref(Ref)

pub spec fn atom_of(value: Value) -> Atom {
  match value {
    :null => :null
    :bool(flag) => :bool(flag)
    :number(number) => :number(number)
    :text(text) => :text(text)
    :list(items) => :list(items.size)
    :object(_) => :object
    :ref(ref) => :ref(ref)
  }
}

pub spec fn atom_in_tree(tree: Tree, spot: Spot) -> Atom? {
  match spot {
    :field(name, rest) => atom_in_tree(try tree.member_named(name), rest)
    :item(index, rest) => {
      :list(items) = tree else return none
      atom_in_tree(try items.get(index), rest)
    }
    :here => match tree {
      :null => Atom.null
      :bool(flag) => Atom.bool(flag)
      :number(number) => Atom.number(number)
      :text(text) => Atom.text(text)
      :list(items) => Atom.list(items.size)
      :object(_) => Atom.object
    }
  }
}
