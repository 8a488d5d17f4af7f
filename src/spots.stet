// Lets a claim talk about every place inside a value. None of this is built.

import json { Tree }
import ./values { Fields, Ref, Value }

// The way from the top of a value to one place in it.
pub spec type Spot = here | field(Text, Spot) | item(Int, Spot)

// What's at one spot, apart from anything inside it. A list's atom has its length.
pub spec type Atom =
  | null
  | bool(Bool)
  | number(json.Number)
  | text(Text)
  | list(Int)
  | object
  | ref(Ref)

pub spec fn atom_of(value: Value) -> Atom {
  match value {
    :null => :null
    :bool(flag) => :bool(flag)
    :number(number) => :number(number)
    :text(text) => :text(text)
    :list(items) => :list(items.size)
    :object(_) => :object
    :ref(ref) => :ref(ref)
  }
}

pub spec fn atom_at(value: Value, spot: Spot) -> Atom? {
  match spot {
    :here => atom_of(value)
    :field(name, rest) => {
      :object(fields) = value else return none
      atom_at(try fields.get(name), rest)
    }
    :item(index, rest) => {
      :list(items) = value else return none
      atom_at(try items.get(index), rest)
    }
  }
}

pub spec fn field_atom(fields: Fields, name: Str, rest: Spot) -> Atom? {
  atom_at(try fields.get(name), rest)
}

// Two spellings of one number mean the same.
pub spec fn means(found: Atom?, atom: Atom) -> Bool {
  found == atom or (found is some(:number(a)) and atom is :number(b) and a.compare(b) == 0)
}

pub spec fn differ(older: Atom?, newer: Atom?) -> Bool {
  older is not none and newer is some(atom) and not means(older, atom)
}

pub spec fn clash_at(a: Value, b: Value, spot: Spot) -> Bool {
  atom_at(a, spot) is not none
    and atom_at(b, spot) is some(atom)
    and not means(atom_at(a, spot), atom)
}

// Two values both have something at some spot, and it's not the same.
pub spec fn clash(a: Value, b: Value) -> Bool {
  any spot: Spot { clash_at(a, b, spot) }
}

pub spec fn atom_in_tree(tree: Tree, spot: Spot) -> Atom? {
  match spot {
    :field(name, rest) => atom_in_tree(try tree.member_named(name), rest)
    :item(index, rest) => {
      :list(items) = tree else return none
      atom_in_tree(try items.get(index), rest)
    }
    :here => match tree {
      :null => Atom.null
      :bool(flag) => Atom.bool(flag)
      :number(number) => Atom.number(number)
      :text(text) => Atom.text(text)
      :list(items) => Atom.list(items.size)
      :object(_) => Atom.object
    }
  }
}

// For `every`, which would otherwise only cover the paths that are short enough to store.
pub spec data AnyPath { path: [Text] }

// Follows a path through plain objects.
pub spec fn value_at(value: Value, path: [Text]) -> Value? {
  if path.size == 0 { return value }
  :object(fields) = value else return none
  value_at(try fields.get(path[0]), path[1..])
}

// The path leads through plain objects to one that lacks the next field.
pub spec fn omits(value: Value, path: [Text]) -> Bool {
  if path.size == 0 { return false }
  :object(fields) = value else return false
  inner = fields.get(path[0]) else return true
  omits(inner, path[1..])
}

// What's at a spot, given that `value` is at `path`. It's none if the spot is somewhere else.
pub spec fn atom_under(path: [Text], value: Value, spot: Spot) -> Atom? {
  if path.size == 0 { return atom_at(value, spot) }
  :field(name, rest) = spot else return none
  if name == path[0] { atom_under(path[1..], value, rest) } else { none }
}

// The spot is at the path, or inside the value that's there.
pub spec fn is_under(path: [Text], spot: Spot) -> Bool {
  path.size == 0 or (spot is :field(name, rest) and name == path[0] and is_under(path[1..], rest))
}
