// What adding a reply has to do, for its claims. None of this is built.

import ./merging { Winner }
import ./merging_rules { in_dispute, kept_value, lost_value }
import ./schemas { Schema }
import ./splitting { EntityCopy }
import ./spots {
  Atom, Spot, atom_at, atom_under, differ, field_atom, is_under, means, omits, value_at,
}
import ./storing { Disagreement, Rows }
import ./values { Fields, Ref, Value }

// The copies as the rules below take them. Only the one that makes an entity's row gives its
// identifier fields, since the others can only spell the same identifier again.
pub spec fn with_ids_once(schema: Schema, rows: Rows, copies: [EntityCopy]) -> [EntityCopy] {
  claim result.size == copies.size
  claim every index, each in copies { result[index].ref == each.ref }

  last = copies.last() else return []
  earlier = with_ids_once(schema, rows, copies[..copies.size - 1])
  has_row = rows.get(last.ref) is not none or earlier.any(each => each.ref == last.ref)
  earlier + [if has_row { last.without_id(schema) } else { last }]
}

pub spec fn disputes_no_id(schema: Schema, disagreements: [Disagreement]) -> Bool {
  every each in disagreements {
    each.path.size > 0 and not schema.id_fields(each.ref.type_name).has(each.path[0])
  }
}

// The entity's row, or one of its copies, has this atom at a spot in the named field.
pub spec fn is_said(
  rows: Rows,
  copies: [EntityCopy],
  ref: Ref,
  name: Text,
  rest: Spot,
  atom: Atom,
) -> Bool {
  (rows.get(ref) is some(row) and field_atom(row, name, rest) == atom) or any each in copies {
    each.ref == ref and field_atom(each.fields, name, rest) == atom
  }
}

// Outside its identifier fields, some copy differs from the stored row or from another copy.
pub spec fn has_contradiction(schema: Schema, rows: Rows, copies: [EntityCopy]) -> Bool {
  any each in copies {
    any name: Text, rest: Spot, atom: Atom {
      not schema.id_fields(each.ref.type_name).has(name)
        and is_said(rows, copies, each.ref, name, rest, atom)
        and differ(atom, field_atom(each.fields, name, rest))
    }
  }
}

pub spec fn gives_keyed_list(schema: Schema, copies: [EntityCopy]) -> Bool {
  any each in copies {
    any list in schema.keyed_lists(each.ref.type_name) {
      value_at(:object(each.fields), list.path) is some(:list(_))
    }
  }
}

// The tables before and after a reply's copies were added, and what the caller was told.
pub spec data Addition {
  schema: Schema,
  before: Rows,
  copies: [EntityCopy],
  winner: Winner,
  after: Rows,
  disagreements: [Disagreement],
}

pub spec fn addition(
  schema: Schema,
  before: Rows,
  copies: [EntityCopy],
  winner: Winner,
  after: Rows,
  disagreements: [Disagreement],
) -> Addition {
  Addition { schema, before, copies, winner, after, disagreements }
}

// The rules below leave out what's at a keyed list's path, or inside it.
pub spec fn Addition.is_keyed(self, ref: Ref, spot: Spot) -> Bool {
  any list in @schema.keyed_lists(ref.type_name) { is_under(list.path, spot) }
}

pub spec fn Addition.is_keyed_path(self, ref: Ref, path: [Text]) -> Bool {
  any list in @schema.keyed_lists(ref.type_name) { list.path.is_prefix_of(path) }
}

pub spec fn stored_atom(rows: Rows, ref: Ref, spot: Spot) -> Atom? {
  atom_at(:object(try rows.get(ref)), spot)
}

// The tables had this before, or a copy gave it.
pub spec fn Addition.was_said(self, ref: Ref, spot: Spot, atom: Atom) -> Bool {
  stored_atom(@before, ref, spot) == atom or any each in @copies {
    each.ref == ref and atom_at(:object(each.fields), spot) == atom
  }
}

// There's a row for an entity exactly if there was one, or a copy of it has come.
pub spec fn Addition.has_the_right_rows(self) -> Bool {
  every ref: Ref {
    (@after.get(ref) is not none)
      == (@before.get(ref) is not none or @copies.any(each => each.ref == ref))
  }
}

pub spec fn Addition.invents_nothing(self) -> Bool {
  every ref: Ref, spot: Spot {
    if stored_atom(@after, ref, spot) is some(atom) and not @is_keyed(ref, spot) {
      @was_said(ref, spot, atom)
    }
  }
}

// This is in the value that lost one of the disagreements.
pub spec fn Addition.reports_loss(self, ref: Ref, spot: Spot, atom: Atom) -> Bool {
  any each in @disagreements {
    each.ref == ref
      and means(atom_under(each.path, lost_value(@winner, each.older, each.newer), spot), atom)
  }
}

// Whatever was said is now in the tables, or else the caller has been given it.
pub spec fn Addition.loses_nothing_silently(self) -> Bool {
  every ref: Ref, spot: Spot, atom: Atom {
    if @was_said(ref, spot, atom) and not @is_keyed(ref, spot) {
      means(stored_atom(@after, ref, spot), atom) or @reports_loss(ref, spot, atom)
    }
  }
}

// Each disagreement sets a copy's value against something that was said, and that really differs.
pub spec fn Addition.is_real(self, disagreement: Disagreement) -> Bool {
  Disagreement { ref, path, older, newer, .. } = disagreement
  in_dispute(older, newer)
    and any each in @copies {
      each.ref == ref and identical(value_at(:object(each.fields), path), some(newer))
    }
    and every spot: Spot {
      if atom_under(path, older, spot) is some(atom) and not @is_keyed(ref, spot) {
        @was_said(ref, spot, atom)
      }
    }
}

pub spec fn Addition.reports_only_real_ones(self) -> Bool {
  every each in @disagreements { @is_keyed_path(each.ref, each.path) or @is_real(each) }
}

// A field of an entity, or of a plain object in it.
pub spec data Field { ref: Ref, path: [Text] }

pub spec fn Field.stored_in(self, rows: Rows) -> Value? {
  value_at(:object(try rows.get(@ref)), @path)
}

// The fields give this one or omit it, and don't have a null or a list on the way to it.
pub spec fn Field.fits(self, fields: Fields) -> Bool {
  omits(:object(fields), @path) or value_at(:object(fields), @path) is not none
}

// The values that the tables and then each copy have for the field. It's none if one doesn't fit.
pub spec fn Field.values_in(self, rows: Rows, copies: [EntityCopy]) -> [Value]? {
  last = copies.last() else {
    if rows.get(@ref) is some(row) and not @fits(row) { return none }
    return if @stored_in(rows) is some(value) { [value] } else { [] }
  }

  earlier = try @values_in(rows, copies[..copies.size - 1])
  if last.ref != @ref { return earlier }
  if not @fits(last.fields) { return none }
  if value_at(:object(last.fields), @path) is some(value) { earlier + [value] } else { earlier }
}

pub spec fn Addition.is_right_for(self, field: Field) -> Bool {
  given = field.values_in(@before, @copies) else return true
  kept = field.stored_in(@after)
  if given.size == 0 {
    return if @after.get(field.ref) is some(row) { omits(:object(row), field.path) } else { true }
  }

  // Copies that omit a field leave it just as it was, whether they come before or after.
  if given.size == 1 { return identical(kept, some(given[0])) }

  // The first two that disagree are both reported. If there's no third, the winner's value stays.
  if not in_dispute(given[0], given[1]) { return true }
  (given.size > 2 or identical(kept, some(kept_value(@winner, given[0], given[1]))))
    and any each in @disagreements {
      each.ref == field.ref
        and each.path == field.path
        and identical(each.older, given[0])
        and identical(each.newer, given[1])
    }
}

pub spec fn Addition.is_right_for_each_field(self) -> Bool {
  every field: Field {
    @is_keyed_path(field.ref, field.path) or @is_right_for(field)
  }
}

// The newest or the oldest of an entity's stored row and its copies.
pub spec fn winning_copy(rows: Rows, copies: [EntityCopy], winner: Winner, ref: Ref) -> Value? {
  last = copies.last() else return Value.object(try rows.get(ref))
  earlier = winning_copy(rows, copies[..copies.size - 1], winner, ref)
  if last.ref == ref and (winner is :newer or earlier is none) {
    Value.object(last.fields)
  } else {
    earlier
  }
}

pub spec fn Addition.keeps_winner_at(self, ref: Ref, spot: Spot) -> Bool {
  fields = winning_copy(@before, @copies, @winner, ref) else return @after.get(ref) is none
  if atom_at(fields, spot) is some(atom) {
    means(stored_atom(@after, ref, spot), atom)
  } else {
    true
  }
}

// However many copies disagree, all that the winning one says is in the tables.
pub spec fn Addition.keeps_each_winner(self) -> Bool {
  every ref: Ref, spot: Spot { @is_keyed(ref, spot) or @keeps_winner_at(ref, spot) }
}

pub spec fn Addition.keeps_the_rules(self) -> Bool {
  @has_the_right_rows()
    and @invents_nothing()
    and @loses_nothing_silently()
    and @reports_only_real_ones()
    and @is_right_for_each_field()
    and @keeps_each_winner()
}
