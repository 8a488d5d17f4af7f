// What adding a reply has to do, for its claims. None of this is built.

import ./merging { Winner, in_dispute }
import ./splitting { EntityCopy }
import ./spots { Atom, Spot, atom_at, atom_under, means }
import ./storing { Disagreement, Rows }
import ./values { Ref, Value }

// The tables before and after a reply's copies were added, and what the caller was told.
pub spec data Addition {
  before: Rows,
  copies: [EntityCopy],
  winner: Winner,
  after: Rows,
  disagreements: [Disagreement],
}

pub spec fn stored_atom(rows: Rows, ref: Ref, spot: Spot) -> Atom? {
  atom_at(:object(try rows.get(ref)), spot)
}

// The tables had this before, or a copy gave it.
pub spec fn Addition.was_said(self, ref: Ref, spot: Spot, atom: Atom) -> Bool {
  stored_atom(@before, ref, spot) == atom or any each in @copies {
    each.ref == ref and atom_at(:object(each.fields), spot) == atom
  }
}

// There's a row for an entity exactly if there was one, or a copy of it has come.
pub spec fn Addition.has_the_right_rows(self) -> Bool {
  every ref: Ref {
    (@after.get(ref) is not none)
      == (@before.get(ref) is not none or @copies.any(each => each.ref == ref))
  }
}

pub spec fn Addition.invents_nothing(self) -> Bool {
  every ref: Ref, spot: Spot {
    if stored_atom(@after, ref, spot) is some(atom) { @was_said(ref, spot, atom) }
  }
}

// This is in the value that lost one of the disagreements.
pub spec fn Addition.reports_loss(self, ref: Ref, spot: Spot, atom: Atom) -> Bool {
  any each in @disagreements {
    each.ref == ref
      and means(atom_under(each.path, @winner.reject(each.older, each.newer), spot), atom)
  }
}

// Whatever was said is now in the tables, or else the caller has been given it.
pub spec fn Addition.loses_nothing_silently(self) -> Bool {
  every ref: Ref, spot: Spot, atom: Atom {
    if @was_said(ref, spot, atom) {
      means(stored_atom(@after, ref, spot), atom) or @reports_loss(ref, spot, atom)
    }
  }
}

pub spec fn Addition.keeps_the_rules(self) -> Bool {
  @has_the_right_rows() and @invents_nothing() and @loses_nothing_silently()
}
