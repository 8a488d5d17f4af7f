// Lemmas that carry the rules for adding from one copy to the next.

part of storing

// What storing one copy does.
spec fn is_stored(step: Addition, entity: EntityCopy) -> Bool {
  given = Value.object(entity.fields)
  identical(step.copies, [entity])
    and every other: Ref {
      other == entity.ref or identical(step.after.get(other), step.before.get(other))
    }
    and step.after.get(entity.ref) is some(now)
    and if step.before.get(entity.ref) is some(was) {
      merging.is_merged(:object(was), given, step.winner, :object(now))
        and every each in step.disagreements {
          each.ref == entity.ref and merging.is_conflict(:object(was), given, Conflict {
            path: each.path,
            older: each.older,
            newer: each.newer,
          })
        }
        and every any_path: AnyPath {
          spec path = any_path.path
          if merging.is_disputed_at(:object(was), given, path) {
            step.disagreements.any(each => each.path == path)
          }
        }
    } else {
      identical(now, entity.fields) and step.disagreements.is_empty()
    }
}

spec fn joined(done: Addition, step: Addition) -> Addition {
  Addition {
    ..done,
    copies: done.copies + step.copies,
    after: step.after,
    disagreements: done.disagreements + step.disagreements,
  }
}

spec fn is_next(done: Addition, step: Addition, entity: EntityCopy) -> Bool {
  identical(step.before, done.after) and step.winner == done.winner and is_stored(step, entity)
}

proof fn step_at_spot(step: Addition, entity: EntityCopy, ref: Ref, spot: Spot) {
  require is_stored(step, entity)

  spec kept = stored_atom(step.after, ref, spot)
  claim if kept is some(atom) { step.was_said(ref, spot, atom) }
  claim every atom: Atom {
    if means(stored_atom(step.before, ref, spot), atom)
        or (ref == entity.ref and atom_at(:object(entity.fields), spot) == atom) {
      means(kept, atom) or step.reports_loss(ref, spot, atom)
    }
  }

  if ref == entity.ref and step.before.get(ref) is some(was) and step.after.get(ref) is some(now) {
    merging.merged_at_spot(:object(was), :object(entity.fields), step.winner, :object(now), spot)
    if merging.lost_atom(:object(was), :object(entity.fields), step.winner, spot) is some(lost) {
      path = merging.shared_path(:object(was), :object(entity.fields), spot)
      prove merging.is_disputed_at(:object(was), :object(entity.fields), AnyPath { path }.path)
      report = step.disagreements.first_where(each => each.path == path)
      prove report is some(each)
        and each.ref == ref
        and atom_under(each.path, step.winner.reject(each.older, each.newer), spot) == lost
    }
  }
}

proof fn still_right_at_spots(done: Addition, step: Addition, entity: EntityCopy) {
  require is_next(done, step, entity)
  require done.invents_nothing(), done.loses_nothing_silently()

  spec all = joined(done, step)
  claim all.invents_nothing()
  claim all.loses_nothing_silently()

  prove every ref: Ref, spot: Spot {
    if stored_atom(all.after, ref, spot) is some(atom) { all.was_said(ref, spot, atom) }
  } by {
    step_at_spot(step, entity, ref, spot)
  }

  prove every ref: Ref, spot: Spot, atom: Atom {
    if all.was_said(ref, spot, atom) {
      means(stored_atom(all.after, ref, spot), atom) or all.reports_loss(ref, spot, atom)
    }
  } by {
    step_at_spot(step, entity, ref, spot)
    prove done.was_said(ref, spot, atom)
      or (ref == entity.ref and atom_at(:object(entity.fields), spot) == atom)
    prove if done.reports_loss(ref, spot, atom) or step.reports_loss(ref, spot, atom) {
      all.reports_loss(ref, spot, atom)
    }
  }
}
