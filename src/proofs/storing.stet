// Lemmas that carry the rules for adding from one copy to the next.

part of storing

spec fn site_of(step: Addition, entity: EntityCopy) -> Site {
  Site { lists: step.schema.keyed_lists(entity.ref.type_name), path: [] }
}

// What storing one copy does.
spec fn is_stored(step: Addition, entity: EntityCopy) -> Bool {
  given = Value.object(entity.fields)
  site = site_of(step, entity)
  identical(step.copies, [entity])
    and every other: Ref {
      other == entity.ref or identical(step.after.get(other), step.before.get(other))
    }
    and step.after.get(entity.ref) is some(now)
    and if step.before.get(entity.ref) is some(was) {
      is_merged(site, :object(was), given, step.winner, :object(now))
        and every each in step.disagreements {
          each.ref == entity.ref
            and (site.covers_path(each.path)
              or is_dispute(:object(was), given, each.path, each.older, each.newer))
        }
        and every any_path: AnyPath {
          spec path = any_path.path
          if is_disputed_at(:object(was), given, path) and not site.covers_path(path) {
            step.disagreements.any(each => each.path == path)
          }
        }
    } else {
      identical(now, entity.fields) and step.disagreements.is_empty()
    }
}

spec fn joined(done: Addition, step: Addition) -> Addition {
  Addition {
    ..done,
    copies: done.copies + step.copies,
    after: step.after,
    disagreements: done.disagreements + step.disagreements,
  }
}

spec fn is_next(done: Addition, step: Addition, entity: EntityCopy) -> Bool {
  identical(step.schema, done.schema)
    and identical(step.before, done.after)
    and step.winner == done.winner
    and is_stored(step, entity)
}

proof fn still_keeps_the_rules(done: Addition, step: Addition, entity: EntityCopy) {
  require is_next(done, step, entity), done.keeps_the_rules()
  claim joined(done, step).keeps_the_rules()

  still_right_at_spots(done, step, entity)
  still_real(done, step, entity)
  still_right_for_fields(done, step, entity)
  prove every ref: Ref, spot: Spot {
    if not done.is_keyed(ref, spot) { joined(done, step).keeps_winner_at(ref, spot) }
  } by {
    still_keeps_winner(done, step, entity, ref, spot)
  }
}

proof fn step_at_spot(step: Addition, entity: EntityCopy, ref: Ref, spot: Spot) {
  require is_stored(step, entity), not step.is_keyed(ref, spot)

  spec kept = stored_atom(step.after, ref, spot)
  claim if kept is some(atom) { step.was_said(ref, spot, atom) }
  claim every atom: Atom {
    if means(stored_atom(step.before, ref, spot), atom)
        or (ref == entity.ref and atom_at(:object(entity.fields), spot) == atom) {
      means(kept, atom) or step.reports_loss(ref, spot, atom)
    }
  }

  if ref == entity.ref and step.before.get(ref) is some(was) and step.after.get(ref) is some(now) {
    merging.merged_at_spot(
      site_of(step, entity),
      :object(was),
      :object(entity.fields),
      step.winner,
      :object(now),
      spot,
    )
  }
}

proof fn still_right_at_spots(done: Addition, step: Addition, entity: EntityCopy) {
  require is_next(done, step, entity)
  require done.invents_nothing(), done.loses_nothing_silently()

  spec all = joined(done, step)
  claim all.invents_nothing()
  claim all.loses_nothing_silently()

  prove every ref: Ref, spot: Spot {
    if stored_atom(all.after, ref, spot) is some(atom) and not all.is_keyed(ref, spot) {
      all.was_said(ref, spot, atom)
    }
  } by {
    step_at_spot(step, entity, ref, spot)
  }

  prove every ref: Ref, spot: Spot, atom: Atom {
    if all.was_said(ref, spot, atom) and not all.is_keyed(ref, spot) {
      means(stored_atom(all.after, ref, spot), atom) or all.reports_loss(ref, spot, atom)
    }
  } by {
    step_at_spot(step, entity, ref, spot)
  }
}

proof fn under_is_inside(value: Value, path: [Text], inner: Value, spot: Spot) {
  claim if identical(value_at(value, path), some(inner))
      and atom_under(path, inner, spot) is some(atom) {
    atom_at(value, spot) == atom
  }

  if value is :object(fields)
      and spot is :field(name, rest)
      and fields.has(name)
      and path.size > 0 {
    under_is_inside(fields[name], path[1..], inner, rest)
  }
}

proof fn still_real(done: Addition, step: Addition, entity: EntityCopy) {
  require is_next(done, step, entity)
  require done.invents_nothing(), done.reports_only_real_ones()

  spec all = joined(done, step)
  claim all.reports_only_real_ones()

  was = step.before.get(entity.ref) else return
  prove every each in step.disagreements {
    if not all.is_keyed_path(each.ref, each.path) { all.is_real(each) }
  } by {
    prove every spot: Spot {
      if atom_under(each.path, each.older, spot) is some(atom) {
        stored_atom(done.after, entity.ref, spot) == atom
      }
    } by {
      under_is_inside(:object(was), each.path, each.older, spot)
    }
  }
}

proof fn still_right_for_fields(done: Addition, step: Addition, entity: EntityCopy) {
  require is_next(done, step, entity), done.is_right_for_each_field()
  claim joined(done, step).is_right_for_each_field()

  prove every field: Field {
    if not done.is_keyed_path(field.ref, field.path) { joined(done, step).is_right_for(field) }
  } by {
    still_right_for(done, step, entity, field)
  }
}

proof fn still_right_for(done: Addition, step: Addition, entity: EntityCopy, field: Field) {
  require is_next(done, step, entity), done.is_right_for(field)
  require not done.is_keyed_path(field.ref, field.path)

  spec all = joined(done, step)
  claim all.is_right_for(field)

  if field.ref == entity.ref
      and step.before.get(field.ref) is some(was)
      and step.after.get(field.ref) is some(now) {
    merging.merged_at_path(
      site_of(step, entity),
      :object(was),
      :object(entity.fields),
      step.winner,
      :object(now),
      field.path,
    )
    if is_disputed_at(:object(was), :object(entity.fields), AnyPath { path: field.path }.path) {
      prove step.disagreements.any(each => each.path == field.path)
    }
  }
}

proof fn still_keeps_winner(
  done: Addition,
  step: Addition,
  entity: EntityCopy,
  ref: Ref,
  spot: Spot,
) {
  require is_next(done, step, entity), done.keeps_winner_at(ref, spot)
  require not done.is_keyed(ref, spot)
  claim joined(done, step).keeps_winner_at(ref, spot)

  if ref == entity.ref and step.before.get(ref) is some(was) and step.after.get(ref) is some(now) {
    merging.merged_at_spot(
      site_of(step, entity),
      :object(was),
      :object(entity.fields),
      step.winner,
      :object(now),
      spot,
    )
  }
}
