// Lemmas for the claims about merging.

part of merging

// Two values clash at the top, or else in a field or an item that both have.
proof fn clash_by_parts(a: Value, b: Value) {
  claim clash(a, b)
    == (clash_at(a, b, :here) or match (a, b) {
      (:object(left), :object(right)) => any name, value in right {
        left.has(name) and clash(left[name], value)
      }
      (:list(left), :list(right)) => any index, item in right {
        index < left.size and clash(left[index], item)
      }
      else => false
    })

  if a is :object(left) and b is :object(right) {
    prove every name: Text, spot: Spot {
      if left.has(name) and right.has(name) {
        clash_at(left[name], right[name], spot) == clash_at(a, b, :field(name, spot))
      }
    }
  } else if a is :list(left) and b is :list(right) {
    prove every index in 0..min(left.size, right.size) {
      every spot: Spot {
        clash_at(left[index], right[index], spot) == clash_at(a, b, :item(index, spot))
      }
    }
  }
}

// Goes toward a spot for as long as both values are plain objects that have the next field.
pub spec fn shared_path(a: Value, b: Value, spot: Spot) -> [Text] {
  (:object(left), :object(right), :field(name, rest)) = (a, b, spot) else return []
  if left.has(name) and right.has(name) {
    [name] + shared_path(left[name], right[name], rest)
  } else {
    []
  }
}

// What's at a spot in the value that loses a dispute around it, if there's such a dispute.
pub spec fn lost_atom(before: Value, incoming: Value, winner: Winner, spot: Spot) -> Atom? {
  path = shared_path(before, incoming, spot)
  older = try value_at(before, path)
  newer = try value_at(incoming, path)
  if in_dispute(older, newer) {
    atom_under(path, lost_value(winner, older, newer), spot)
  } else {
    none
  }
}

pub proof fn merged_at_spot(
  site: Site,
  before: Value,
  incoming: Value,
  winner: Winner,
  after: Value,
  spot: Spot,
) {
  require is_merged(site, before, incoming, winner, after), not site.covers(spot)

  spec older = atom_at(before, spot)
  spec newer = atom_at(incoming, spot)
  spec kept = atom_at(after, spot)
  spec lost = lost_atom(before, incoming, winner, spot)
  claim not site.covers_path(shared_path(before, incoming, spot))
  claim kept is none or kept == older or kept == newer
  claim older is none or kept == older or lost == older
  claim if newer is some(atom) { means(kept, atom) or lost == newer }
  claim if winner is :older and older is not none { kept == older }
  claim if winner is :newer and newer is some(atom) { means(kept, atom) }

  (:object(left), :object(right), :object(merged)) = (before, incoming, after) else {
    prove in_dispute(before, incoming) or not clash_at(before, incoming, spot)
    return
  }

  if spot is :field(name, rest) and left.has(name) and right.has(name) {
    merged_at_spot(site.inside(name), left[name], right[name], winner, merged[name], rest)
  }
}

pub proof fn merged_at_path(
  site: Site,
  before: Value,
  incoming: Value,
  winner: Winner,
  after: Value,
  path: [Text],
) {
  require is_merged(site, before, incoming, winner, after), not site.covers_path(path)

  spec older = value_at(before, path)
  spec newer = value_at(incoming, path)
  spec kept = value_at(after, path)
  claim if omits(before, path) and omits(incoming, path) { omits(after, path) }
  claim if older is not none and omits(incoming, path) { identical(kept, older) }
  claim if newer is not none and omits(before, path) { identical(kept, newer) }
  claim if older is some(was) and newer is some(given) and in_dispute(was, given) {
    identical(kept, some(kept_value(winner, was, given)))
  }

  (:object(left), :object(right), :object(merged)) = (before, incoming, after) else return
  if path.first() is some(name) and left.has(name) and right.has(name) {
    merged_at_path(site.inside(name), left[name], right[name], winner, merged[name], path[1..])
  }
}
