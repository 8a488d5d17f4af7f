// Lemmas for the claims about merging.

part of merging

// Two values clash at the top, or else in a field or an item that both have.
proof fn clash_by_parts(a: Value, b: Value) {
  claim clash(a, b)
    == (clash_at(a, b, :here) or match (a, b) {
      (:object(left), :object(right)) => any name, value in right {
        left.has(name) and clash(left[name], value)
      }
      (:list(left), :list(right)) => any index, item in right {
        index < left.size and clash(left[index], item)
      }
      else => false
    })

  if a is :object(left) and b is :object(right) {
    prove every name: Text, spot: Spot {
      if left.has(name) and right.has(name) {
        clash_at(left[name], right[name], spot) == clash_at(a, b, :field(name, spot))
      }
    }
  } else if a is :list(left) and b is :list(right) {
    prove every index in 0..min(left.size, right.size) {
      every spot: Spot {
        clash_at(left[index], right[index], spot) == clash_at(a, b, :item(index, spot))
      }
    }
  }
}
