// What a disagreement counts toward `max_bytes`, as NOTES.md gives it. This checks the package's
// own sums, so it mustn't share a function or a constant with them.

import entities { Disagreement, Value }

fn value_bytes(value: Value) -> Int {
  128 + match value {
    :null | :bool(_) => 0
    :number(number) => number.source.size
    :text(text) => text.size
    :ref(ref) => ref.type_name.size + ref.id.size
    :list(items) => items.sum(item => value_bytes(item))
    :object(fields) => fields.map((name, field) => 48 + name.size + value_bytes(field)).sum()
  }
}

pub fn disagreement_bytes(found: Disagreement) -> Int {
  var values: List<Value> = [:ref(found.ref), found.older, found.newer]
  if found.key is some(key) { values.push(key) }
  128 + found.path.sum(name => 48 + name.size) + values.sum(value => value_bytes(value))
}
