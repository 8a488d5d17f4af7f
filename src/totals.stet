// Tells whether a paged list has fewer items than its total.

import json
import ./rebuilding_rules { is_short_of_total }
import ./schemas { Schema }
import ./storing { Rows }
import ./values { Path, Ref, field_at }

// This looks the list up in the row, since a list inside another list can have the same path.
pub fn is_short(schema: Schema, rows: Rows, ref: Ref, path: Path) -> Bool {
  claim result == is_short_of_total(schema, rows, ref, path)

  schema.keyed_lists(ref.type_name).any(list => {
    list.path == path
      and list.extent is :paged_with_total(total_path)
      and rows.get(ref) is some(row)
      and field_at(row, path) is some(:list(items))
      and field_at(row, total_path) is some(:number(total))
      and exceeds(total, items.size)
  })
}

pub fn exceeds(total: json.Number, count: Size) -> Bool {
  if total.compare(json.Number.from_int(count)) is some(order) { return order > 0 }

  // Its exponent has over 15 digits, so it's zero, or nearly zero, or beyond any count.
  source = total.source.lower_ascii()
  digits = source.cut('e').0
  is_positive = not digits.starts_with("-") and digits.bytes.any(byte => byte is '1'..='9')
  is_positive and (count == 0 or not source.contains("e-"))
}
