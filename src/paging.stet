// Tells whether a paged list has more to fetch, by its flag or its total.

import json
import ./keying { KeyedList }
import ./rebuilding_rules { is_flagged, is_short_of_total }
import ./schemas { Schema }
import ./storing { Rows }
import ./values { Fields, Path, Ref, field_at }

// This looks the list up in the row, since a list inside another list can have the same path.
// A false flag doesn't outweigh the total, or a last page alone would pass for complete.
pub fn is_unfinished(schema: Schema, ref: Ref, row: Fields, path: Path) -> Bool {
  claim every rows: Rows {
    if rows.get(ref) is some(stored) and identical(stored, row) {
      result == (is_flagged(schema, rows, ref, path) or is_short_of_total(schema, rows, ref, path))
    }
  }

  schema.keyed_lists(ref.type_name).any(list => {
    list.path == path
      and (list.flag is not none or list.extent is :paged_with_total(_))
      and field_at(row, path) is some(:list(items))
      and (has_true_flag(list, row) or has_total_over(items.size, list, row))
  })
}

fn has_true_flag(list: KeyedList, row: Fields) -> Bool {
  list.flag is some(flag_path) and field_at(row, flag_path) is some(:bool(true))
}

fn has_total_over(count: Size, list: KeyedList, row: Fields) -> Bool {
  list.extent is :paged_with_total(total_path)
    and field_at(row, total_path) is some(:number(total))
    and exceeds(total, count)
}

pub fn exceeds(total: json.Number, count: Size) -> Bool {
  if total.compare(json.Number.from_int(count)) is some(order) { return order > 0 }

  // Its exponent has over 15 digits, so it's zero, or nearly zero, or beyond any count.
  source = total.source.lower_ascii()
  digits = source.cut('e').0
  is_positive = not digits.starts_with("-") and digits.bytes.any(byte => byte is '1'..='9')
  is_positive and (count == 0 or not source.contains("e-"))
}
