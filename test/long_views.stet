// Checks that a view's time grows with its length, and not with the square of that.

import entities { EntityType, Ref, Schema, Tables, View }
import ./timing { Timer }

const size = 100_000

// Each case takes about a tenth of a second. One that compares all pairs takes ten seconds or more.
const time_limit = 3s

// Each piece of a view's syntax, repeated between one pair of braces. The # becomes a number.
table Piece             | text: Str {
  absent_name           | "absent#"
  known_name            | "known#"
  quoted_name           | `"absent #",`
  names_of_one_type     | "type0:absent#"
  one_name_of_each_type | "type#:absent"
  braces                | `known# { a }`
  repeat                | "absent# ^"
}

fn main() -> u8 {
  var tables = Tables(Schema(List.filled_by(size, n => EntityType { name: "type{n}" })))
  fields = List.filled_by(size, n => ",\"known{n}\":1").join("")
  _ = tables.add(:entity("type0"), "\{\"id\":1{fields}}")

  var timer = Timer()
  for piece in Piece.all {
    view = List.filled_by(size, n => piece.text.replace("#", "{n}")).join(" ") + " *"
    timer.run("{piece.name} and a *", time_limit, () => {
      _ = tables.rebuild(:ref(Ref("type0", "1")), View.parse(view))
    })
  }

  timer.finish()
}
