// Checks that a page's time doesn't grow with its list, and that any other copy's grows in
// proportion.

import entities { DisagreementsTooLarge, EntityType, KeyedList, Ref, Schema, Tables }
import ./timing { Timer }

// A case takes about half a second. One that walks the list for each page or item takes minutes.
const time_limit = 5s

const page_count = 10_000
const page_size = 20
const label_count = 100_000

type Case =
  | new_pages
  | overlapping_pages
  | pages_in_one_reply
  | refused_pages
  | pages_between
  | reversed_labels

fn main() -> u8 {
  var timer = Timer()
  for case in Case.all { timer.run(case.name, time_limit, () => run(case)) }
  timer.finish()
}

fn run(case: Case) {
  var tables = Tables(Schema([
    EntityType { name: "comment" },
    EntityType {
      name: "post",
      nests: [("comments", :entity("comment"))],
      keyed_lists: [
        KeyedList { path: ["labels"], key: :field("name"), extent: :whole },
        KeyedList { path: ["comments"], key: :item, extent: :paged },
        KeyedList { path: ["page", "edges"], key: :field("name"), extent: :paged },
      ],
    },
  ]))

  all = List.filled_by(page_count * page_size, n => n)
  match case {
    :new_pages => {
      for page in all.chunks(page_size) { _ = add(edit tables, post("comments", list(page, "#"))) }
      check_field(tables, "comments", list(all, "<comment #>"))
    }
    :overlapping_pages => {
      for page in overlapping(all) { _ = add(edit tables, page) }
      check_field(tables, "page", edges(all))
    }
    :pages_in_one_reply => {
      _ = add(edit tables, "[{overlapping(all).join(",")}]")
      check_field(tables, "page", edges(all))
    }
    :refused_pages => {
      _ = add(edit tables, post("page", edges(all)))
      reply = "[{post("page", edges([-1]))},{post("page", "null")}]"
      for _ in 0..page_count {
        _ = tables.add(:entity("post"), reply, 10_000) catch DisagreementsTooLarge(_) {}
      }

      check_field(tables, "page", edges(all))
    }
    :pages_between => {
      _ = add(edit tables, post("page", edges(all.filter(n => n % 2 == 1))))
      _ = add(edit tables, post("page", edges(all)))
      check_field(tables, "page", edges(all))
    }
    :reversed_labels => {
      _ = add(edit tables, post("labels", named(all[..label_count])))
      reversed = named(all[..label_count].reversed())
      if add(edit tables, post("labels", reversed)) != 1 {
        panic("a new order is one disagreement")
      }

      check_field(tables, "labels", reversed)
    }
  }
}

// Each page begins with the last item of the one before.
fn overlapping(all: [Int]) -> List<Text> {
  List.filled_by(
    page_count,
    n => post("page", edges(all[max(0, n * page_size - 1)..(n + 1) * page_size])),
  )
}

// Writes an item for each number, with that in place of the #.
fn list(numbers: [Int], item: Str) -> Text {
  "[{numbers.map(n => item.replace("#", "{n}")).join(",")}]"
}

fn named(numbers: [Int]) -> Text { list(numbers, `{"name":#}`) }

fn edges(numbers: [Int]) -> Text { "\{\"edges\":{named(numbers)}}" }

fn post(field: Str, value: Str) -> Text { "\{\"id\":1,\"{field}\":{value}}" }

// Returns the number of disagreements.
fn add(edit tables: Tables, reply: Str) -> Size {
  tables.add(:entity("post"), reply).disagreements.size
}

fn check_field(tables: Tables, field: Str, expected: Str) {
  row = tables.get(Ref("post", "1")) else panic("the post was added")
  if "{row[field]}" != expected { panic("the list should have every item, in order") }
}
