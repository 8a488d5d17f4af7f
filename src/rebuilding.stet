// Puts entities back in place of their references, as a view asks, and lists what isn't known.

part proofs/rebuilding

import json { Tree }
import ./budgeting { Budget, RebuildError }
import ./costs { bytes_per_value, member_bytes }
import ./effort { Effort }
import ./noting { Cursor, Notes, is_noted, noted_bytes }
import ./paging
import ./rebuilding_rules as rules { Place, Request, Task, invents_nothing }
import ./repeating { Part, Parts }
import ./schemas { Schema, SchemaError, identifying_fields }
import ./searching { Visit }
import ./spots { Spot }
import ./storing { Rows }
import ./values { Fields, Levels, MaxDepth, Path, Ref, Value }
import ./views { BlockId, Pick, View, Wanted }

// The fields to fetch for one entity, and its paged lists that have more to fetch. With no `ref`,
// they belong to the reply around the entities.
pub data Missing { ref: Ref?, paths: List<Path> }

pub Missing is Shown {
  fn text(self) -> Text {
    owner = if @ref is some(ref) { "{ref}" } else { "the reply" }
    "{owner}: {@paths.map(path => path.join(".")).join(", ")}"
  }
}

// A field that's missing is left out of `value`, so a null there is one that a reply sent.
pub data Rebuilt { value: Tree, missing: List<Missing> }

pub fn rebuild(
  schema: Schema,
  rows: Rows,
  root: Value,
  view: View,
  max_bytes: Size,
  max_depth: MaxDepth,
) -> Rebuilt fails RebuildError | SchemaError {
  claim if succeeds { invents_nothing(rows, root, result.value) }

  spec request = Request { schema, rows, view }
  claim if succeeds {
    rules.follows_view(request, rules.root_task(request, root), result.value)
  }

  claim if succeeds { rules.lists_only_gaps(request, root, result.missing) }
  claim if succeeds { rules.lists_every_gap(request, root, result.missing) }
  claim if succeeds { rules.lists_every_flagged(request, root, result) }
  claim if succeeds { rules.lists_each_once(result.missing) }
  claim if succeeds { rules.fits(result.missing, max_bytes) }

  for name in views.type_names(view) { _ = schema.type_named(name) }
  effort = Effort(max_bytes, views.block_count(view))
  parts = Parts(rows, view)
  var builder = Builder { schema, rows, view, budget: Budget(max_bytes), effort, parts }
  var cursor = Cursor(none, none)
  value = builder.value(root, :block(views.top(view)), edit cursor, max_depth)
  proof covers_everything(builder, rules.root_task(request, root))
  proof flagged_lists_are_gaps(request, rules.root_task(request, root), value)
  Rebuilt { value, missing: missing_list((take builder.notes).into_map()) }
}

fn missing_list(take missing: Map<Ref?, Set<Path>>) -> List<Missing> {
  claim every gap: Place { rules.is_listed(result, gap) == is_noted(old missing, gap) }
  claim result.sum(each => rules.least_bytes(each.paths)) == noted_bytes(old missing)
  claim rules.lists_each_once(result)

  var list = List<Missing>()
  for (ref, paths) in take missing.into_list() {
    list.push(Missing { ref, paths: paths.into_list() })
  }

  list
}

const no_fields = Fields()

type Builder {
  schema: read Schema,
  rows: read Rows,
  view: read View,
  budget: Budget,
  effort: Effort,
  parts: Parts,
  notes: Notes = Notes(),
}

// A `task` is only for proofs. It names the value that's being rebuilt, and how it's asked for.
fn Builder.value(
  edit self,
  value: Value,
  pick: Pick,
  edit cursor: Cursor,
  levels_left: Levels,
) -> Tree {
  from constants
  decreases (levels_left, 3)
  proved require @knows(cursor)
  claim if succeeds {
    @is_back(cursor, old cursor) and @has_rebuilt(old self, task_at(value, pick, cursor), result)
  }

  @budget.spend(bytes_per_value)
  task: ProofOnly<Task> = proof_only(task_at(value, pick, cursor))
  match value {
    :null => :null
    :bool(_) | :number(_) | :text(_) => @scalar(value, pick, edit cursor)
    // allow(deep-input): levels_inside fails past max_depth, and test/depths.stet shows that fits.
    :list(items) => @list(items, pick, edit cursor, levels_left)
    :object(fields) => {
      wanted = @budget.list_wanted(@view, pick, none, fields)
      @object(fields, wanted, edit cursor, levels_left, task)
    }
    :ref(ref) => {
      proof entity_is_the_same_anywhere(@request(), @planned(), task)
      @effort.look_up(ref)
      @entity(ref, pick, levels_left)
    }
  }
}

// For an item or a field that's about to be written. So an empty list or object takes no level.
fn levels_inside(levels_left: Levels) -> Levels {
  if levels_left == 0 { fail RebuildError.too_deep }
  levels_left - 1
}

fn Builder.list(
  edit self,
  items: List<Value>,
  pick: Pick,
  edit cursor: Cursor,
  levels_left: Levels,
) -> Tree {
  from constants
  decreases (levels_left, 0)
  proved require @knows(cursor)
  spec task = task_at(:list(items), pick, old cursor)
  claim if succeeds {
    @is_back(cursor, old cursor) and @has_rebuilt(old self, task, result)
  }

  proof gaps_at_list(@request(), task)
  if cursor.owner is some(ref)
      and cursor.row is some(row)
      and paging.is_unfinished(@schema, ref, row, cursor.path) {
    @notes.add(edit cursor, edit @budget)
  }

  var trees = List<Tree>()
  for index, item in items {
    invariant @is_back(cursor, old cursor) and trees.size == index and @is_after(old self, task)
    invariant every gap: Place {
      if rules.is_unfinished_list(@request(), task, gap) { @lists(gap) }
    }

    invariant every i in 0..index { @is_built(task_at(items[i], pick, cursor), trees[i]) }

    proof gaps_in_item(@request(), items, index, pick, cursor)
    trees.push(@value(item, pick, edit cursor, levels_inside(levels_left)))
  }

  :list(trees)
}

// A scalar has no fields, so any that the view names in it are missing.
fn Builder.scalar(edit self, value: Value, pick: Pick, edit cursor: Cursor) -> Tree {
  from constants
  proved require @knows(cursor)
  proved require value is :bool(_) | :number(_) | :text(_)
  spec task = task_at(value, pick, old cursor)
  claim if succeeds {
    @is_back(cursor, old cursor) and @has_rebuilt(old self, task, result)
  }

  tree = copy_of_scalar(value, edit @budget)
  wanted = views.wanted(@view, pick, none, no_fields)
  for index, each in wanted {
    invariant every i in 0..index { @covers_field(task, wanted[i].name) }

    proof gaps_in_field(@request(), task, each.name)
    @note_absent(edit cursor, each.name)
  }

  tree
}

// A text is paid for before it's copied.
fn copy_of_scalar(value: Value, edit budget: Budget) -> Tree {
  match value {
    :bool(flag) => :bool(flag)
    :number(number) => {
      budget.spend(number.source.size)
      :number(number)
    }
    :text(text) => {
      budget.spend(text.size)
      :text(text)
    }
    else => panic("only called for a scalar")
  }
}

// 1,000 levels only fit on JavaScript's stack if each takes just two small frames. So this step
// between `value` and `object` is inline, and does its work in calls that return first.
inline fn Builder.entity(edit self, ref: Ref, pick: Pick, levels_left: Levels) -> Tree {
  decreases (levels_left, 2)
  spec task = entity_task(ref, pick)
  claim if succeeds { @has_rebuilt(old self, task, result) }

  :block(id) = pick else return @identifier(ref, levels_left)
  repeats = views.cycle_of(@view, id) is not none
  if repeats and not @parts.enter(ref, id, levels_left, edit @budget, edit @effort) {
    proof identifier_can_stand_in(@request(), ref, id)
    return @identifier(ref, levels_left)
  }

  row = @rows.get(ref)
  fields = row else no_fields
  var cursor = Cursor(ref, row)
  tree =
    @object(fields, @wanted_in_full(ref, id, fields), edit cursor, levels_left, proof_only(task))
  spec written = self
  if repeats { @parts.leave(edit @budget) }
  proof if @parts.open.size < written.parts.open.size { covers_everything(written, task) }
  tree
}

fn Builder.wanted_in_full(self, ref: Ref, id: BlockId, fields: Fields) -> List<Wanted> {
  id_fields = @schema.type_named(ref.type_name).id_fields
  wanted = @budget.list_wanted(@view, :block(id), ref.type_name, fields)

  // Otherwise `*` would pass for complete on an entity that no reply has mentioned.
  if fields.is_empty() and views.has_star(@view, id) {
    return id_fields.map(name => Wanted { name, pick: :as_is }) + wanted
  }

  wanted
}

// Writes just enough to look the entity up: its identifier, and its tag if that's known.
fn Builder.identifier(edit self, ref: Ref, levels_left: Levels) -> Tree {
  decreases (levels_left, 1)
  spec task = entity_task(ref, :as_is)
  claim if succeeds { @has_rebuilt(old self, task, result) }

  entity_type = @schema.type_named(ref.type_name)
  row = @rows.get(ref)
  fields = row else no_fields
  var names = identifying_fields(entity_type)
  names.retain(name => fields.has(name) or entity_type.id_fields.has(name))
  var cursor = Cursor(ref, row)
  wanted = names.map(name => Wanted { name, pick: :as_is })
  @object(fields, wanted, edit cursor, levels_left, proof_only(task))
}

fn Builder.object(
  edit self,
  fields: Fields,
  wanted: [Wanted],
  edit cursor: Cursor,
  levels_left: Levels,
  task: ProofOnly<Task>,
) -> Tree {
  from constants
  decreases (levels_left, 0)
  proved require @knows(cursor)
  proved require is_object_task(@request(), task, fields, wanted, cursor)
  claim if succeeds {
    @is_back(cursor, old cursor) and @has_rebuilt(old self, task, result) and @covers(task)
  }

  // Each level holds its list of wanted fields while those below it are built. So it pays first,
  // and gets nothing back for the absent ones until the end.
  @budget.spend(wanted.sum(each => member_bytes(each.name)))
  var members = List<(Str, Tree)>(), absent_bytes = 0
  for index, each in wanted {
    spec paid_ahead = wanted[index..].sum(later => member_bytes(later.name))

    invariant @other_bytes() >= (old self).other_bytes() + paid_ahead + absent_bytes
    invariant absent_bytes >= 0
    invariant @is_back(cursor, old cursor) and @is_after(old self, task)
    invariant every i in 0..index { @covers_field(task, wanted[i].name) }
    invariant every i in 0..index {
      not fields.has(wanted[i].name) or members.any(member => member.0 == wanted[i].name)
    }

    invariant every member in members { is_member(@request(), task, member.0, member.1) }

    proof gaps_in_field(@request(), task, each.name)
    if fields.get(each.name) is some(field) {
      cursor.enter(each.name)
      members.push((each.name, @value(field, each.pick, edit cursor, levels_inside(levels_left))))
      cursor.leave()
    } else {
      absent_bytes += member_bytes(each.name)
      @note_absent(edit cursor, each.name)
    }
  }

  @budget.refund(absent_bytes)
  proof object_is_built(self, task)
  json.from_members(members)
}

fn Builder.note_absent(edit self, edit cursor: Cursor, name: Text) {
  from constants
  proved require @knows(cursor)
  claim if succeeds {
    @is_back(cursor, old cursor) and @notes.keeps_marks(old @notes)
  }

  claim if succeeds { @has_paid(old self) }
  claim if succeeds {
    @notes.has_gained(old @notes, cursor.owner, cursor.path + [name])
  }

  cursor.enter(name)
  @notes.add(edit cursor, edit @budget)
  cursor.leave()
}
