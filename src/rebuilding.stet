// Puts entities back in place of their references, as a view asks, and lists what isn't known.

part proofs/rebuilding

import json { Tree }
import ./budgeting { Budget, RebuildError, bytes_per_value, member_bytes, path_bytes, ref_bytes }
import ./rebuilding_rules as rules { Request, Task, invents_no_field, invents_nothing }
import ./repeating { Plan, Visit }
import ./schemas { Schema, SchemaError, identifying_fields }
import ./spots { Spot }
import ./storing { Rows }
import ./values { Fields, Path, Place, Ref, Value, max_nesting }
import ./views { BlockId, Pick, View, Wanted }

// The fields to fetch for one entity. With no `ref`, they belong to the reply around the entities.
pub data Missing { ref: Ref?, paths: List<Path> }

pub Missing is Shown {
  fn text(self) -> Text {
    owner = if @ref is some(ref) { "{ref}" } else { "the reply" }
    "{owner}: {@paths.map(path => path.join(".")).join(", ")}"
  }
}

// A field that's missing is left out of `value`, so a null there is one that a reply sent.
pub data Rebuilt { value: Tree, missing: List<Missing> }

pub fn rebuild(schema: Schema, rows: Rows, root: Value, view: View, max_bytes: Size) -> Rebuilt
    fails RebuildError | SchemaError {
  claim if succeeds { invents_nothing(rows, root, result.value) }

  spec request = Request { schema, rows, view }
  claim if succeeds {
    rules.follows_view(request, rules.root_task(request, root), result.value)
  }

  claim if succeeds { rules.lists_only_gaps(request, root, result.missing) }
  claim if succeeds { rules.lists_every_gap(request, root, result.missing) }

  for name in views.type_names(view) { _ = schema.type_named(name) }
  var builder = Builder { schema, rows, view, budget: Budget(max_bytes) }
  var place = Place { owner: none }
  value = builder.value(root, :block(views.top(view)), edit place) catch TooDeep {} {
    fail RebuildError.too_deep
  }

  proof covers_everything(builder, rules.root_task(request, root))
  Rebuilt { value, missing: missing_list(take builder.missing) }
}

fn missing_list(take missing: Map<Ref?, Set<Path>>) -> List<Missing> {
  claim every gap: Place { rules.is_listed(result, gap) == is_noted(old missing, gap) }

  var list = List<Missing>()
  for (ref, paths) in take missing.into_list() {
    list.push(Missing { ref, paths: paths.into_list() })
  }

  list
}

const no_fields = Fields()

type Builder {
  schema: read Schema,
  rows: read Rows,
  view: read View,
  budget: Budget,
  missing: Map<Ref?, Set<Path>> = Map(),
  plan: Plan? = none,  // For the repeating part of the view that was entered last.
}

fn Builder.value(edit self, value: Value, pick: Pick, edit place: Place) -> Tree {
  max_depth max_nesting + 1
  claim if succeeds { invents_nothing(@rows, value, result) }
  claim if succeeds { place == old place }
  claim if succeeds { @is_after(old self, task_at(value, pick, place)) }
  claim if succeeds { @handles(task_at(value, pick, place)) }
  claim if succeeds {
    rules.follows_view(@request(), task_at(value, pick, place), result)
  }

  @budget.spend(bytes_per_value)
  task: ProofOnly<Task> = proof_only(task_at(value, pick, place))
  match value {
    :null => :null
    :bool(flag) => @scalar(:bool(flag), 0, pick, place, task)
    :number(number) => @scalar(:number(number), number.source.size, pick, place, task)
    :text(text) => @scalar(:text(text), text.size, pick, place, task)
    // allow(deep-input): the deepest reply has to be rebuilt, and a test shows that it fits.
    :list(items) => @list(items, pick, edit place)
    :object(fields) => @object(fields, views.wanted(@view, pick, none, fields), edit place, task)
    :ref(ref) => {
      proof entity_is_the_same_anywhere(@request(), @planned(), task)
      proof entity_follows_anywhere(@request(), task)
      @entity(ref, pick)
    }
  }
}

fn Builder.list(edit self, items: List<Value>, pick: Pick, edit place: Place) -> Tree {
  claim if succeeds { invents_nothing(@rows, :list(items), result) }
  claim if succeeds { place == old place }
  claim if succeeds { @is_after(old self, task_at(:list(items), pick, place)) }
  claim if succeeds { @covers(task_at(:list(items), pick, place)) }
  claim if succeeds {
    rules.follows_view(@request(), task_at(:list(items), pick, place), result)
  }

  var trees = List<Tree>()
  trees.reserve(items.size)
  for index, item in items {
    invariant trees.size == index
    invariant every i in 0..index { invents_nothing(@rows, items[i], trees[i]) }
    invariant place == old place and @is_after(old self, task_at(:list(items), pick, place))
    invariant every i in 0..index { @handles(task_at(items[i], pick, place)) }
    invariant every i in 0..index {
      rules.follows_view(@request(), task_at(items[i], pick, place), trees[i])
    }

    proof gaps_in_item(@request(), items, index, pick, place)
    trees.push(@value(item, pick, edit place))
  }

  :list(trees)
}

// A scalar has no fields, so any that the view names in it are missing.
fn Builder.scalar(
  edit self,
  take tree: Tree,
  size: Size,
  pick: Pick,
  place: Place,
  task: ProofOnly<Task>,
) -> Tree {
  proved require task.value is :bool(_) | :number(_) | :text(_)
  proved require identical(task, task_at(task.value, pick, place))
  claim if succeeds { identical(result, old tree) }
  claim if succeeds { @is_after(old self, task) }
  claim if succeeds { @covers(task) }

  @budget.spend(size)
  wanted = views.wanted(@view, pick, none, no_fields)
  for index, each in wanted {
    invariant @is_after(old self, task)
    invariant every i in 0..index { @covers_field(task, wanted[i].name) }

    proof gaps_in_field(@request(), task, each.name)
    @note_missing(place, each.name)
  }

  tree
}

fn Builder.entity(edit self, ref: Ref, pick: Pick) -> Tree {
  claim if succeeds { invents_nothing(@rows, :ref(ref), result) }
  claim if succeeds { @is_after(old self, entity_task(ref, pick)) }
  claim if succeeds { @handles(entity_task(ref, pick)) }
  claim if succeeds {
    rules.follows_view(@request(), entity_task(ref, pick), result)
  }

  :block(id) = pick else return @identifier(ref)
  cycle = views.cycle_of(@view, id) else return @in_full(ref, id)
  if @plan?.cycle == cycle { return @repeated(ref, id) }

  spent_before = @budget.spent
  outer = replace(edit @plan, Plan(@rows, @view, cycle, ref, id, edit @budget))
  plan_bytes = @budget.spent - spent_before
  tree = @repeated(ref, id)
  @current_plan().finish()
  proof covers_everything(self, entity_task(ref, pick))
  @budget.refund(plan_bytes)
  @plan = outer
  tree
}

fn Builder.repeated(edit self, ref: Ref, id: BlockId) -> Tree {
  proved require views.repeats(@view, id)
  claim if succeeds { invents_nothing(@rows, :ref(ref), result) }
  claim if succeeds { @is_after(old self, entity_task(ref, :block(id))) }
  claim if succeeds { @handles(entity_task(ref, :block(id))) }
  claim if succeeds {
    rules.follows_view(@request(), entity_task(ref, :block(id)), result)
  }

  proof only_ids_without_braces(@request(), entity_task(ref, :as_is))
  if not @current_plan().enter(ref, id) {
    identifier = @identifier(ref)
    prove every name: Text {
      rules.follows_view_to(@request(), entity_task(ref, :as_is), identifier, :field(name, :here))
        and (identifier.member_named(name) is none
          or rules.asked(@request(), entity_task(ref, :as_is), name) is not none)
    }

    return identifier
  }

  tree = @in_full(ref, id)
  @current_plan().leave()
  tree
}

fn Builder.current_plan(self) -> edit Plan {
  @plan else panic("a repeating part begins with a plan")
}

fn Builder.in_full(edit self, ref: Ref, id: BlockId) -> Tree {
  claim if succeeds { invents_nothing(@rows, :ref(ref), result) }
  claim if succeeds { @is_after(old self, entity_task(ref, :block(id))) }
  claim if succeeds { @covers(entity_task(ref, :block(id))) }
  claim if succeeds {
    rules.follows_view(@request(), entity_task(ref, :block(id)), result)
  }

  id_fields = @schema.type_named(ref.type_name).id_fields
  var place = Place { owner: ref }
  fields = @rows.get(ref) else no_fields
  var wanted = views.wanted(@view, :block(id), ref.type_name, fields)

  // Otherwise `*` would pass for complete on an entity that no reply has mentioned.
  if fields.is_empty() and views.has_star(@view, id) {
    wanted = id_fields.map(name => Wanted { name, pick: :as_is }) + wanted
  }

  @object(fields, wanted, edit place, proof_only(entity_task(ref, :block(id))))
}

// Writes just enough to look the entity up: its identifier, and its tag if that's known.
fn Builder.identifier(edit self, ref: Ref) -> Tree {
  claim if succeeds { invents_nothing(@rows, :ref(ref), result) }
  claim if succeeds { @is_after(old self, entity_task(ref, :as_is)) }
  claim if succeeds { @covers(entity_task(ref, :as_is)) }
  claim if succeeds {
    rules.follows_view(@request(), entity_task(ref, :as_is), result)
  }

  entity_type = @schema.type_named(ref.type_name)
  fields = @rows.get(ref) else no_fields
  var names = identifying_fields(entity_type)
  names.retain(name => fields.has(name) or entity_type.id_fields.has(name))
  var place = Place { owner: ref }
  wanted = names.map(name => Wanted { name, pick: :as_is })
  @object(fields, wanted, edit place, proof_only(entity_task(ref, :as_is)))
}

fn Builder.object(
  edit self,
  fields: Fields,
  wanted: [Wanted],
  edit place: Place,
  task: ProofOnly<Task>,
) -> Tree {
  proved require is_object_task(@request(), task, fields, wanted, place)
  claim if succeeds { invents_no_field(@rows, fields, result) }
  claim if succeeds { place == old place }
  claim if succeeds { @is_after(old self, task) }
  claim if succeeds { @covers(task) }
  claim if succeeds { rules.follows_view(@request(), task, result) }

  // Each level holds its list of wanted fields while those below it are built, so it pays first.
  @budget.spend(wanted.sum(each => member_bytes(each.name)))
  var members = List<(Str, Tree)>()
  for index, each in wanted {
    invariant place == old place and @is_after(old self, task)
    invariant every i in 0..index { @covers_field(task, wanted[i].name) }
    invariant every i in 0..index {
      not fields.has(wanted[i].name) or members.any(member => member.0 == wanted[i].name)
    }

    invariant every member in members {
      rules.asked(@request(), task, member.0) is some(pick)
        and fields.get(member.0) is some(field)
        and rules.follows_view(@request(), task.inside(member.0, field, pick), member.1)
    }

    proof gaps_in_field(@request(), task, each.name)
    if fields.get(each.name) is some(field) {
      place.path.push(each.name)
      members.push((each.name, @value(field, each.pick, edit place)))
      _ = place.path.pop()
    } else {
      @budget.refund(member_bytes(each.name))
      @note_missing(place, each.name)
    }
  }

  json.from_members(members)
}

// The list is part of the result, so it counts toward the limit.
fn Builder.note_missing(edit self, place: Place, name: Text) {
  claim if succeeds {
    every gap: Place {
      @lists(gap)
        == ((old self).lists(gap) or (gap.owner == place.owner and gap.path == place.path + [name]))
    }
  }

  if not @missing.has(place.owner) {
    @budget.spend(bytes_per_value + (place.owner.map(ref => ref_bytes(ref)) else 0))
  }

  path = place.path + [name]
  if @missing.get_or_insert(place.owner, Set()).add(path) { @budget.spend(path_bytes(path)) }
}
