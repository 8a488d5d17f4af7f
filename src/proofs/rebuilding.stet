// What each of the Builder's methods promises, and the lemmas for that.

part of rebuilding

spec fn Builder.request(self) -> Request { Request { schema: @schema, rows: @rows, view: @view } }

spec fn Builder.lists(self, gap: Place) -> Bool { is_noted(@notes.missing, gap) }

// What's been spent on anything but the missing list.
spec fn Builder.other_bytes(self) -> Int { @budget.spent - noted_bytes(@notes.missing) }

// What the list has gained since `before` is paid for.
spec fn Builder.has_paid(self, before: Builder) -> Bool {
  @budget.max_bytes == before.budget.max_bytes and @other_bytes() >= before.other_bytes()
}

// What the cursor remembers of the notes and the tables is right.
spec fn Builder.knows(self, cursor: Cursor) -> Bool {
  @notes.knows(cursor)
    and (if cursor.owner is some(ref) { identical(cursor.row, @rows.get(ref)) } else { true })
}

spec fn Builder.is_back(self, cursor: Cursor, before: Cursor) -> Bool {
  cursor.is_at(before) and @knows(cursor)
}

spec fn task_at(value: Value, pick: Pick, cursor: Cursor) -> Task {
  Task { value, pick, owner: cursor.owner, path: cursor.path }
}

spec fn entity_task(ref: Ref, pick: Pick) -> Task {
  Task { value: :ref(ref), pick, owner: ref, path: [] }
}

// The entities that the current repeating part writes in full, each in just one place.
spec data Planned { distances: Map<Visit, Int>? }

spec fn Builder.planned(self) -> Planned {
  Planned { distances: @parts.open.last().map(part => part.distances) }
}

spec fn Planned.has(self, visit: Visit) -> Bool {
  @distances is some(distances) and distances.has(visit)
}

spec fn Planned.has_task(self, task: Task) -> Bool {
  task.value is :ref(ref) and task.pick is :block(block) and @has(Visit { ref, block })
}

spec fn visit_task(visit: Visit) -> Task { entity_task(visit.ref, :block(visit.block)) }

spec fn Builder.has_written(self, visit: Visit) -> Bool {
  @parts.open.last() is some(part)
    and part.distances.position(visit) is some(at)
    and part.written.has(at)
}

// The same parts are open, and only the innermost may have written more.
spec fn is_in_same_parts(open: [Part], before: [Part]) -> Bool {
  open.size == before.size and every at, part in before {
    identical(
      open[at],
      if at == open.size - 1 { Part { ..part, written: open[at].written } } else { part },
    )
  }
}

// The same as `leads_to_gap`, if the way doesn't go into a planned entity.
spec fn leads_directly(
  request: Request,
  planned: Planned,
  task: Task,
  spot: Spot,
  gap: Place,
) -> Bool {
  claim if result { rules.leads_to_gap(request, task, spot, gap) }

  match spot {
    :here => rules.is_unfinished_list(request, task, gap)
    :item(index, rest) => {
      :list(items) = task.value else return false
      value = items.get(index) else return false
      inner = Task { ..task, value }
      not planned.has_task(inner) and leads_directly(request, planned, inner, rest, gap)
    }
    :field(name, rest) => {
      pick = rules.asked(request, task, name) else return false
      value =
        rules.field_of(request.rows, task.value, name) else return task.has_field_at(name, gap)
      inner = task.inside(name, value, pick)
      not planned.has_task(inner) and leads_directly(request, planned, inner, rest, gap)
    }
  }
}

// The task's gaps are listed, apart from those inside planned entities.
spec fn Builder.covers(self, task: Task) -> Bool {
  every spot: Spot, gap: Place {
    if leads_directly(@request(), @planned(), task, spot, gap) { @lists(gap) }
  }
}

spec fn Builder.covers_field(self, task: Task, name: Text) -> Bool {
  every spot: Spot, gap: Place {
    if leads_directly(@request(), @planned(), task, :field(name, spot), gap) { @lists(gap) }
  }
}

// A planned entity's gaps are listed wherever it's written in full, which may be later.
spec fn Builder.handles(self, task: Task) -> Bool { @planned().has_task(task) or @covers(task) }

// The list has only gained gaps of this task, and has those of each entity that's been written.
spec fn Builder.is_after(self, before: Builder, task: Task) -> Bool {
  @has_paid(before)
    and @notes.keeps_marks(before.notes)
    and is_in_same_parts(@parts.open, before.parts.open)
    and identical(@planned(), before.planned())
    and every gap: Place {
      if before.lists(gap) { @lists(gap) }
    }
    and every gap: Place {
      if @lists(gap) and not before.lists(gap) {
        rules.is_gap(@request(), task, gap) or rules.is_absent_id(@request(), gap)
      }
    }
    and every visit: Visit {
      if @has_written(visit) and not before.has_written(visit) { @covers(visit_task(visit)) }
    }
}

// The tree is right for the task, and its gaps are listed or left to the plan.
spec fn Builder.is_built(self, task: Task, tree: Tree) -> Bool {
  invents_nothing(@rows, task.value, tree)
    and rules.follows_view(@request(), task, tree)
    and @handles(task)
}

spec fn Builder.has_rebuilt(self, before: Builder, task: Task, tree: Tree) -> Bool {
  @is_after(before, task) and @is_built(task, tree)
}

// The field is asked for and known, and the tree is right for it.
spec fn is_member(request: Request, task: Task, name: Text, tree: Tree) -> Bool {
  rules.asked(request, task, name) is some(pick)
    and rules.field_of(request.rows, task.value, name) is some(field)
    and invents_nothing(request.rows, field, tree)
    and rules.follows_view(request, task.inside(name, field, pick), tree)
}

// The task's value has these fields, stored at `cursor`, and `wanted` has just those asked of it.
spec fn is_object_task(
  request: Request,
  task: Task,
  fields: Fields,
  wanted: [Wanted],
  cursor: Cursor,
) -> Bool {
  task.owner == cursor.owner
    and task.path == cursor.path
    and (if task.value is :ref(ref) {
      cursor.owner == ref and cursor.path.is_empty()
    } else {
      task.value is :object(_)
    })
    and every name: Text {
      identical(rules.field_of(request.rows, task.value, name), fields.get(name))
    }
    and every each in wanted {
      rules.asked(request, task, each.name) is some(pick)
        and (pick == each.pick or not fields.has(each.name))
    }
    and every name: Text {
      rules.asked(request, task, name) is none or wanted.any(each => each.name == name)
    }
}

proof fn entity_is_the_same_anywhere(request: Request, planned: Planned, task: Task) {
  claim if task.value is :ref(ref) {
    spec same = entity_task(ref, task.pick)
    every spot: Spot, gap: Place {
      rules.leads_to_gap(request, task, spot, gap) == rules.leads_to_gap(request, same, spot, gap)
        and leads_directly(request, planned, task, spot, gap)
          == leads_directly(request, planned, same, spot, gap)
    }
      and every tree: Tree, spot: Spot {
        rules.follows_view_to(request, task, tree, spot)
          == rules.follows_view_to(request, same, tree, spot)
      }
  }
}

proof fn gaps_at_list(request: Request, task: Task) {
  claim every gap: Place {
    if rules.is_unfinished_list(request, task, gap) { rules.is_gap(request, task, gap) }
  } by {
    prove rules.leads_to_gap(request, task, :here, gap)
  }
}

proof fn gaps_in_item(
  request: Request,
  items: List<Value>,
  index: Int,
  pick: Pick,
  cursor: Cursor,
) {
  require 0 <= index < items.size
  require items.size <= Size.max_items()  // Only an importer's proof needs this spelled out.

  spec item = task_at(items[index], pick, cursor)
  spec list = task_at(:list(items), pick, cursor)
  claim every gap: Place {
    if rules.is_gap(request, item, gap) { rules.is_gap(request, list, gap) }
  }

  prove every gap: Place, spot: Spot {
    rules.leads_to_gap(request, item, spot, gap)
      == rules.leads_to_gap(request, list, :item(index, spot), gap)
  }
}

proof fn gaps_in_field(request: Request, task: Task, name: Text) {
  spec field = rules.field_of(request.rows, task.value, name)
  claim every gap: Place {
    if rules.asked(request, task, name) is some(pick)
        and (if field is some(value) {
          rules.is_gap(request, task.inside(name, value, pick), gap)
        } else {
          task.has_field_at(name, gap)
        }) {
      rules.is_gap(request, task, gap)
    }
  }

  pick = rules.asked(request, task, name) else return
  if field is some(value) {
    prove every gap: Place, spot: Spot {
      rules.leads_to_gap(request, task.inside(name, value, pick), spot, gap)
        == rules.leads_to_gap(request, task, :field(name, spot), gap)
    }
  } else {
    prove every gap: Place {
      task.has_field_at(name, gap) == rules.leads_to_gap(request, task, :field(name, :here), gap)
    }
  }
}

// An object is right if each of its members is, and none is left out.
proof fn object_is_built(builder: Builder, task: Task) {
  require task.value is :object(_) | :ref(_)

  spec request = builder.request()
  claim every tree: Tree {
    if tree is :object(_) and every name: Text {
      if tree.member_named(name) is some(member) {
        is_member(request, task, name, member)
      } else {
        rules.asked(request, task, name) is none
          or rules.field_of(request.rows, task.value, name) is none
      }
    } {
      invents_nothing(request.rows, task.value, tree) and rules.follows_view(request, task, tree)
    }
  }

  claim if every name: Text {
    rules.asked(request, task, name) is none or builder.covers_field(task, name)
  } {
    builder.covers(task)
  }
}

// In a repeating part, an entity's identifier is allowed in its place.
proof fn identifier_can_stand_in(request: Request, ref: Ref, id: BlockId) {
  require views.repeats(request.view, id)

  spec bare = entity_task(ref, :as_is)
  claim every gap: Place {
    if rules.is_gap(request, bare, gap) { rules.is_absent_id(request, gap) }
  }

  claim every tree: Tree {
    if rules.follows_view(request, bare, tree) {
      rules.follows_view(request, entity_task(ref, :block(id)), tree)
    }
  }

  prove every spot: Spot, gap: Place {
    if rules.leads_to_gap(request, bare, spot, gap) { rules.is_absent_id(request, gap) }
  } by {
    leads_to_id(request, bare, spot, gap)
  }

  prove every tree: Tree, name: Text {
    if rules.follows_view(request, bare, tree) {
      (tree.member_named(name) is not none)
        == (rules.asked(request, bare, name) is not none
          and request.rows.field(ref, name) is not none)
    }
  } by {
    prove rules.follows_view_to(request, bare, tree, :field(name, :here))
  }
}

// The task is for an entity, or for something in its identifier fields or its tag.
spec fn is_in_identifier(request: Request, task: Task) -> Bool {
  task.value is :ref(_)
    or (task.owner is some(ref)
      and request.schema.described(ref.type_name) is some(found)
      and task.path.size > 0
      and schemas.is_identifying(found, task.path[0]))
}

// From an entity without braces, only an identifier can be missing.
proof fn leads_to_id(request: Request, task: Task, spot: Spot, gap: Place) {
  claim if task.pick is :as_is
      and is_in_identifier(request, task)
      and rules.leads_to_gap(request, task, spot, gap) {
    rules.is_absent_id(request, gap)
  }
}

// Once every planned entity has been written, nothing is left to list.
proof fn covers_everything(builder: Builder, task: Task) {
  require builder.handles(task)
  require every visit: Visit {
    if builder.planned().has(visit) { builder.covers(visit_task(visit)) }
  }

  claim every spot: Spot, gap: Place {
    if rules.leads_to_gap(builder.request(), task, spot, gap) { builder.lists(gap) }
  } by {
    covers_spot(builder, task, spot, gap)
  }
}

proof fn covers_spot(builder: Builder, task: Task, spot: Spot, gap: Place) {
  require every visit: Visit {
    if builder.planned().has(visit) { builder.covers(visit_task(visit)) }
  }

  spec request = builder.request()
  spec planned = builder.planned()
  claim if rules.leads_to_gap(request, task, spot, gap) {
    builder.lists(gap)
      or (not planned.has_task(task) and leads_directly(request, planned, task, spot, gap))
  }

  entity_is_the_same_anywhere(request, planned, task)
  match spot {
    :here => {}
    :item(index, rest) => if task.value is :list(items) and items.get(index) is some(value) {
      covers_spot(builder, Task { ..task, value }, rest, gap)
    }
    :field(name, rest) => {
      pick = rules.asked(request, task, name) else return
      value = rules.field_of(request.rows, task.value, name) else return
      covers_spot(builder, task.inside(name, value, pick), rest, gap)
    }
  }
}

// A tree that follows the view only holds lists that the view asks for.
proof fn flagged_lists_are_gaps(request: Request, task: Task, tree: Tree) {
  require invents_nothing(request.rows, task.value, tree)
  require rules.follows_view(request, task, tree)

  claim every spot: Spot, gap: Place {
    if rules.holds_list(request, task, tree, spot, gap)
        and gap.owner is some(ref)
        and rules.is_flagged(request.schema, request.rows, ref, gap.path) {
      rules.leads_to_gap(request, task, spot, gap)
    }
  } by {
    flagged_list_is_gap(request, task, task.pick, tree, spot, gap)
  }
}

proof fn flagged_list_is_gap(
  request: Request,
  task: Task,
  pick: Pick,
  tree: Tree,
  spot: Spot,
  gap: Place,
) {
  claim if rules.holds_list(request, Task { ..task, pick }, tree, spot, gap)
      and rules.known_atom(request.rows, task.value, spot) == spots.atom_in_tree(tree, spot)
      and rules.follows_view_to(request, task, tree, spot)
      and gap.owner is some(ref)
      and rules.is_flagged(request.schema, request.rows, ref, gap.path) {
    rules.leads_to_gap(request, task, spot, gap)
  }

  match spot {
    :here => {}
    :item(index, rest) => {
      :list(items) = task.value else return
      :list(trees) = tree else return
      value = items.get(index) else return
      item = trees.get(index) else return
      flagged_list_is_gap(request, Task { ..task, value }, pick, item, rest, gap)
    }
    :field(name, rest) => {
      asked = rules.asked(request, task, name) else return
      value = rules.field_of(request.rows, task.value, name) else return
      member = tree.member_named(name) else return
      flagged_list_is_gap(request, task.inside(name, value, asked), :as_is, member, rest, gap)
    }
  }
}
