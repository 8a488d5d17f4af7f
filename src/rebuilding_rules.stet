// What a rebuild has to give, for its claims. None of this is built.

import json { Tree }
import ./paging { exceeds }
import ./rebuilding { Missing, Rebuilt }
import ./schemas { Schema, is_identifying }
import ./spots { Atom, Spot, atom_in_tree, atom_of, value_at }
import ./storing { Rows }
import ./values { Path, Ref, Value }
import ./views { Pick, View }

// A field of a plain object, or of the entity that a reference names.
pub spec fn field_of(rows: Rows, value: Value, name: Text) -> Value? {
  match value {
    :object(fields) => fields.get(name)
    :ref(ref) => rows.field(ref, name)
    else => none
  }
}

// What's at a spot if each reference is replaced by its entity's row.
pub spec fn known_atom(rows: Rows, value: Value, spot: Spot) -> Atom? {
  match spot {
    :here => if value is :ref(_) { Atom.object } else { atom_of(value) }
    :field(name, rest) => known_atom(rows, try field_of(rows, value, name), rest)
    :item(index, rest) => {
      :list(items) = value else return none
      known_atom(rows, try items.get(index), rest)
    }
  }
}

// Everything in the tree is known at the same spot, and no list is shortened.
pub spec fn invents_nothing(rows: Rows, value: Value, tree: Tree) -> Bool {
  every spot: Spot {
    if atom_in_tree(tree, spot) is some(atom) { known_atom(rows, value, spot) == atom }
  }
}

// Where a value is stored: the nearest entity around it, and the path from there.
pub data Place { owner: Ref?, path: Path }

// What stays the same throughout a rebuild.
pub spec data Request { schema: Schema, rows: Rows, view: View }

// A value to rebuild, how it's asked for, and where it's stored.
pub spec data Task { value: Value, pick: Pick, owner: Ref?, path: [Text] }

// The task for one of a value's fields. An entity's fields are stored in its own row.
pub spec fn Task.inside(self, name: Text, value: Value, pick: Pick) -> Task {
  if @value is :ref(ref) {
    Task { value, pick, owner: ref, path: [name] }
  } else {
    Task { value, pick, owner: @owner, path: @path + [name] }
  }
}

pub spec fn Task.has_field_at(self, name: Text, place: Place) -> Bool {
  inside = @inside(name, :null, :as_is)
  place.owner == inside.owner and place.path == inside.path
}

pub spec fn is_id_field(request: Request, ref: Ref, name: Text) -> Bool {
  request.schema.described(ref.type_name) is some(found) and found.id_fields.has(name)
}

// Says how a field is asked of a value, or none if it isn't.
pub spec fn asked(request: Request, task: Task, name: Text) -> Pick? {
  Task { value, pick, .. } = task
  if value is :null | :list(_) { return none }
  is_known = field_of(request.rows, value, name) is not none
  :ref(ref) = value else return views.pick_for(request.view, pick, none, name, is_known)

  // An entity without braces is asked for its identifier, and for its tag if that's known.
  :block(id) = pick else {
    tag = (try request.schema.described(ref.type_name)).tag
    is_tag = tag is some(found) and found.field == name
    return if is_id_field(request, ref, name) or (is_tag and is_known) { Pick.as_is } else { none }
  }

  // A `*` asks an entity that no reply has mentioned for its identifier.
  is_unknown = every other: Text { request.rows.field(ref, other) is none }
  if is_unknown
      and views.star_of(request.view, id) is not none
      and is_id_field(request, ref, name) {
    return Pick.as_is
  }

  views.pick_for(request.view, pick, ref.type_name, name, is_known)
}

// The tree has just the known identifier and tag of an entity in a repeating part of the view.
pub spec fn is_cut_short(request: Request, task: Task, tree: Tree) -> Bool {
  task.value is :ref(_)
    and task.pick is :block(id)
    and views.repeats(request.view, id)
    and every name: Text {
      (tree.member_named(name) is not none)
        == (asked(request, Task { ..task, pick: :as_is }, name) is not none
          and field_of(request.rows, task.value, name) is not none)
    }
}

// On the way to the spot, the tree has a field just if it's asked for and known.
pub spec fn follows_view_to(request: Request, task: Task, tree: Tree, spot: Spot) -> Bool {
  match spot {
    :here => true
    :item(index, rest) => {
      :list(items) = task.value else return true
      value = items.get(index) else return true
      :list(trees) = tree else return false
      trees.get(index) is some(item)
        and follows_view_to(request, Task { ..task, value }, item, rest)
    }
    :field(name, rest) => {
      if is_cut_short(request, task, tree) { return true }
      member = tree.member_named(name)
      pick = asked(request, task, name) else return member is none
      value = field_of(request.rows, task.value, name) else return member is none
      member is some(inner)
        and follows_view_to(request, task.inside(name, value, pick), inner, rest)
    }
  }
}

pub spec fn follows_view(request: Request, task: Task, tree: Tree) -> Bool {
  every spot: Spot { follows_view_to(request, task, tree, spot) }
}

// The entity has a paged list at this path, with fewer items than the number at its total's path.
pub spec fn is_short_of_total(schema: Schema, rows: Rows, ref: Ref, path: [Text]) -> Bool {
  row = rows.get(ref) else return false
  value_at(:object(row), path) is some(:list(items))
    and any list in schema.keyed_lists(ref.type_name) {
      list.path == path
        and list.extent is :paged_with_total(total_path)
        and value_at(:object(row), total_path) is some(:number(total))
        and exceeds(total, items.size)
    }
}

// The entity has a paged list at this path, and `true` at its flag's path.
pub spec fn is_flagged(schema: Schema, rows: Rows, ref: Ref, path: [Text]) -> Bool {
  row = rows.get(ref) else return false
  value_at(:object(row), path) is some(:list(_)) and any list in schema.keyed_lists(ref.type_name) {
    list.path == path
      and list.flag is some(flag_path)
      and value_at(:object(row), flag_path) is some(:bool(true))
  }
}

pub spec fn is_unfinished_list(request: Request, task: Task, gap: Place) -> Bool {
  task.value is :list(_)
    and gap.owner == task.owner
    and gap.path == task.path
    and task.owner is some(ref)
    and (is_flagged(request.schema, request.rows, ref, task.path)
      or is_short_of_total(request.schema, request.rows, ref, task.path))
}

// The view asks for each field on the way to the spot, and the first that isn't known belongs at
// `gap`, or else the spot has an unfinished list that does. This follows a `^` without end, and
// knows nothing of where an entity is written in full.
pub spec fn leads_to_gap(request: Request, task: Task, spot: Spot, gap: Place) -> Bool {
  match spot {
    :here => is_unfinished_list(request, task, gap)
    :item(index, rest) => {
      :list(items) = task.value else return false
      value = items.get(index) else return false
      leads_to_gap(request, Task { ..task, value }, rest, gap)
    }
    :field(name, rest) => {
      pick = asked(request, task, name) else return false
      value = field_of(request.rows, task.value, name) else return task.has_field_at(name, gap)
      leads_to_gap(request, task.inside(name, value, pick), rest, gap)
    }
  }
}

pub spec fn is_gap(request: Request, task: Task, gap: Place) -> Bool {
  any spot: Spot { leads_to_gap(request, task, spot, gap) }
}

// Where a repeating part leaves an entity as its identifier, that's asked for too.
pub spec fn is_absent_id(request: Request, gap: Place) -> Bool {
  gap.owner is some(ref)
    and gap.path.size == 1
    and is_id_field(request, ref, gap.path[0])
    and request.rows.field(ref, gap.path[0]) is none
}

pub spec fn root_task(request: Request, root: Value) -> Task {
  Task { value: root, pick: :block(views.top(request.view)), owner: none, path: [] }
}

pub spec fn is_listed(missing: [Missing], gap: Place) -> Bool {
  any each in missing { each.ref == gap.owner and each.paths.has(gap.path) }
}

pub spec fn lists_only_gaps(request: Request, root: Value, missing: [Missing]) -> Bool {
  every gap: Place {
    if is_listed(missing, gap) {
      is_gap(request, root_task(request, root), gap) or is_absent_id(request, gap)
    }
  }
}

pub spec fn lists_every_gap(request: Request, root: Value, missing: [Missing]) -> Bool {
  every gap: Place {
    if is_gap(request, root_task(request, root), gap) { is_listed(missing, gap) }
  }
}

// The tree has a list at the spot, and that's stored at `place`. This goes by the tree, whatever
// the view asked for. It doesn't look into an identifier or a tag, where no keyed list can be.
pub spec fn holds_list(request: Request, task: Task, tree: Tree, spot: Spot, place: Place) -> Bool {
  claim if result { atom_in_tree(tree, spot) is some(:list(_)) }

  match spot {
    :here => tree is :list(_) and place.owner == task.owner and place.path == task.path
    :item(index, rest) => {
      :list(items) = task.value else return false
      :list(trees) = tree else return false
      value = items.get(index) else return false
      trees.get(index) is some(item)
        and holds_list(request, Task { ..task, value }, item, rest, place)
    }
    :field(name, rest) => {
      if task.value is :ref(ref)
          and request.schema.described(ref.type_name) is some(found)
          and is_identifying(found, name) {
        return false
      }

      value = field_of(request.rows, task.value, name) else return false
      tree.member_named(name) is some(inner)
        and holds_list(request, task.inside(name, value, :as_is), inner, rest, place)
    }
  }
}

// A list that has more pages never passes for complete.
pub spec fn lists_every_flagged(request: Request, root: Value, rebuilt: Rebuilt) -> Bool {
  every spot: Spot, place: Place {
    if holds_list(request, root_task(request, root), rebuilt.value, spot, place)
        and place.owner is some(ref)
        and is_flagged(request.schema, request.rows, ref, place.path) {
      is_listed(rebuilt.missing, place)
    }
  }
}

// No entity comes twice, and no path comes twice for one entity.
pub spec fn lists_each_once(missing: [Missing]) -> Bool {
  every i in 0..missing.size {
    every j in 0..i { missing[i].ref != missing[j].ref }
  }
    and every each in missing {
      every i in 0..each.paths.size {
        every j in 0..i { each.paths[i] != each.paths[j] }
      }
    }
}

// A path counts as its names, and 128 bytes more.
pub spec fn least_bytes(paths: [Path]) -> Int {
  paths.sum(path => 128 + path.sum(name => name.size))
}

pub spec fn fits(missing: [Missing], max_bytes: Int) -> Bool {
  missing.sum(each => least_bytes(each.paths)) <= max_bytes
}
