// What each of the Builder's methods promises about the missing list, and the lemmas for that.

part of rebuilding

spec fn Builder.request(self) -> Request { Request { schema: @schema, rows: @rows, view: @view } }

spec fn is_noted(missing: Map<Ref?, Set<Path>>, gap: Place) -> Bool {
  missing.get(gap.owner) is some(paths) and paths.has(gap.path)
}

spec fn Builder.lists(self, gap: Place) -> Bool { is_noted(@missing, gap) }

spec fn task_at(value: Value, pick: Pick, place: Place) -> Task {
  Task { value, pick, owner: place.owner, path: place.path }
}

spec fn entity_task(ref: Ref, pick: Pick) -> Task {
  Task { value: :ref(ref), pick, owner: ref, path: [] }
}

// All that has been listed since `before` is missing from the task's value.
spec fn Builder.lists_only(self, before: Builder, task: Task) -> Bool {
  every gap: Place {
    if @lists(gap) and not before.lists(gap) {
      rules.is_gap(@request(), task, gap) or rules.is_absent_id(@request(), gap)
    }
  }
}

// The task's value has these fields, stored at `place`, and `wanted` has just those asked of it.
spec fn is_object_task(
  request: Request,
  task: Task,
  fields: Fields,
  wanted: [Wanted],
  place: Place,
) -> Bool {
  task.owner == place.owner
    and task.path == place.path
    and (if task.value is :ref(ref) {
      place.owner == ref and place.path.is_empty()
    } else {
      task.value is :object(_)
    })
    and every name: Text {
      identical(rules.field_of(request.rows, task.value, name), fields.get(name))
    }
    and every each in wanted {
      rules.asked(request, task, each.name) is some(pick)
        and (pick == each.pick or not fields.has(each.name))
    }
    and every name: Text {
      rules.asked(request, task, name) is none or wanted.any(each => each.name == name)
    }
}

proof fn entity_is_the_same_anywhere(request: Request, ref: Ref, pick: Pick, place: Place) {
  claim every spot: Spot, gap: Place {
    rules.leads_to_gap(request, task_at(:ref(ref), pick, place), spot, gap)
      == rules.leads_to_gap(request, entity_task(ref, pick), spot, gap)
  }
}

proof fn gaps_in_item(request: Request, items: List<Value>, index: Int, pick: Pick, place: Place) {
  require 0 <= index < items.size

  spec item = task_at(items[index], pick, place)
  spec list = task_at(:list(items), pick, place)
  claim every gap: Place {
    if rules.is_gap(request, item, gap) { rules.is_gap(request, list, gap) }
  }

  prove every gap: Place, spot: Spot {
    rules.leads_to_gap(request, item, spot, gap)
      == rules.leads_to_gap(request, list, :item(index, spot), gap)
  }
}

proof fn gaps_in_field(request: Request, task: Task, name: Text) {
  spec field = rules.field_of(request.rows, task.value, name)
  claim every gap: Place {
    if rules.asked(request, task, name) is some(pick)
        and (if field is some(value) {
          rules.is_gap(request, task.inside(name, value, pick), gap)
        } else {
          task.has_field_at(name, gap)
        }) {
      rules.is_gap(request, task, gap)
    }
  }

  pick = rules.asked(request, task, name) else return
  if field is some(value) {
    prove every gap: Place, spot: Spot {
      rules.leads_to_gap(request, task.inside(name, value, pick), spot, gap)
        == rules.leads_to_gap(request, task, :field(name, spot), gap)
    }
  } else {
    prove every gap: Place {
      task.has_field_at(name, gap) == rules.leads_to_gap(request, task, :field(name, :here), gap)
    }
  }
}

// Without braces, only an identifier can be missing.
proof fn only_ids_without_braces(request: Request, task: Task) {
  require task.pick is :as_is
  claim every gap: Place {
    if rules.is_gap(request, task, gap) { rules.is_absent_id(request, gap) }
  }

  prove every spot: Spot, gap: Place {
    if rules.leads_to_gap(request, task, spot, gap) { rules.is_absent_id(request, gap) }
  } by {
    leads_to_id(request, task, spot, gap)
  }
}

proof fn leads_to_id(request: Request, task: Task, spot: Spot, gap: Place) {
  claim if task.pick is :as_is and rules.leads_to_gap(request, task, spot, gap) {
    rules.is_absent_id(request, gap)
  }
}
