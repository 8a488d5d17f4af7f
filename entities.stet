// Splits nested JSON replies into one table per entity type, combines partial copies of the same
// entity, and rebuilds nested views on request.

pub module

import json
import ./src/adding_rules {
  addition, disputes_no_id, gives_keyed_list, has_contradiction, with_ids_once,
}
import ./src/allowance
import ./src/budgeting
import ./src/costs
import ./src/keying
import ./src/merging
import ./src/rebuilding
import ./src/rebuilding_rules {
  Request, fits, follows_view, invents_nothing, lists_each_once, lists_every_flagged,
  lists_every_gap, lists_only_gaps, root_task,
}
import ./src/rehearsing
import ./src/schemas
import ./src/splitting
import ./src/storing
import ./src/values
import ./src/views

pub type EntityType = schemas.EntityType
pub type Extent = keying.Extent
pub type KeyedBy = keying.KeyedBy
pub type KeyedList = keying.KeyedList
pub type Schema = schemas.Schema
pub type SchemaError = schemas.SchemaError
pub type Shape = schemas.Shape
pub type Tag = schemas.Tag

pub type Fields = values.Fields
pub type MaxDepth = values.MaxDepth
pub type Path = values.Path
pub type Ref = values.Ref
pub type Value = values.Value

pub type Disagreement = storing.Disagreement
pub type DisagreementsTooLarge = allowance.DisagreementsTooLarge
pub type ReplyError = splitting.ReplyError
pub type ReplyProblem = splitting.ReplyProblem
pub type Winner = merging.Winner

pub type Missing = rebuilding.Missing
pub type RebuildError = budgeting.RebuildError
pub type Rebuilt = rebuilding.Rebuilt
pub type View = views.View

// `root` is the reply with a reference in place of each entity.
pub data Added { root: Value, disagreements: List<Disagreement> }

pub type Tables { schema: Schema, winner: Winner, max_depth: MaxDepth, rows: storing.Rows }
  // Nothing ever removes an entity or one of its fields.
  claim every method {
    every ref: Ref, name: Text {
      if (old self).get(ref) is some(was) and was.has(name) {
        @get(ref) is some(now) and now.has(name)
      }
    }
  }

// `winner` says which value stays when two copies of an entity disagree. `max_depth` limits the
// levels in a reply or a rebuilt value. As WebAssembly, pass 200.
pub fn Tables.new(
  take schema: Schema,
  winner: Winner = :newer,
  max_depth: MaxDepth = values.max_nesting,
) -> Tables {
  claim identical(result.schema, old schema) and result.winner == winner
  claim result.max_depth == max_depth
  claim every ref: Ref { result.get(ref) is none }

  Tables { schema, winner, max_depth, rows: storing.Rows.new() }
}

// What `add` and `add_node` promise once a reply has been split. It's either added, or refused as
// too large, and that's only if it could have a disagreement. `added` is none for a refusal.
spec fn Tables.has_answered(
  self,
  before: Tables,
  split: splitting.Split,
  added: Added?,
  is_too_large: Bool,
) -> Bool {
  if added is some(accepted) { return @has_added(before, split, accepted) }
  is_too_large
    and (has_contradiction(before.schema, before.rows, split.copies)
      or gives_keyed_list(before.schema, split.copies))
}

// The copies that were found in a reply have been added to `before`, as src/adding_rules.stet says.
spec fn Tables.has_added(self, before: Tables, split: splitting.Split, added: Added) -> Bool {
  copies = with_ids_once(@schema, before.rows, split.copies)
  identical(@schema, before.schema)
    and @winner == before.winner
    and @max_depth == before.max_depth
    and identical(added.root, split.root)
    and addition(@schema, before.rows, copies, @winner, @rows, added.disagreements)
      .keeps_the_rules()
    and disputes_no_id(@schema, added.disagreements)
}

fn Tables.reply_options(self) -> json.Options { json.Options { max_depth: @max_depth } }

// Stores every entity in a JSON reply. `shape` says where the outermost ones are. The reply is
// refused if its disagreements would take more than about `max_bytes` of memory. One that's
// refused, for any reason, changes nothing. With `starts_over`, its paged lists count as whole.
pub fn Tables.add(
  edit self,
  shape: Shape,
  reply: [u8],
  max_bytes: Size = costs.default_max_bytes,
  starts_over: Bool = false,
) -> Added fails json.Error | ReplyError | SchemaError | DisagreementsTooLarge {
  claim if fails { identical(self, old self) }
  claim if json.parse_with(reply, (old self).reply_options()) returns doc
      and splitting.split(old @schema, shape, doc.root(), old @max_depth) returns split {
    spec added: Added? = if succeeds { result } else { none }
    @has_answered(old self, split, added, fails DisagreementsTooLarge)
  } else {
    fails
  }

  doc = json.parse_with(reply, @reply_options())
  @add_node(shape, doc.root(), max_bytes, starts_over)
}

// Does what `add` does, for JSON that's already parsed, such as `doc.at("data")` or `tree.root()`.
pub fn Tables.add_node(
  edit self,
  shape: Shape,
  reply: json.Node,
  max_bytes: Size = costs.default_max_bytes,
  starts_over: Bool = false,
) -> Added fails ReplyError | SchemaError | DisagreementsTooLarge {
  claim if fails { identical(self, old self) }
  claim if splitting.split(old @schema, shape, reply, old @max_depth) returns split {
    spec added: Added? = if succeeds { result } else { none }
    @has_answered(old self, split, added, fails DisagreementsTooLarge)
  } else {
    fails
  }

  splitting.Split { root, copies } = splitting.split(@schema, shape, reply, @max_depth)
  rehearsing.check_disagreements_fit(@schema, @rows, copies, @winner, max_bytes, starts_over)
  Added { root, disagreements: @rows.add_all(@schema, copies, @winner, starts_over) }
}

// Returns all that's known about an entity, or none if no reply has mentioned it.
pub fn Tables.get(self, ref: Ref) -> read Fields? {
  from self
  claim identical(result, @rows.get(ref))

  @rows.get(ref)
}

// Lists the entities in a type's table, in the order in which they were first stored.
pub fn Tables.refs(self, type_name: Str) -> List<Ref> fails SchemaError {
  claim succeeds == (@schema.described(type_name) is not none)
  claim if succeeds {
    every ref: Ref {
      result.has(ref) == (ref.type_name == type_name and @get(ref) is not none)
    }
  }

  claim if succeeds {
    every i in 0..result.size {
      every j in 0..i { result[i] != result[j] }
    }
  }

  _ = @schema.type_named(type_name)
  @rows.refs(type_name)
}

// Rebuilds the nesting that `view` asks for, and lists the fields that would have to be fetched to
// complete it. `root` is an `Added.root`, a `:ref(…)` or a list of those. It fails if the result,
// with its list of missing fields and the work of building it, would take more than about
// `max_bytes` of memory.
pub fn Tables.rebuild(
  self,
  root: Value,
  view: View,
  max_bytes: Size = costs.default_max_bytes,
) -> Rebuilt fails RebuildError | SchemaError {
  claim terminates
  claim if succeeds { invents_nothing(@rows, root, result.value) }

  spec request = Request { schema: @schema, rows: @rows, view }
  claim if succeeds {
    follows_view(request, root_task(request, root), result.value)
  }

  claim if succeeds { lists_only_gaps(request, root, result.missing) }
  claim if succeeds { lists_every_gap(request, root, result.missing) }
  claim if succeeds { lists_every_flagged(request, root, result) }
  claim if succeeds { lists_each_once(result.missing) }
  claim if succeeds { fits(result.missing, max_bytes) }

  rebuilding.rebuild(@schema, @rows, root, view, max_bytes, @max_depth)
}
