// A view says which fields to rebuild, as in `title author { name } comments { * }`.

import json
import scan
import ./values { Fields, MaxDepth, max_nesting }

pub type BlockId = index of View.blocks

// What to do with a field's value.
pub type Pick =
  | as_is  // Keep it whole, with just an identifier for each entity in it.
  | block(BlockId)

// With a `type_name`, as in `photo:url`, the field is only asked of entities of that type.
pub data Wanted { name: Text, pick: Pick, type_name: Text? = none }

// What stands between two braces. `others` is for a `*`, and covers the fields that aren't named.
// A `^` picks a block that's around it, which makes a cycle of blocks. Each block on a cycle has
// the outermost of them as its `cycle`.
pub type Block { named: List<Wanted> = [], others: Pick? = none, cycle: BlockId? = none }
  // No entity is asked for the same field twice.
  claim every i in 0..@named.size {
    every j in 0..i { not @named[j].overlaps(@named[i].name, @named[i].type_name) }
  }

// The first block is the whole view. `type_names` has each type that a `type:field` names.
pub type View { blocks: List<Block>, type_names: Set<Text> = Set() }

// `max_depth` limits the levels of braces, counting the whole view as one. As WebAssembly,
// pass 200.
pub fn View.parse(text: Str, max_depth: MaxDepth = max_nesting) -> View fails scan.ParseError {
  claim terminates

  var parser = Parser { input: scan.new(text), view: View { blocks: [] }, open: [], max_depth }
  _ = parser.block() catch TooDeep {} {
    fail parser.input.error("a view can't be over {max_depth} levels deep")
  }

  parser.input.expect_end()
  parser.view.join_cycles()
  parser.view
}

// Makes one cycle of those that share a block. Outer blocks come first, so one pass is enough.
fn View.join_cycles(edit self) {
  for index in 0..@blocks.size {
    if @blocks[index].cycle is some(outer) { @blocks[index].cycle = @blocks[outer].cycle }
  }
}

pub fn top(view: View) -> BlockId { BlockId.at(view.blocks, 0) }

pub fn block_count(view: View) -> Size { view.blocks.size }

pub fn cycle_of(view: View, id: BlockId) -> BlockId? { view.blocks[id].cycle }

pub fn has_star(view: View, id: BlockId) -> Bool { view.blocks[id].others is not none }

pub fn takes_every_field(view: View, pick: Pick) -> Bool {
  if pick is :block(id) { has_star(view, id) } else { true }
}

pub spec fn star_of(view: View, id: BlockId) -> Pick? { (try view.blocks.get(Int(id))).others }

pub spec fn repeats(view: View, id: BlockId) -> Bool {
  view.blocks.get(Int(id)) is some(block) and block.cycle is not none
}

pub fn type_names(view: View) -> read Set<Text> { view.type_names }

// Says how a pick asks for one field of an entity or a plain object, or none if it doesn't.
pub spec fn pick_for(view: View, pick: Pick, type_name: Str?, name: Text, is_known: Bool) -> Pick? {
  :block(id) = pick else return if is_known { Pick.as_is } else { none }
  block = try view.blocks.get(Int(id))
  named = block.named.first_where(each => {
    each.name == name and (each.type_name is none or each.type_name == type_name)
  })

  if named is some(each) { each.pick } else if is_known { block.others } else { none }
}

// Lists what a pick asks of an entity or a plain object that has these fields: first what it names,
// whether or not that's there, and then the others.
pub fn wanted(view: View, pick: Pick, type_name: Str?, fields: Fields) -> List<Wanted> {
  claim every each in result {
    pick_for(view, pick, type_name, each.name, fields.has(each.name)) == each.pick
  }

  claim every name: Text {
    pick_for(view, pick, type_name, name, fields.has(name)) is none
      or result.any(each => each.name == name)
  }

  :block(id) = pick else return fields.map((name, _) => Wanted { name, pick: :as_is })
  block = view.blocks[id]
  named = block.named.filter(each => each.type_name is none or each.type_name == type_name)
  others = block.others else return named
  names = Set<Str>.of(named.map(each => each.name[..]))
  named + fields.filter_map((name, _) => {
    if names.has(name) { none } else { Wanted { name, pick: others } }
  })
}

// `open` has the blocks that have begun and not yet ended, outermost first.
type Parser { input: scan.Scanner, view: View, open: List<BlockId>, max_depth: MaxDepth }

// A block that's being read. `asked` finds the types that a name has been asked of so far.
type PartialBlock { block: Block = Block {}, asked: Map<Text, Set<Text?>> = Map() }
  claim every each in @block.named {
    @asked.get(each.name) is some(types) and types.has(each.type_name)
  }

// Reads up to a closing brace, or to the end of the text.
fn Parser.block(edit self) -> BlockId {
  max_depth max_nesting
  claim @input.remaining() <= (old @input).remaining()

  if @open.size == @max_depth { fail TooDeep {} }
  @view.blocks.push(Block {})
  id = BlockId.at(@view.blocks, @view.blocks.size - 1)
  @open.push(id)
  var partial = PartialBlock {}
  while @input.skip_to_token() is some(next) and next != '}' {
    decreases @input.remaining()

    @entry(edit partial)
    _ = @input.eat_token(",")
  }

  @view.blocks[id] = Block { ..partial.block, cycle: @view.blocks[id].cycle }
  _ = @open.pop()
  id
}

// A field that's asked for twice is refused, since one of its picks would be ignored.
fn Parser.entry(edit self, edit partial: PartialBlock) {
  claim @input.remaining() <= (old @input).remaining()
  claim if succeeds { @input.remaining() < (old @input).remaining() }

  start = @input.offset()
  if @input.eat("*") {
    if partial.block.others is not none { fail @input.error_at(start, "* is asked for twice") }
    partial.block.others = @pick()
    return
  }

  var name = read_name(edit @input), type_name: Text? = none
  if @input.eat(":") { type_name = replace(edit name, read_name(edit @input)) }
  if partial.asked.get(name) is some(types)
      and (type_name is none or types.has(none) or types.has(type_name)) {
    fail @input.error_at(start, "{name} is asked for twice")
  }

  if type_name is some(only) { @view.type_names.add(only) }
  pick = @pick()
  partial.asked.get_or_insert(name, Set()).add(type_name)
  partial.block.named.push(Wanted { name, pick, type_name })
}

spec fn Wanted.overlaps(self, name: Str, type_name: Text?) -> Bool {
  @name == name and (@type_name is none or type_name is none or @type_name == type_name)
}

fn Parser.pick(edit self) -> Pick {
  claim @input.remaining() <= (old @input).remaining()

  if @input.skip_to_token() == '^' { return :block(@repeated_block()) }
  if not @input.eat_token("\{") { return :as_is }
  inner = @block()
  @input.expect_token("}")
  :block(inner)
}

// Reads `^` for the block that it's in, `^^` for the one around that, and so on.
fn Parser.repeated_block(edit self) -> BlockId {
  start = @input.offset()
  steps = @input.eat_while("^").size
  if steps > @open.size {
    fail @input.error_at(start, "there are more ^ than levels to repeat")
  }

  target = @open[@open.size - steps]
  for id in @open.last_items(steps) {
    edit block = @view.blocks[id]
    block.cycle = min(block.cycle else target, target)
  }

  target
}

const name_chars =
  ascii_set_where(c => c is 'a'..='z' | 'A'..='Z' | '0'..='9' | '_' | '-' | '$' | '@')

// Reads a word, or a JSON string for a name with any other character.
fn read_name(edit input: scan.Scanner) -> Text {
  start = input.offset()
  if not input.eat(`"`) {
    word = input.eat_while(name_chars)
    if word.is_empty() { fail input.error("expected a field's name") }
    return word
  }

  var is_escaped = false
  while input.next() is some(char) and (is_escaped or char != '"') {
    is_escaped = char == '\\' and not is_escaped
  }

  json.unquote(input.text_since(start)) else fail input.error_at(start, "expected a JSON string")
}
