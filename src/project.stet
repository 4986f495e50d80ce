// A child's project, as one list of blocks in the order of their lines.
import unicode
import ./expressions { Condition, Input }
import ./messages { message_key }
import ./values { Value }

// A block's position in its project. A script is known by the id of its top block.
pub type BlockId = Size

pub type Trigger =
  | flag
  | message(Text)
  | clone
  | event  // A click, a key or anything else that's assumed to be able to happen.

pub type Action =
  | start(Trigger)
  | broadcast(message: Input, waits: Bool)
  | set(variable: Text, to: Input)
  | change(variable: Text, amount: Input)
  | wait_until(Condition)
  | repeat_until(Condition)
  | repeat(Input)
  | forever
  | branch(Condition)
  | stop_all
  | stop_script
  | stop_others
  | clone(of: Input)
  | pause  // It takes some time, and then always ends.
  | other  // It ends at once, and affects no other script.

pub type Place = top | after(BlockId) | first_inside(BlockId) | first_in_else(BlockId)

pub data Block {
  line: Int,
  text: Text,
  sprite: Text?,
  script: BlockId,
  place: Place,
  action: Action,
  reads: List<Text>,  // The variables in its slots.
  last_inside: BlockId? = none,
  last_in_else: BlockId? = none,
}

pub data Project {
  blocks: List<Block> = [],
  declared: Map<Text, Value> = Map(),
  headings: List<Text> = [],  // The name in each, even if it has no blocks under it.
}

pub fn Project.starting_value(self, variable: Str) -> Value {
  @declared.get(variable) else :exactly("0")
}

// The block just above this one, or else the one that it's the first inside.
pub fn Block.previous(self) -> BlockId? {
  match @place {
    :top => none
    :after(id) | :first_inside(id) | :first_in_else(id) => id
  }
}

// Whether the block is in a stack with no "when" block.
pub fn Project.is_loose(self, id: BlockId) -> Bool {
  @blocks[@blocks[id].script].action is not :start(_)
}

// Whether every way from the top of the script to this block sets the variable.
pub fn Project.is_set_before(self, id: BlockId, variable: Str) -> Bool {
  claim result == @has_set_above(id, variable)

  var at = id
  while @blocks[at].previous() is some(previous) {
    if previous >= at { panic("blocks are in the order of their lines") }
    if @blocks[previous].action is :set(name, _) and name == variable { return true }
    at = previous
  }

  false
}

pub spec fn Project.has_set_above(self, id: BlockId, variable: Str) -> Bool {
  decreases id

  id < @blocks.size
    and @blocks[id].previous() is some(previous)
    and previous < id
    and (@blocks[previous].action is :set(name, _) and name == variable
      or @has_set_above(previous, variable))
}

pub spec fn Project.is_written(self, variable: Str) -> Bool {
  any block in @blocks {
    block.action is :set(name, _) | :change(name, _) and name == variable
  }
}

pub spec fn Project.has_sprite(self, sprite: Text?) -> Bool {
  sprite is some(name) and @headings.has(name) or any block in @blocks { block.sprite == sprite }
}

pub fn Project.sprites(self) -> List<Text?> {
  claim every sprite: Text? { result.has(sprite) == @has_sprite(sprite) }

  Set.of(@blocks.map(block => block.sprite) + @headings.map(name => some(name))).keys()
}

// `create clone` means a sprite if it names the same key.
pub fn sprite_key(sprite: Text?) -> Text? { unicode.name_key(try sprite) }

// The scripts that listen for each message, by its key.
pub fn Project.receivers(self) -> Map<Text, List<BlockId>> {
  var receivers = Map<Text, List<BlockId>>()
  for id, block in @blocks {
    if block.action is :start(:message(name)) {
      receivers.get_or_insert(message_key(name), []).push(id)
    }
  }

  receivers
}

// The broadcasts that name a message which nobody receives. Any other is unlikely to be a slip.
pub fn Project.unheard_broadcasts(
  self,
  receivers: Map<Text, List<BlockId>>,
) -> List<(Text, BlockId)> {
  var unheard = List<(Text, BlockId)>()
  for id, block in @blocks {
    if block.action is :broadcast(:given(:exactly(sent)), _)
        and not receivers.has(message_key(sent)) {
      unheard.push((sent, id))
    }
  }

  unheard
}

// For each script, its last block that isn't inside another.
pub fn Project.last_blocks(self) -> Map<BlockId, BlockId> {
  var last = Map<BlockId, BlockId>()
  for id, block in @blocks {
    if block.place is :top or block.place == :after(last[block.script]) { last[block.script] = id }
  }

  last
}

// The last of the blocks in a loop or an `if`, at any depth. With none, it's the block itself.
pub fn Project.last_within(self, id: BlockId) -> BlockId {
  var last = id
  while (@blocks[last].last_in_else else @blocks[last].last_inside) is some(inner) { last = inner }
  last
}

pub fn Block.written_variable(self) -> Text? {
  if @action is :set(name, _) | :change(name, _) { name } else { none }
}

// The blocks that set or change the variable.
pub fn Project.writers(self, variable: Str) -> List<BlockId> {
  var writers = List<BlockId>()
  for id, block in @blocks {
    if block.written_variable() == variable { writers.push(id) }
  }

  writers
}

// Whether the variable has no `set` and no `change`, and isn't declared to hold anything.
pub fn Project.gives_no_value(self, variable: Str) -> Bool {
  @writers(variable).is_empty() and not @declared.has(variable)
}

// The variables whose values the block depends on.
pub fn Block.used_variables(self) -> List<Text> {
  if @action is :change(name, _) { @reads + [name] } else { @reads }
}

pub fn Block.condition(self) -> Condition? {
  if @action is :wait_until(tested) | :repeat_until(tested) | :branch(tested) {
    tested
  } else {
    none
  }
}
