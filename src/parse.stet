// Reads a project from its text.
import unicode
import ./catalog { Entry }
import ./expressions { read_condition, read_input, read_message }
import ./pieces { BracketError, Piece }
import ./project { Action, Block, BlockId, Place, Project }
import ./values { Value }
import ./variables { own_key }

pub type Mistake =
  | brackets(BracketError)
  | too_deep
  | unknown_block(example: Text?)
  | wrong_slot(example: Text)
  | second_start
  | no_owner
  | stray_else
  | stray_end
  | missing_end

pub data BadLine { line: Int, text: Text, mistake: Mistake }

// Fails at the first line that it can't understand, since skipping one could hide a sender.
pub fn parse(source: Str) -> Project fails BadLine {
  normalized = unicode.nfc(source.trim_prefix("\u{feff}"))
  lines = lines_of(normalized).map(line => with_plain_spaces(unicode.trim(line)))
  own = own_variables(lines)
  project = read_lines(lines, copy own, Set())

  // It takes the whole project to tell whether a name such as (Answer) means the sensor.
  sensors = respelled_sensors(project)
  if sensors.is_empty() { project } else { read_lines(lines, own, sensors) }
}

// The keys of the sprites' own variables. These are found first, since each of their lines covers
// the blocks above it too.
fn own_variables(lines: [Text]) -> Set<Text> {
  var own = Set<Text>(), owner: Text? = none
  for line in lines {
    if heading(line) is some(found) { owner = found.owner() }
    sprite = owner else continue
    group = pieces.split(line) catch _ { continue }  // It's refused when its turn comes.
    if catalog.find(pieces.shape(group))?.kind == :own
        and pieces.slots(group) is [slot]
        and slot.choice() is some(name) {
      own.add(own_key(sprite, name))
    }
  }

  own
}

fn read_lines(lines: [Text], take own: Set<Text>, take sensors: Set<Text>) -> Project {
  var reader = Reader { own, sensors }
  for index, line in lines {
    reader.line = index + 1
    reader.text = line
    reader.read_line()
  }

  reader.end_script()
  reader.project
}

// (Answer) is the sensor, unless the project has a variable that's spelled that way.
fn respelled_sensors(project: Project) -> Set<Text> {
  var names = Set.of(project.blocks.flat_map(block => block.reads))
  names.retain(
    name => expressions.sensors.has(name.lower_ascii())
      and not expressions.sensors.has(name)
      and not project.declared.has(name)
      and project.writers(name).is_empty()
  )
  names
}

// Word processors and older Macs have line breaks of their own. One at the end of a line, or a page
// break at its start, doesn't make an empty line, which would end the script.
fn lines_of(source: Str) -> List<Str> {
  source.lines().flat_map(line => {
    (text, _) = unicode.split_suffix_where(line.trim_prefix("\u{c}"), c => is_line_break(c))
    unicode.split_where(text, c => is_line_break(c))
  })
}

pub fn is_line_break(c: Char) -> Bool {
  c is '\r' | '\u{b}' | '\u{c}' | '\u{85}' | '\u{2028}' | '\u{2029}'
}

// Text that's pasted from a worksheet often has no-break spaces.
pub fn with_plain_spaces(line: Str) -> Text {
  unicode.split_where(line, c => c.is_space()).join(" ")
}

// A loop or an `if` whose `end` is still to come.
data Open { id: BlockId, is_in_else: Bool = false }

type Reader {
  own: Set<Text>,
  sensors: Set<Text>,  // Other spellings that mean a sensor in this project.
  project: Project = Project {},
  line: Int = 0,
  text: Text = "",
  heading: Heading? = none,
  script: BlockId = 0,
  next_place: Place = :top,
  open: List<Open> = [],
  starts: Map<Text, Value> = Map(),
}

fn Reader.error(self, mistake: Mistake) -> BadLine { BadLine { line: @line, text: @text, mistake } }

fn Reader.read_line(edit self) {
  if @text.is_empty() and @open.is_empty() { return @end_script() }
  if @text.is_empty() or @text.starts_with("//") { return }
  if heading(@text) is some(found) {
    @project.headings.push(found.name())
    @heading = found
    return @end_script()
  }

  group = pieces.split(@text) catch e {
    fail @error(match e {
      BracketError(reason) => :brackets(reason)
      TooDeep(_) => :too_deep
    })
  }

  shape = pieces.shape(group)
  entry = catalog.find(shape) else fail @error(:unknown_block(catalog.closest_example(shape)))
  var slots = pieces.slots(group)
  has_special_names = not @own.is_empty() or not @sensors.is_empty()
  if has_special_names and entry.kind is not :on_message | :stop { @resolve_names(edit slots) }
  @read_block(entry, slots)
}

// The variable that a name means, under the current heading.
fn Reader.key_of(self, name: Str) -> Text {
  key = own_key(@heading?.owner() else return name, name)
  if @own.has(key) { key } else { name }
}

// Puts its key in place of each own variable that's read. A respelled sensor becomes a variable
// that may hold anything, whose new name keeps it apart from a marked one.
fn Reader.resolve_names(edit self, edit group: List<Piece>) {
  for edit piece in group {
    if read_input(piece) is :variable(name) {
      var key = @key_of(name)
      if piece is :round(_) and @sensors.has(key) {
        key = "{name} :: sensing"
        @project.declared[key] = :anything
      }

      piece = :variable([:word(key)])
    } else if edit piece is :round(inner) | :angle(inner) {
      @resolve_names(edit inner)
    }
  }
}

pub type Heading = stage | sprite(Text)

fn Heading.name(self) -> Text { @owner() else "Stage" }

// The stage's variables are everyone's, so it can't have its own.
fn Heading.owner(self) -> Text? {
  if self is :sprite(name) { name } else { none }
}

pub fn heading(line: Str) -> Heading? {
  (first, rest) = line.cut_text("//").0.trim().trim_suffix(":").cut(' ')
  match (first.trim_suffix(":").lower_ascii(), rest) {
    ("stage", none) => :stage
    ("sprite", some(name)) => :sprite(name.trim())
    else => none
  }
}

fn Reader.read_block(edit self, entry: Entry, slots: [Piece]) {
  wrong = @error(:wrong_slot(entry.example))
  match (entry.kind, slots) {
    (:otherwise, []) => @begin_else()
    (:end, []) => @next_place = :after((@open.pop() else fail @error(:stray_end)).id)
    (:starts_at, [name, slot]) => {
      :given(value) = read_input(slot) else fail wrong
      variable = @key_of(name.choice() else fail wrong)
      if @starts.get_or_insert(variable, value) != value { fail @error(:second_start) }

      // A slider can be moved from wherever it starts.
      if @project.starting_value(variable) is not :anything { @project.declared[variable] = value }
    }
    (:slider, [name]) => @project.declared[@key_of(name.choice() else fail wrong)] = :anything
    (:own, [name]) => {
      if name.choice() is none { fail wrong }
      if @heading?.owner() is none { fail @error(:no_owner) }
    }
    (:use_list, [.., name]) | (:replace_item, [_, name, _]) => {
      // A list is read just as a variable is, and its items aren't followed.
      @project.declared[@key_of(name.choice() else fail wrong)] = :anything
      @add(:other, slots)
    }
    else => {
      var action = action_of(entry.kind, slots) else fail wrong
      if edit action is :set(name, _) | :change(name, _) { name = @key_of(name) }
      @add(action, slots)
    }
  }
}

// Returns none if a slot holds the wrong kind of thing.
fn action_of(kind: catalog.Kind, slots: [Piece]) -> Action? {
  match (kind, slots) {
    (:on_flag, _) => :start(:flag)
    (:on_clone, _) => :start(:clone)
    (:on_event, _) => :start(:event)
    (:on_message, [name]) => :start(:message(try name.choice()))
    (:broadcast, [message]) => :broadcast(read_message(message), false)
    (:broadcast_and_wait, [message]) => :broadcast(read_message(message), true)
    (:set, [name, value]) => :set(try name.choice(), read_input(value))
    (:change, [name, amount]) => :change(try name.choice(), read_input(amount))
    (:wait_until, [slot]) => :wait_until(try read_condition(slot))
    (:repeat_until, [slot]) => :repeat_until(try read_condition(slot))
    (:branch, [slot]) => :branch(try read_condition(slot))
    (:repeat, [count]) => :repeat(read_input(count))
    (:forever, _) => :forever
    (:stop, [what]) => stop_action((try what.choice()).lower_ascii())
    (:clone, [sprite]) => :clone(read_input(sprite))
    (:pause, _) => :pause
    (:other, _) => :other
    else => none
  }
}

fn stop_action(what: Str) -> Action? {
  match what {
    "all" => :stop_all
    "this script" => :stop_script
    "other scripts in sprite" | "other scripts in stage" => :stop_others
    else => none
  }
}

fn Reader.add(edit self, action: Action, slots: [Piece]) {
  if action is :start(_) { @end_script() }
  id = @project.blocks.size
  if @next_place is :top { @script = id }
  if @open.last() is some(open) {
    edit parent = @project.blocks[open.id]
    if open.is_in_else { parent.last_in_else = id } else { parent.last_inside = id }
  }

  @project.blocks.push(Block {
    line: @line,
    text: @text,
    sprite: @heading?.name(),
    script: @script,
    place: @next_place,
    action,
    reads: expressions.variables_in(slots),
  })

  if action is :forever | :repeat(_) | :repeat_until(_) | :branch(_) {
    @open.push(Open { id })
    @next_place = :first_inside(id)
  } else {
    @next_place = :after(id)
  }
}

fn Reader.begin_else(edit self) {
  open = @open.pop() else fail @error(:stray_else)
  if open.is_in_else or @project.blocks[open.id].action is not :branch(_) {
    fail @error(:stray_else)
  }

  @open.push(Open { id: open.id, is_in_else: true })
  @next_place = :first_in_else(open.id)
}

// A missing `end` isn't guessed at, because where a loop ends decides which blocks can run.
fn Reader.end_script(edit self) {
  if @open.last() is some(open) {
    block = @project.blocks[open.id]
    fail BadLine { line: block.line, text: block.text, mistake: :missing_end }
  }

  @next_place = :top
}
