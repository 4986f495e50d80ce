// Writes a saved project out as text. A block that can't be written is refused, and never skipped.
import ./naming { Names }
import ./notation
import ./opcodes { Form, forms }
import ./refusals { Refusal }
import ./saved { Field, Index, SavedBlock, SavedProject, Target }
import ./wording { quoted }

// Lines count from 1.
pub data Script { heading: Text, first_line: Int, last_line: Int }

// `truths` are the variables whose saved true or false has been written as a word.
pub data Transcript { lines: List<Text> = [], scripts: List<Script> = [], truths: List<Text> = [] }

pub fn transcribe(saved: SavedProject) -> Transcript fails Refusal {
  var transcript = Transcript {}, names = Names(saved.stage)
  transcript.add_target("stage", saved.stage, edit names)
  for sprite in saved.sprites {
    heading = names.move_to(sprite)
    transcript.add_target(heading, sprite, edit names)
  }

  transcript.truths = names.truths
  transcript
}

pub fn Transcript.text(self) -> Text { "{@lines.join("\n")}\n" }

fn Transcript.add_target(edit self, heading: Text, target: Target, edit names: Names) {
  var scripts = List<List<Text>>()
  for top in target.roots.sorted_by(root => (target.blocks[root].y, target.blocks[root].x)) {
    if is_lying_alone(target.blocks[top]) { continue }
    scripts.push(script_lines(target, top, edit names) catch TooDeep(_) {
      fail names.unsayable("too many blocks inside each other")
    })
  }

  @add_part([heading])
  @add_part(names.variable_lines())
  for script in take scripts {
    size = script.size
    @add_part(script)
    @scripts.push(Script { heading, first_line: @lines.size - size + 1, last_line: @lines.size })
  }
}

fn Transcript.add_part(edit self, take lines: List<Text>) {
  if not @lines.is_empty() and not lines.is_empty() { @lines.push("") }
  @lines.append(lines)
}

// A reporter or a menu that's in no script does nothing.
fn is_lying_alone(root: SavedBlock) -> Bool {
  is_reporter = if forms.get(root.opcode) is some(form) {
    form.shape is :reporter
  } else {
    root.is_shadow
      or root.opcode is "data_variable" | "data_listcontents"
      or root.opcode.starts_with("argument_reporter_")
  }

  is_reporter and root.next is none
}

// The indents alone take 200 MB at this depth, and four times that at twice the depth.
const max_nesting = 10_000

// What's still to be written: a block with those below it, or an `else` or an `end`.
type Work = blocks(Index) | word(Text)

fn script_lines(target: Target, top: Index, edit names: Names) -> List<Text> {
  var lines = List<Text>(), waiting: List<(Work, Size)> = [(:blocks(top), 0)]
  while waiting.pop() is some((work, depth)) {
    if depth > max_nesting { fail TooDeep {} }
    var line = "  ".repeat(depth)
    match work {
      :word(word) => line += word
      :blocks(index) => {
        block = target.blocks[index]
        form = form_of(target, block)
        if form.shape is :reporter or form.shape is :hat and index != top { fail misfit(target) }
        add_block(edit line, target, block, form, edit names)
        if block.next is some(next) { waiting.push((:blocks(next), depth)) }
        if form.shape is :around(inputs) {
          for at, input in reverse inputs {
            waiting.push((:word(if at == inputs.size - 1 { "end" } else { "else" }), depth))
            if block.inputs.get(input) is some(first) { waiting.push((:blocks(first), depth + 1)) }
          }
        }
      }
    }

    lines.push(line)
  }

  if not target.blocks[top].is_top { fail target.damage("a block has come loose from its script") }
  lines
}

fn misfit(target: Target) -> Refusal { target.damage("a block is in a place where it doesn't fit") }

fn form_of(target: Target, block: SavedBlock) -> Form {
  if forms.get(block.opcode) is some(form) { return form }
  if is_my_block(block) { fail Refusal.my_blocks(target.name) }
  if block.is_shadow or block.opcode is "data_variable" | "data_listcontents" {
    fail misfit(target)
  }

  fail Refusal.unknown_block(target.name, block.opcode)
}

fn is_my_block(block: SavedBlock) -> Bool {
  block.opcode.starts_with("procedures_") or block.opcode.starts_with("argument_")
}

fn add_block(edit line: Text, target: Target, block: SavedBlock, form: Form, edit names: Names) {
  max_depth 1000  // As for brackets in text.

  var places: List<Text> = if form.shape is :around(inputs) { inputs } else { [] }
  for part in form.parts() {
    match part {
      :words(words) => line += words
      :field(field) => line += notation.menu(choice(target, block, field, edit names))
      :input(input) | :test(input) => {
        places.push(input)
        index = block.inputs.get(input) else {
          if part is :input(_) { fail target.damage("a block has lost one of its values") }
          line += "<>"
          continue
        }

        inner = target.blocks[index]
        is_test = forms.get(inner.opcode) is some(its) and its.template.starts_with("<")

        // Just after a test, < or > would be read as a bracket.
        is_compared = block.opcode is "operator_lt" | "operator_gt" and input == "OPERAND1"
        (open, close) = match (part, is_test) {
          (:test(_), false) => ("<", ">")
          (_, true) if is_compared => ("(", ")")
          else => ("", "")
        }

        line += open
        add_input(edit line, target, inner, edit names)
        line += close
      }
    }
  }

  if block.inputs.any((input, _) => not places.has(input)) { fail misfit(target) }
}

fn add_input(edit line: Text, target: Target, block: SavedBlock, edit names: Names) {
  if block.next is not none { fail misfit(target) }
  if block.inputs.is_empty() and simple_input(target, block, edit names) is some(written) {
    line += written
    return
  }

  form = form_of(target, block)
  if form.shape is not :reporter { fail misfit(target) }
  add_block(edit line, target, block, form, edit names)
}

// Returns none unless the block is a variable, a list, a value or a menu.
fn simple_input(target: Target, block: SavedBlock, edit names: Names) -> Text? {
  match block.opcode {
    "data_variable" => {
      name = choice(target, block, "VARIABLE", edit names)
      notation.variable(name) else fail names.unsayable("a variable called {quoted(name)}")
    }
    "data_listcontents" => notation.list(choice(target, block, "LIST", edit names))
    else => {
      if not block.is_shadow or forms.has(block.opcode) or is_my_block(block) { return none }
      [field] = block.fields.keys() else return none
      is_value = field is "TEXT" | "NUM" | "COLOUR" | "NOTE"
      if is_value { return names.value(block.fields[field].text) }
      notation.menu(choice(target, block, field, edit names))
    }
  }
}

fn choice(target: Target, block: SavedBlock, name: Str, edit names: Names) -> Text {
  field = block.fields.get(name) else fail target.damage("a block has lost one of its menus")
  match name {
    "VARIABLE" => names.variable(field)
    "BROADCAST_OPTION" => names.message(field)
    "LIST" => names.name(field.text)
    else => names.name(opcodes.shown_choice(name, field.text))
  }
}
