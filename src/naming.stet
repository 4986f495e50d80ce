// Gives a saved project's variables and messages the names that they go by in text. Scratch tells
// them apart by their ids, and text only by their names.
import unicode
import ./messages { message_key }
import ./notation
import ./refusals { Refusal }
import ./saved { Field, Target, Variable }
import ./variables { own_key }
import ./wording { quoted }

// The stage's variables, or one sprite's.
type Scope { names_by_id: Map<Text, Text> = Map(), by_name: Map<Text, Variable> = Map() }

pub type Names {
  pub readonly target: Text,  // The one that's being written.
  // The keys of the variables that are saved as true or false.
  pub readonly truths: List<Text> = [],
  is_on_stage: Bool = true,
  messages: Map<Text, Text>,
  shared: Scope = Scope {},
  own: Scope = Scope {},
  unlisted_on_stage: Set<Text> = Set(),
  sprites: Set<Text> = Set(),

  // For each message and word so far, what Scratch compares, by what the checker does.
  seen_messages: Map<Text, Text> = Map(),
  seen_words: Map<Text, Text> = Map(),
}

pub fn Names.new(stage: Target) -> Names {
  var names = Names { target: stage.name, messages: stage.messages }
  names.shared = names.scope_of(stage)
  names
}

// Returns the sprite's heading.
pub fn Names.move_to(edit self, sprite: Target) -> Text {
  @target = sprite.name
  @is_on_stage = false
  @own = @scope_of(sprite)
  name = @name(sprite.name)
  if not @sprites.add(name) {
    fail @unsayable("a name that would be the same as another sprite's")
  }

  notation.heading(name) else fail @unsayable("a name that's empty or has // in it")
}

pub fn Names.unsayable(self, what: Str) -> Refusal { :unsayable(@target, what) }

fn Names.scope_of(self, target: Target) -> Scope {
  var scope = Scope {}
  for id, variable in target.variables {
    name = @name(variable.name)
    if scope.by_name.has(name) { fail @two_variables(name) }
    if variable.is_cloud and not name.starts_with("☁") {
      fail @unsayable("a cloud variable, {quoted(name)}, whose name doesn't begin with ☁")
    }

    scope.names_by_id[id] = name
    scope.by_name[name] = variable
  }

  scope
}

fn Names.two_variables(self, name: Str) -> Refusal {
  @unsayable("two variables that would both be called {quoted(name)}")
}

pub fn Names.name(self, saved: Str) -> Text {
  notation.plain_name(saved) else fail @unsayable("a name with a line break in it")
}

pub fn Names.value(edit self, saved: Str) -> Text {
  text = notation.plain_text(saved) else fail @unsayable("a value with a line break in it")
  compared = unicode.lower(saved)
  if @seen_words.get_or_insert(unicode.lower(text), compared) != compared {
    fail @unsayable("a value, {quoted(text)}, that would be the same as a different one")
  }

  notation.value(text)
}

pub fn Names.message(edit self, field: Field) -> Text {
  saved = look_up(field, @messages) else field.text
  name = @name(saved)
  compared = unicode.upper(saved)
  if @seen_messages.get_or_insert(message_key(name), compared) != compared {
    fail @unsayable("one of two messages that would both be called {quoted(name)}")
  }

  name
}

fn look_up(field: Field, names_by_id: Map<Text, Text>) -> Text? { names_by_id.get(try field.id) }

// As Scratch does, this looks by id and then by name, and otherwise makes a variable for the
// sprite.
pub fn Names.variable(edit self, field: Field) -> Text {
  if look_up(field, @own.names_by_id) is some(name) { return name }
  if look_up(field, @shared.names_by_id) is some(name) {
    if @own.by_name.has(name) { fail @two_variables(name) }
    return name
  }

  name = @name(field.text)
  if (@own.by_name.get(name) else @shared.by_name.get(name)) is some(found) {
    if found.name != field.text { fail @two_variables(name) }
  } else if @is_on_stage {
    @unlisted_on_stage.add(name)
  } else if @unlisted_on_stage.has(name) {
    // Whether they share it would depend on which of them gets to it first.
    fail @unsayable("a deleted variable, {quoted(name)}, that the stage uses too")
  } else {
    @own.by_name[name] = Variable { name: field.text }
  }

  name
}

// This is asked once the target's scripts have been written, since they may add variables.
pub fn Names.variable_lines(edit self) -> List<Text> {
  var lines = List<Text>()
  scope = if @is_on_stage { copy @shared } else { copy @own }
  for name, variable in scope.by_name {
    start = "variable {notation.menu(name)}"
    if not @is_on_stage { lines.push("{start} is for this sprite only") }
    if variable.value != "0" { lines.push("{start} starts at {@value(variable.value)}") }
    if variable.is_slider { lines.push("{start} is a slider") }
    if variable.is_true_or_false and not variable.is_slider {
      @truths.push(if @is_on_stage { name } else { own_key(@name(@target), name) })
    }
  }

  lines
}
