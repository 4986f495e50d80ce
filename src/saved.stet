// Reads a project as Scratch 3 saves it. Each sprite's blocks are checked to form separate trees,
// so following their links always ends, and never comes to a block twice.
import graph
import json { Node }
import ./refusals { Refusal }
import ./wording { quoted }
import ./zip { ZipError }

// A position among one target's blocks.
pub type Index = Size

// `id` is given for a variable, a list or a message.
pub data Field { text: Text, id: Text? = none }

pub data SavedBlock {
  opcode: Text,
  next: Index? = none,
  inputs: Map<Text, Index> = Map(),  // An empty slot is left out.
  fields: Map<Text, Field> = Map(),
  covered: List<Index> = [],  // The menus that lie hidden under its inputs.
  is_shadow: Bool = false,    // It's a menu or a value that's part of another block.
  is_top: Bool = false,
  x: F64 = 0.0,
  y: F64 = 0.0,
}

pub data Variable {
  name: Text,
  value: Text = "0",
  is_true_or_false: Bool = false,
  is_cloud: Bool = false,
  is_slider: Bool = false,
}

// The stage or a sprite. Its variables and messages go by their ids.
pub data Target {
  name: Text,
  variables: Map<Text, Variable>,
  messages: Map<Text, Text>,
  blocks: List<SavedBlock>,
  roots: List<Index>,  // The blocks that no other links to, in the file's order.
}

pub data SavedProject { stage: Target, sprites: List<Target> }

const max_json_size = 20 * 1024 * 1024

// No project that's written as text begins in any of these ways.
pub fn is_scratch_file(contents: [u8]) -> Bool {
  zip.is_zip(contents)
    or is_scratch_1(contents)
    or (contents.strip_prefix("\u{feff}") else contents).trim_start().starts_with("\{")
}

fn is_scratch_1(contents: [u8]) -> Bool { contents.starts_with("ScratchV0") }

pub fn read_saved(contents: [u8]) -> SavedProject fails Refusal {
  if is_scratch_1(contents) { fail Refusal.older }
  if not zip.is_zip(contents) { return read_json(contents) }
  read_json(zip.unpack(contents, "project.json", max_json_size) catch e { fail zip_refusal(e) })
}

table zip_refusal(problem: ZipError) -> Refusal {
  :cut_off        => :damaged("the end of its zip is missing")
  :corrupt        => :damaged("its zip can't be unpacked")
  :wrong_checksum => :damaged("its checksum is wrong")
  :missing        => :no_project
  :too_large      => :too_large
  :unsupported    => :unsupported_zip
}

fn read_json(source: [u8]) -> SavedProject {
  if source.size > max_json_size { fail Refusal.too_large }
  document = json.parse(source) catch _ { fail Refusal.damaged("its JSON can't be read") }
  if document.at("objName").has_value() { fail Refusal.older }
  read_project(document.root()) catch json.Error(e) {
    fail Refusal.damaged("it isn't laid out as a Scratch 3 project is ({e})")
  }
}

fn read_project(root: Node) -> SavedProject {
  var stages = List<Target>(), sprites = List<Target>()
  for node in root.at("targets").items() {
    target = read_target(node)
    if node.at("isStage").bool() { stages.push(target) } else { sprites.push(target) }
  }

  if stages.size != 1 { fail Refusal.damaged("it doesn't have just one stage") }
  var project = SavedProject { stage: stages.remove(0), sprites }
  if root.at("monitors").has_value() { project.mark_sliders(root.at("monitors").items()) }
  project
}

// Two sprites' variables may have the same id, and then the monitor's sprite tells them apart.
fn SavedProject.mark_sliders(edit self, monitors: json.Items) {
  var owners = Map<Text, Set<Text?>>()
  for monitor in monitors.list() {
    if monitor.at("mode").opt_text() != "slider" { continue }
    owners.get_or_insert(monitor.at("id").text(), Set()).add(monitor.at("spriteName").opt_text())
  }

  names = Set.of(@sprites.map(sprite => sprite.name))
  for id, edit variable in @stage.variables { variable.is_slider = owners.has(id) }
  for edit sprite in @sprites {
    for id, edit variable in sprite.variables {
      named = owners.get(id) else continue
      variable.is_slider =
        named.has(sprite.name) or not named.all(owner => owner is some(name) and names.has(name))
    }
  }
}

fn read_target(node: Node) -> Target {
  name = node.at("name").text()
  members = node.at("blocks").entries().list()
  var reader = BlockReader { target: name }
  for index, member in members {
    reader.indexes[member.name] = index
    reader.blocks.push(SavedBlock { opcode: "" })
  }

  for index, member in members {
    block = reader.read_block(member.value)
    reader.blocks[index] = block
  }

  roots = reader.roots()
  Target {
    name,
    variables: read_map(node.at("variables"), variable => read_variable(variable)),
    messages: read_map(node.at("broadcasts"), message => scalar(message)),
    blocks: take reader.blocks,
    roots,
  }
}

fn members_of(node: Node) -> List<json.Member> {
  if node.has_value() { node.entries().list() } else { [] }
}

fn read_map<T>(node: Node, read_value: fn(Node) -> T fails json.Error) -> Map<Text, T> {
  var map = Map<Text, T>()
  for member in members_of(node) { map[member.name] = read_value(member.value) }
  map
}

fn read_variable(node: Node) -> Variable {
  Variable {
    name: scalar(node.item(0)),
    value: scalar(node.item(1)),
    is_true_or_false: node.item(1).as_bool() is not none,
    is_cloud: node.item(2).opt_bool() == true,
  }
}

// A value as Scratch would show it.
fn scalar(node: Node) -> Text {
  match node.value() {
    :number(written) => if written.to_float() == 0.0 { "0" } else { written.trim_suffix(".0") }
    :bool(is_true) => "{is_true}"
    else => node.text()
  }
}

fn read_field(node: Node, at: Int = 0) -> Field {
  Field { text: scalar(node.item(at)), id: node.item(at + 1).opt_text() }
}

// A value, a message, a variable or a list may be saved as a short array in place of a block.
fn read_short_block(node: Node) -> SavedBlock {
  kind = node.item(0).int(4, 13)
  (opcode, field) = match kind {
    11 => ("event_broadcast_menu", "BROADCAST_OPTION")
    12 => ("data_variable", "VARIABLE")
    13 => ("data_listcontents", "LIST")
    else => ("text", "TEXT")
  }

  var block = SavedBlock { opcode, is_shadow: kind < 12 }
  block.fields[field] = read_field(node, 1)
  block
}

type BlockReader { target: Text, indexes: Map<Text, Index> = Map(), blocks: List<SavedBlock> = [] }

fn BlockReader.damage(self, how: Str) -> Refusal { damage_in(@target, how) }

pub fn Target.damage(self, how: Str) -> Refusal { damage_in(@name, how) }

fn damage_in(target: Str, how: Str) -> Refusal { :damaged("in {quoted(target)}, {how}") }

// A block's `parent` isn't read. Scratch runs without it, and sometimes leaves it out of date.
fn BlockReader.read_block(edit self, node: Node) -> SavedBlock {
  if node.value() is :list(_) { return read_short_block(node) }
  var block = SavedBlock {
    opcode: node.at("opcode").text(),
    next: @link(node.at("next")),
    fields: read_map(node.at("fields"), field => read_field(field)),
    is_shadow: node.at("shadow").opt_bool() == true,
    is_top: node.at("topLevel").opt_bool() == true,
    x: node.at("x").opt_float() else 0.0,
    y: node.at("y").opt_float() else 0.0,
  }

  for input in members_of(node.at("inputs")) {
    _ = input.value.item(0).int(1, 3)
    if @link(input.value.item(1)) is some(inner) { block.inputs[input.name] = inner }
    under = input.value.item(2)
    if under.value() is :text(_) and @link(under) is some(menu) { block.covered.push(menu) }
  }

  block
}

fn BlockReader.link(edit self, node: Node) -> Index? {
  if node.value() is :list(_) {
    @blocks.push(read_short_block(node))
    return @blocks.size - 1
  }

  id = try node.opt_text()
  @indexes.get(id) else fail @damage("a block links to a missing block")
}

fn SavedBlock.links(self) -> List<Index> {
  var links = @inputs.values() + @covered
  if @next is some(next) { links.push(next) }
  links
}

fn BlockReader.roots(self) -> List<Index> {
  if @blocks.any(block => block.covered.any(under => not @blocks[under].is_shadow)) {
    fail @damage("a block is hidden under another")
  }

  var linked = Set<Index>()
  for index in @blocks.flat_map(block => block.links()) {
    // Scratch does mark a menu as a top block while it's covered.
    if not linked.add(index) or @blocks[index].is_top and not @blocks[index].is_shadow {
      fail @damage("blocks link in a ring, or to one block twice")
    }
  }

  var roots = List<Index>()
  for index in 0..@blocks.size {
    if not linked.has(index) { roots.push(index) }
  }

  if graph.reachable(roots, index => @blocks[index].links()).size < @blocks.size {
    fail @damage("blocks link in a ring")
  }

  roots
}
