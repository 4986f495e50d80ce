// Saves a made-up game as Scratch would, with its blocks in a shuffled order.
import json
import random
import ./helpers { filled }
import ./opcodes { Part, forms }
import ./pieces { Piece }
import ./player { Game }

pub fn saved_game(game: Game, seed: Int) -> Text {
  var saver = Saver {
    lines: game.text().replace("flag", "green flag").lines().map(line => copy line),
  }

  while saver.at < saver.lines.size { _ = saver.add_stack(is_top: true) }

  var rng = random.new(seed), blocks = take saver.blocks
  rng.shuffle(edit blocks)
  """
    \{"targets":[
      \{"isStage":false,"name":"Kea","variables":\{"v1":["v1",0]},"blocks":\{{blocks.join(",")}}},
      \{"isStage":true,"name":"Stage","variables":\{"v0":["v0",0]},"blocks":\{}}
    ]}
    """
}

type Saver { lines: List<Text>, at: Int = 0, blocks: List<Text> = [] }

// Each of these returns what links to the block.
fn Saver.add_stack(edit self, is_top: Bool) -> Text {
  line = @lines.get(@at) else return "null"
  if line is "else" | "end" or line.starts_with("when") and not is_top { return "null" }
  y = @at
  @at += 1
  var (opcode, inputs, fields) = @read_block(pieces.split(line))
  if forms[opcode].shape is :around(holders) {
    for holder in holders {
      inputs.push("\"{holder}\":[2,{@add_stack(is_top: false)}]")
      @at += 1
    }
  }

  next = @add_stack(is_top: false)
  @add(opcode, inputs, fields, "\"next\":{next},\"topLevel\":{is_top},\"y\":{y}")
}

fn Saver.add_slot(edit self, slot: Piece) -> Text {
  if slot.choice() is some(name) and slot is not :angle(_) {
    return if name is "v0" | "v1" {
      "[12,\"{name}\",\"{name}\"]"
    } else if name == "myself" {
      @add("control_create_clone_of_menu", [], [`"CLONE_OPTION":["_myself_"]`], `"shadow":true`)
    } else {
      "[{if slot.is_menu() { 11 } else { 10 }},{json.quote(name)}]"
    }
  }

  :round(group) | :angle(group) = slot else panic("a slot is empty")
  (opcode, inputs, fields) = @read_block(group)
  @add(opcode, inputs, fields, `"next":null`)
}

fn Saver.read_block(edit self, group: [Piece]) -> (Text, List<Text>, List<Text>) {
  opcode = by_shape[pieces.shape(group)]
  slots = pieces.slots(group)
  var inputs = List<Text>(), fields = List<Text>()
  for at, part in forms[opcode].parts().filter(part => part is not :words(_)) {
    if part is :input(name) | :test(name) { inputs.push("\"{name}\":[2,{@add_slot(slots[at])}]") }
    if part is :field(name) and slots[at].choice() is some(chosen) {
      fields.push("\"{name}\":[\"{chosen}\",\"{chosen}\"]")
    }
  }

  (opcode, inputs, fields)
}

fn Saver.add(edit self, opcode: Str, inputs: [Text], fields: [Text], rest: Str) -> Text {
  id = "\"{@blocks.size}\""
  slots = "\"inputs\":\{{inputs.join(",")}},\"fields\":\{{fields.join(",")}}"
  @blocks.push("{id}:\{\"opcode\":\"{opcode}\",{slots},{rest}}")
  id
}

// An `if` is saved with an `else`, as a game's all have one.
const by_shape: Map<Text, Text> = index_by_shape()

fn index_by_shape() -> Map<Text, Text> {
  var index = Map<Text, Text>()
  for opcode, form in forms {
    group = pieces.split(filled(form)) catch _ { panic("a template's brackets don't match") }
    index[pieces.shape(if group is [:round(inner) | :angle(inner)] { inner } else { group })] =
      opcode
  }

  index
}
