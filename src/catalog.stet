// The blocks that the checker knows. Each is given by an example, which is also shown as a hint.
import ./pieces
import ./spelling

pub type Kind =
  | on_flag
  | on_message
  | on_clone
  | on_event
  | broadcast
  | broadcast_and_wait
  | set
  | change
  | wait_until
  | repeat_until
  | repeat
  | forever
  | branch
  | otherwise
  | end
  | stop
  | clone
  | pause
  | use_list
  | replace_item
  | other
  | starts_at
  | slider
  | own

fn examples(kind: Kind) -> List<Text> {
  match kind {
    :on_flag => [
      "when green flag clicked",
      "when flag clicked",
      "when gf clicked",
      "when @greenFlag clicked",
      "when ⚑ clicked",
    ]
    :on_message => ["when I receive [go v]"]
    :on_clone => ["when I start as a clone"]
    :on_event => [
      "when this sprite clicked",
      "when stage clicked",
      "when [space v] key pressed",
      "when backdrop switches to [beach v]",
      "when [timer v] > (10)",
    ]
    :broadcast => ["broadcast [go v]"]
    :broadcast_and_wait => ["broadcast [go v] and wait"]
    :set => ["set [score v] to (0)"]
    :change => ["change [score v] by (1)"]
    :wait_until => ["wait until <(score) = (10)>"]
    :repeat_until => ["repeat until <(score) = (10)>"]
    :repeat => ["repeat (10)"]
    :forever => ["forever"]
    :branch => ["if <(score) = (10)> then"]
    :otherwise => ["else"]
    :end => ["end"]
    :stop => ["stop [all v]"]
    :clone => ["create clone of [myself v]"]
    :pause => [
      "wait (1) seconds",
      "wait (1) secs",
      "say [Kia ora!] for (2) seconds",
      "say [Kia ora!] for (2) secs",
      "think [Hmm] for (2) seconds",
      "think [Hmm] for (2) secs",
      "ask [What's your name?] and wait",
      "glide (1) secs to [Cat v]",
      "glide (1) secs to x: (0) y: (0)",
      "play sound [Meow v] until done",
      "switch backdrop to [beach v] and wait",
      "play drum (1 v) for (1) beats",
      "play note (60) for (1) beats",
      "rest for (1) beats",
      "speak [Kia ora]",
    ]
    :use_list => [
      "add [kiwi] to [birds v]",
      "insert [kiwi] at (1) of [birds v]",
      "delete (1) of [birds v]",
      "delete all of [birds v]",
      "show list [birds v]",
      "hide list [birds v]",
    ]
    :replace_item => ["replace item (1) of [birds v] with [kea]"]
    :other => motion + looks + sound + pen + sensing_and_data
    :starts_at => ["variable [lives v] starts at (3)"]
    :slider => ["variable [speed v] is a slider"]
    :own => ["variable [speed v] is for this sprite only"]
  }
}

const motion: List<Text> = [
  "move (10) steps",
  "turn right (15) degrees",
  "turn left (15) degrees",
  "turn cw (15) degrees",
  "turn ccw (15) degrees",
  "turn ↻ (15) degrees",
  "turn ↺ (15) degrees",
  "turn @turnRight (15) degrees",
  "turn @turnLeft (15) degrees",
  "go to [Cat v]",
  "go to x: (0) y: (0)",
  "point in direction (90)",
  "point towards [Cat v]",
  "change x by (10)",
  "change y by (10)",
  "set x to (0)",
  "set y to (0)",
  "if on edge, bounce",
  "set rotation style [left-right v]",
]

const looks: List<Text> = [
  "say [Kia ora!]",
  "think [Hmm]",
  "show",
  "hide",
  "switch costume to [walk v]",
  "next costume",
  "switch backdrop to [beach v]",
  "next backdrop",
  "change size by (10)",
  "set size to (100) %",
  "change [color v] effect by (25)",
  "set [color v] effect to (0)",
  "clear graphic effects",
  "go to [front v] layer",
  "go [forward v] (1) layers",
]

const sound: List<Text> = [
  "start sound [Meow v]",
  "play sound [Meow v]",
  "stop all sounds",
  "clear sound effects",
  "change volume by (-10)",
  "set volume to (100) %",
  "set instrument to (1 v)",
  "set tempo to (60)",
  "change tempo by (20)",
  "set voice to [alto v]",
  "set language to [English v]",
]

const pen: List<Text> = [
  "erase all",
  "stamp",
  "pen down",
  "pen up",
  "set pen color to [#0000ff]",
  "set pen colour to [#0000ff]",
  "change pen [color v] by (10)",
  "set pen [color v] to (50)",
  "change pen size by (1)",
  "set pen size to (1)",
]

const sensing_and_data: List<Text> = [
  "reset timer",
  "set drag mode [draggable v]",
  "show variable [score v]",
  "hide variable [score v]",
  "delete this clone",  // This doesn't end the script of the original sprite.
]

pub data Entry { kind: Kind, example: Text }

const by_shape: Map<Text, Entry> = index_by_shape()

fn index_by_shape() -> Map<Text, Entry> {
  var index = Map<Text, Entry>()
  for kind in Kind.all {
    for example in examples(kind) {
      group = pieces.split(example) catch _ { panic("an example's brackets don't match") }
      index[pieces.shape(group)] = Entry { kind, example }
    }
  }

  index
}

pub fn find(shape: Str) -> Entry? { by_shape.get(shape) }

// An example of the block that was probably meant, if any begins with nearly the same word.
pub fn closest_example(shape: Str) -> Text? {
  words = shape.words().list()
  first = try words.first()
  similar = by_shape.keys().filter(known => spelling.slips_between(first, known.cut(' ').0) <= 1)

  // A word may stand where a slot belongs, since its brackets are easily forgotten.
  closest = try similar.min_by(
    known => spelling.distance(
      words,
      known.words().list(),
      (typed, wanted) => wanted == "_"
        or typed != "_" and spelling.slips_between(typed, wanted) <= 1,
    )
  )
  by_shape[closest].example
}

expect by_shape.size == Kind.all.sum(kind => examples(kind).size)
expect find("set _ to _")?.kind == :set
expect find("set x to _")?.kind == :other
expect find("set score to _") is none
expect closest_example("set score to 0") == "set [score v] to (0)"
expect closest_example("brodcast _") == "broadcast [go v]"
expect closest_example("when i recieve go") == "when I receive [go v]"
expect closest_example("dance") is none
