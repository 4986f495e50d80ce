// How each of Scratch's blocks is written as text.
//
// In a template, {NAME} is an input that holds a value or a menu, {?NAME} is one that holds a test,
// and {NAME v} is a field. A reporter's template has its own brackets.

pub type Shape = hat | stack | around(inputs: List<Text>) | reporter

pub data Form { shape: Shape, template: Text }

const hats: List<(Text, Text)> = [
  ("event_whenflagclicked", `when green flag clicked`),
  ("event_whenkeypressed", `when {KEY_OPTION v} key pressed`),
  ("event_whenthisspriteclicked", `when this sprite clicked`),
  ("event_whenstageclicked", `when stage clicked`),
  ("event_whenbackdropswitchesto", `when backdrop switches to {BACKDROP v}`),
  ("event_whengreaterthan", `when {WHENGREATERTHANMENU v} > {VALUE}`),
  ("event_whenbroadcastreceived", `when I receive {BROADCAST_OPTION v}`),
  ("control_start_as_clone", `when I start as a clone`),
]

// Each has the inputs that hold its blocks.
const arounds: List<(Text, Text, List<Text>)> = [
  ("control_forever", `forever`, ["SUBSTACK"]),
  ("control_repeat", `repeat {TIMES}`, ["SUBSTACK"]),
  ("control_repeat_until", `repeat until {?CONDITION}`, ["SUBSTACK"]),
  ("control_if", `if {?CONDITION} then`, ["SUBSTACK"]),
  ("control_if_else", `if {?CONDITION} then`, ["SUBSTACK", "SUBSTACK2"]),
]

const stacks: List<(Text, Text)> = [
  ("motion_movesteps", `move {STEPS} steps`),
  ("motion_turnright", `turn right {DEGREES} degrees`),
  ("motion_turnleft", `turn left {DEGREES} degrees`),
  ("motion_goto", `go to {TO}`),
  ("motion_gotoxy", `go to x: {X} y: {Y}`),
  ("motion_glideto", `glide {SECS} secs to {TO}`),
  ("motion_glidesecstoxy", `glide {SECS} secs to x: {X} y: {Y}`),
  ("motion_pointindirection", `point in direction {DIRECTION}`),
  ("motion_pointtowards", `point towards {TOWARDS}`),
  ("motion_changexby", `change x by {DX}`),
  ("motion_setx", `set x to {X}`),
  ("motion_changeyby", `change y by {DY}`),
  ("motion_sety", `set y to {Y}`),
  ("motion_ifonedgebounce", `if on edge, bounce`),
  ("motion_setrotationstyle", `set rotation style {STYLE v}`),
  ("looks_sayforsecs", `say {MESSAGE} for {SECS} seconds`),
  ("looks_say", `say {MESSAGE}`),
  ("looks_thinkforsecs", `think {MESSAGE} for {SECS} seconds`),
  ("looks_think", `think {MESSAGE}`),
  ("looks_switchcostumeto", `switch costume to {COSTUME}`),
  ("looks_nextcostume", `next costume`),
  ("looks_switchbackdropto", `switch backdrop to {BACKDROP}`),
  ("looks_switchbackdroptoandwait", `switch backdrop to {BACKDROP} and wait`),
  ("looks_nextbackdrop", `next backdrop`),
  ("looks_changesizeby", `change size by {CHANGE}`),
  ("looks_setsizeto", `set size to {SIZE} %`),
  ("looks_changeeffectby", `change {EFFECT v} effect by {CHANGE}`),
  ("looks_seteffectto", `set {EFFECT v} effect to {VALUE}`),
  ("looks_cleargraphiceffects", `clear graphic effects`),
  ("looks_show", `show`),
  ("looks_hide", `hide`),
  ("looks_gotofrontback", `go to {FRONT_BACK v} layer`),
  ("looks_goforwardbackwardlayers", `go {FORWARD_BACKWARD v} {NUM} layers`),
  ("sound_playuntildone", `play sound {SOUND_MENU} until done`),
  ("sound_play", `start sound {SOUND_MENU}`),
  ("sound_stopallsounds", `stop all sounds`),
  ("sound_changeeffectby", `change {EFFECT v} effect by {VALUE}`),
  ("sound_seteffectto", `set {EFFECT v} effect to {VALUE}`),
  ("sound_cleareffects", `clear sound effects`),
  ("sound_changevolumeby", `change volume by {VOLUME}`),
  ("sound_setvolumeto", `set volume to {VOLUME} %`),
  ("event_broadcast", `broadcast {BROADCAST_INPUT}`),
  ("event_broadcastandwait", `broadcast {BROADCAST_INPUT} and wait`),
  ("control_wait", `wait {DURATION} seconds`),
  ("control_wait_until", `wait until {?CONDITION}`),
  ("control_stop", `stop {STOP_OPTION v}`),
  ("control_create_clone_of", `create clone of {CLONE_OPTION}`),
  ("control_delete_this_clone", `delete this clone`),
  ("sensing_askandwait", `ask {QUESTION} and wait`),
  ("sensing_setdragmode", `set drag mode {DRAG_MODE v}`),
  ("sensing_resettimer", `reset timer`),
  ("data_setvariableto", `set {VARIABLE v} to {VALUE}`),
  ("data_changevariableby", `change {VARIABLE v} by {VALUE}`),
  ("data_showvariable", `show variable {VARIABLE v}`),
  ("data_hidevariable", `hide variable {VARIABLE v}`),
  ("data_addtolist", `add {ITEM} to {LIST v}`),
  ("data_deleteoflist", `delete {INDEX} of {LIST v}`),
  ("data_deletealloflist", `delete all of {LIST v}`),
  ("data_insertatlist", `insert {ITEM} at {INDEX} of {LIST v}`),
  ("data_replaceitemoflist", `replace item {INDEX} of {LIST v} with {ITEM}`),
  ("data_showlist", `show list {LIST v}`),
  ("data_hidelist", `hide list {LIST v}`),
  ("pen_clear", `erase all`),
  ("pen_stamp", `stamp`),
  ("pen_penDown", `pen down`),
  ("pen_penUp", `pen up`),
  ("pen_setPenColorToColor", `set pen color to {COLOR}`),
  ("pen_changePenColorParamBy", `change pen {COLOR_PARAM} by {VALUE}`),
  ("pen_setPenColorParamTo", `set pen {COLOR_PARAM} to {VALUE}`),
  ("pen_changePenSizeBy", `change pen size by {SIZE}`),
  ("pen_setPenSizeTo", `set pen size to {SIZE}`),
  ("music_playDrumForBeats", `play drum {DRUM} for {BEATS} beats`),
  ("music_restForBeats", `rest for {BEATS} beats`),
  ("music_playNoteForBeats", `play note {NOTE} for {BEATS} beats`),
  ("music_setInstrument", `set instrument to {INSTRUMENT}`),
  ("music_setTempo", `set tempo to {TEMPO}`),
  ("music_changeTempo", `change tempo by {TEMPO}`),
  ("text2speech_speakAndWait", `speak {WORDS}`),
  ("text2speech_setVoice", `set voice to {VOICE}`),
  ("text2speech_setLanguage", `set language to {LANGUAGE}`),

  // Scratch 3 keeps these in a project that began in an older Scratch.
  ("pen_setPenHueToNumber", `set pen color to {HUE}`),
  ("music_midiPlayDrumForBeats", `play drum {DRUM} for {BEATS} beats`),
  ("music_midiSetInstrument", `set instrument to {INSTRUMENT}`),
]

const reporters: List<(Text, Text)> = [
  ("motion_xposition", `(x position)`),
  ("motion_yposition", `(y position)`),
  ("motion_direction", `(direction)`),
  ("looks_costumenumbername", `(costume {NUMBER_NAME v})`),
  ("looks_backdropnumbername", `(backdrop {NUMBER_NAME v})`),
  ("looks_size", `(size)`),
  ("sound_volume", `(volume)`),
  ("sensing_touchingobject", `<touching {TOUCHINGOBJECTMENU}?>`),
  ("sensing_touchingcolor", `<touching color {COLOR}?>`),
  ("sensing_coloristouchingcolor", `<color {COLOR} is touching {COLOR2}?>`),
  ("sensing_distanceto", `(distance to {DISTANCETOMENU})`),
  ("sensing_answer", `(answer)`),
  ("sensing_keypressed", `<key {KEY_OPTION} pressed?>`),
  ("sensing_mousedown", `<mouse down?>`),
  ("sensing_mousex", `(mouse x)`),
  ("sensing_mousey", `(mouse y)`),
  ("sensing_loudness", `(loudness)`),
  ("sensing_loud", `<loud?>`),
  ("sensing_timer", `(timer)`),
  ("sensing_of", `({PROPERTY v} of {OBJECT})`),
  ("sensing_current", `(current {CURRENTMENU v})`),
  ("sensing_dayssince2000", `(days since 2000)`),
  ("sensing_online", `<online?>`),
  ("sensing_username", `(username)`),
  ("operator_add", `({NUM1} + {NUM2})`),
  ("operator_subtract", `({NUM1} - {NUM2})`),
  ("operator_multiply", `({NUM1} * {NUM2})`),
  ("operator_divide", `({NUM1} / {NUM2})`),
  ("operator_random", `(pick random {FROM} to {TO})`),
  ("operator_gt", `<{OPERAND1} > {OPERAND2}>`),
  ("operator_lt", `<{OPERAND1} < {OPERAND2}>`),
  ("operator_equals", `<{OPERAND1} = {OPERAND2}>`),
  ("operator_and", `<{?OPERAND1} and {?OPERAND2}>`),
  ("operator_or", `<{?OPERAND1} or {?OPERAND2}>`),
  ("operator_not", `<not {?OPERAND}>`),
  ("operator_join", `(join {STRING1} {STRING2})`),
  ("operator_letter_of", `(letter {LETTER} of {STRING})`),
  ("operator_length", `(length of {STRING})`),
  ("operator_contains", `<{STRING1} contains {STRING2}?>`),
  ("operator_mod", `({NUM1} mod {NUM2})`),
  ("operator_round", `(round {NUM})`),
  ("operator_mathop", `({OPERATOR v} of {NUM})`),
  ("data_itemoflist", `(item {INDEX} of {LIST v})`),
  ("data_itemnumoflist", `(item # of {ITEM} in {LIST v})`),
  ("data_lengthoflist", `(length of {LIST v})`),
  ("data_listcontainsitem", `<{LIST v} contains {ITEM}?>`),
  ("music_getTempo", `(tempo)`),
  ("translate_getTranslate", `(translate {WORDS} to {LANGUAGE})`),
  ("translate_getViewerLanguage", `(language)`),
]

pub const forms: Map<Text, Form> = index_by_opcode()

fn index_by_opcode() -> Map<Text, Form> {
  var index = Map<Text, Form>()
  for (opcode, template) in hats { index[opcode] = Form { shape: :hat, template } }
  for (opcode, template) in stacks { index[opcode] = Form { shape: :stack, template } }
  for (opcode, template) in reporters { index[opcode] = Form { shape: :reporter, template } }
  for (opcode, template, inputs) in arounds {
    index[opcode] = Form { shape: :around(inputs), template }
  }

  index
}

pub type Part = words(Text) | input(Text) | test(Text) | field(Text)

pub fn Form.parts(self) -> List<Part> {
  var parts = List<Part>()
  for piece in @template.split('}') {
    (words, hole) = piece.cut('{')
    parts.push(:words(words))
    name = hole else break
    parts.push(match (name.strip_prefix("?"), name.strip_suffix(" v")) {
      (some(input), _) => :test(input)
      (_, some(field)) => :field(field)
      else => :input(name)
    })
  }

  parts
}

// A choice from a menu, as Scratch shows it.
pub fn shown_choice(field: Str, saved: Str) -> Text {
  if field is "EFFECT" | "WHENGREATERTHANMENU" | "CURRENTMENU" | "voices" {
    return saved.lower_ascii()
  }

  match saved {
    "_myself_" => "myself"
    "_edge_" => "edge"
    "_mouse_" => "mouse-pointer"
    "_random_" => "random position"
    "_stage_" => "Stage"
    else => saved
  }
}
