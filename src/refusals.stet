// Why one of Scratch's files can't be checked.
import printf
import ./wording { quoted, quoted_variable }

pub type Refusal =
  | damaged(how: Text)
  | older
  | no_project
  | too_large
  | unsupported_zip
  | my_blocks(sprite: Text)
  | unknown_block(sprite: Text, opcode: Text)
  | unsayable(sprite: Text, what: Text)
  | unreadable_block(text: Text)
  | counted_truth(variable: Text)
  | too_much_work
  | stopped

pub fn render_refusal(name: Str, refusal: Refusal) -> Text {
  printf.replace_control_chars("{name}: {reason(refusal)}")
}

fn reason(refusal: Refusal) -> Text {
  match refusal {
    :damaged(how) => "This file is damaged: {how}."
    :older => "This is from an older Scratch. Open it in Scratch 3, and save it again."
    :no_project => "This zip has no project.json, so it isn't a Scratch 3 project."
    :too_large => "Its project.json is over 20 MB, which is more than I can read."
    :unsupported_zip => "This zip has a password, or is packed in a way that Scratch doesn't use."
    :my_blocks(sprite) => "{quoted(sprite)} uses My Blocks, which I can't check."
    :unknown_block(sprite, opcode) =>
      "{quoted(sprite)} uses {kind_of(opcode)}, which I can't check."
    :unsayable(sprite, what) =>
      "I can't write this project as text, because {quoted(sprite)} has {what}."
    :unreadable_block(text) => "I can't write this project as text that I can read, because of this block: {text.first_bytes(200)}"
    :counted_truth(variable) => "I can't write this project as text, because {quoted_variable(variable)} is saved as true or false, and may be used as a number."
    :too_much_work => "This project would take me too much time or memory to check."
    :stopped => "Something went wrong in the checker, so this project hasn't been checked."
  }
}

// An opcode begins with the name of its extension, or of its part of the palette.
fn kind_of(opcode: Str) -> Text {
  group = opcode.cut('_').0
  is_built_in =
    group is "motion" | "looks" | "sound" | "event" | "control" | "sensing" | "operator" | "data"
  if is_built_in { return "an unusual block ({opcode})" }
  "a block from the {quoted(group)} extension ({opcode})"
}
