// Why one of Scratch's files can't be checked.
import printf

pub type Refusal = damaged(how: Text) | older | no_project | too_large | unsupported_zip

pub fn render_refusal(name: Str, refusal: Refusal) -> Text {
  printf.replace_control_chars("{name}: {reason(refusal)}")
}

fn reason(refusal: Refusal) -> Text {
  match refusal {
    :damaged(how) => "This file is damaged: {how}."
    :older => "This is from an older Scratch. Open it in Scratch 3, and save it again."
    :no_project => "This zip has no project.json, so it isn't a Scratch 3 project."
    :too_large => "Its project.json is over 20 MB, which is more than I can read."
    :unsupported_zip => "This zip has a password, or is packed in a way that Scratch doesn't use."
  }
}
