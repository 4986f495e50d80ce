// How variables are told apart. A shared variable's key is its name. A sprite's own has the
// sprite's name and a line break in front, which no name that's written on one line can be mistaken
// for.

pub fn own_key(sprite: Str, name: Str) -> Text { "{sprite}\n{name}" }

// Returns none for a variable that all sprites share.
pub fn owner(key: Str) -> Text? {
  if key.cut('\n') is (sprite, some(_)) { sprite } else { none }
}

// The name as it's written in a block.
pub fn short_name(key: Str) -> Text { key.cut('\n').1 else key }

// The name as Scratch shows it on the stage, such as "Moa: speed".
pub fn full_name(key: Str) -> Text { key.replace("\n", ": ") }
