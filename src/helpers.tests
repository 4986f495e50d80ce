import ./parse { parse }
import ./project { Project }

// Tests write a project on few lines, with a semicolon for each line break.
pub fn project_of(text: Str) -> Project { parse(text.replace(";", "\n")) }
