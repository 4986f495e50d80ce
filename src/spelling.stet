// Notices when one name is probably a slip for another.
import unicode

// How many items have to be added, removed, replaced or swapped with a neighbor to turn a into b.
pub fn distance<T>(a: [T], b: [T], matches: fn(T, T) -> Bool) -> Int {
  var two_above = List<Int>(), above = List.filled_by(b.size + 1, j => Int(j))
  for i, item in a {
    var row: List<Int> = [i + 1]
    for j, other in b {
      var cost = min(above[j + 1], row[j]) + 1
      cost = min(cost, above[j] + if matches(item, other) { 0 } else { 1 })
      if i > 0 and j > 0 and matches(item, b[j - 1]) and matches(a[i - 1], other) {
        cost = min(cost, two_above[j - 1] + 1)
      }

      row.push(cost)
    }

    two_above = replace(edit above, row)
  }

  above[b.size]
}

pub fn slips_between(a: Str, b: Str) -> Int { distance(letters(a), letters(b), (x, y) => x == y) }

fn letters(name: Str) -> List<Char> {
  unicode.lower(name).char_list().filter(c => c is not ' ' | '_' | '-')
}

// The closest of the other names, if it has at most about one slip in four letters.
pub fn lookalike(name: Str, others: [Text]) -> Text? {
  allowed = (letters(name).size + 1) / 4
  close = others.filter(other => other != name and slips_between(name, other) <= allowed)
  close.min_by(other => slips_between(name, other))
}

// The closest of the names that this one is a lookalike of.
pub fn meant_by(typed: Text, names: [Text]) -> Text? {
  names
    .filter(name => lookalike(name, [typed]) is not none)
    .min_by(name => slips_between(name, typed))
}

expect slips_between("start", "strat") == 1
expect slips_between("kitten", "sitting") == 3
expect slips_between("Game Over", "game_over") == 0
expect lookalike("tūi", ["tūi", "kea", "tui"]) == "tui"
expect lookalike("go", ["no"]) is none
expect lookalike("start", ["stop"]) is none
