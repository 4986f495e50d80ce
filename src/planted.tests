// Makes up projects whose mistakes are known. Each mistake is in a sprite of its own, with a tree
// of scripts that it holds up.
import random

// In these templates, # is the script's number, @ is its mistake's, and * is where it does what
// others depend on.
pub table Mistake      | template: Str {
  unsent_message       | "when I receive [lost# v]; *"
  unmade_clone         | "when I start as a clone; *;; when I start as a clone"
  loose_blocks         | "hide; *"
  forever_loop         | "when stage clicked; forever; end; *"
  early_stop           | "when stage clicked; stop [this script v]; *"
  given_no_value       | "when stage clicked; set [x# v] to (y#); wait until <(x#) = (1)>; *;; when stage clicked; wait until <(y#) > (1)>"
  only_shut_in_changes | "when stage clicked; repeat until <(x#) = (0)>; change [x# v] by (-1); *; end;; when stage clicked; wait until <(x#) > (0)>"
  wrong_set            | "when stage clicked; set [x# v] to (0); if <(x#) > (0)> then; broadcast [up# v]; end;; when I receive [up# v]; change [x# v] by (1); *"
  wrong_number         | "when stage clicked; change [x# v] by (1); repeat until <(x#) < (0)>; end; *;; when stage clicked; wait until <(-1) = (x#)>"
  wrong_original       | "when stage clicked; set [x# v] to [opne]; set [y# v] to (x#); set [z# v] to (y#); wait until <(z#) = [open]>; *;; when stage clicked; wait until <(x#) = [open]>"
  empty_test           | "when stage clicked; if <> then; *; end"
  word_for_number      | "when stage clicked; wait until <[x#] = (1)>; *"
  message_circle       | "when I receive [again# v]; broadcast [again# v]; *"
  clone_circle         | "when I start as a clone; create clone of [myself v]; *"
  value_circle         | "when stage clicked; wait until <(x#) = (1)>; change [x# v] by (1); *"
}

pub const circle_mistakes: List<Mistake> = [:message_circle, :clone_circle, :value_circle]

const mended = "when stage clicked; *"

// `giving` goes in the script that's depended on.
pub table Link | giving: Str               | template: Str {
  message      | "broadcast [m# v]"        | "when I receive [m# v]; *"
  two_hearers  | "broadcast [m# v]"        | "when I receive [m# v];; when I receive [M# v]; *"
  held_message | "set [a# v] to [m#]"      | "when stage clicked; broadcast (a#);; when I receive [m# v]; *"
  cloned       | "create clone of [@ # v]" | "sprite @ #; when I start as a clone; *"
  wait         | "set [a# v] to (1)"       | "when stage clicked; wait until <(a#) = (1)>; *"
  counter      | "change [a# v] by (1)"    | "when stage clicked; repeat until <(a#) > (9)>; end; *"
  amount       | "set [a# v] to (-1)"      | "when stage clicked; change [b# v] by (a#); wait until <(b#) < (0)>; *"
  copied       | "set [a# v] to (1)"       | "when stage clicked; set [b# v] to (a#); if <(b#) = (1)> then; *; end"
  otherwise    | "set [a# v] to (1)"       | "when stage clicked; if <(a#) = (0)> then; else; *; end"
  two_sides    | "set [a# v] to (1)"       | "when stage clicked; set [b# v] to (1); wait until <(b#) = (a#)>; *"
  awaited      | "set [a# v] to (1)"       | "when I receive [m# v]; wait until <(a#) = (1)>;; when stage clicked; broadcast [m# v] and wait; *"
}

data Script { sprite: Int, template: Text, gives: Text = "show" }

pub type Plan { scripts: List<Script> }

// A link's number chooses the earlier script that it depends on.
pub fn Plan.new(mistakes: [Mistake], links: [(Link, u8)]) -> Plan {
  var scripts = List<Script>()
  for sprite, mistake in mistakes { scripts.push(Script { sprite, template: mistake.template }) }
  for (link, choice) in links {
    parent = Int(choice) % scripts.size
    scripts[parent].gives += "; " + link.giving.replace("#", "{scripts.size}")
    scripts.push(Script { sprite: scripts[parent].sprite, template: link.template })
  }

  Plan { scripts }
}

pub fn Plan.mend(edit self, mistake: Int) { @scripts[mistake].template = mended }

// For each script, a stack with no "when" block does all that others depend on it for.
pub fn Plan.add_spare_stacks(edit self) {
  @scripts += @scripts.map(script => Script { ..script, template: "next costume; *" })
}

// Adds a stack with no "when" block that would break into the mistake, if that's a circle.
pub fn Plan.add_circle_starter(edit self, mistake: Int) {
  template = "hide; broadcast [again@ v]; create clone of [myself v]; change [x@ v] by (1)"
  @scripts.push(Script { sprite: mistake, template })
}

// The seed shuffles the scripts. Each sprite's name begins with the index of its mistake.
pub fn Plan.text(self, seed: Int) -> Text {
  var parts = List<Text>(), rng = random.new(seed)
  for number, script in @scripts {
    blocks = script.template.replace("#", "{number}").replace("*", script.gives)
    parts.push("sprite @; {blocks}".replace("@", "{script.sprite}"))
  }

  rng.shuffle(edit parts)
  parts.join(";")
}
