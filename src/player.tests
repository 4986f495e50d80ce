// Makes up small projects and really plays them. It shares no code with the checker.
import random { Rng }

pub type Term = number(Int) | variable(Int) | dice

pub type Question =
  | compare(Term, Text, Term)
  | both(Question, Question)
  | either(Question, Question)
  | opposite(Question)
  | mouse

// One for each line. A jump holds the index of a line. A message is a number, which may have a
// prefix.
pub type Step =
  | on_flag
  | on_click
  | on_message(Text)
  | on_clone
  | clone
  | send(prefix: Text, number: Term, waits: Bool)
  | set(Int, Term)
  | change(Int, Term)
  | jump_unless(Question, Int)
  | jump(Int)
  | repeat(Term, Int)  // It jumps if the count is below 1.
  | repeat_end(top: Int)
  | stop_script
  | stop_others
  | stop_all
  | nothing

pub fn Step.is_top(self) -> Bool { self is :on_flag | :on_click | :on_message(_) | :on_clone }

pub type Game {
  pub has_own: Bool = false,  // Whether v1 is for this sprite only.
  rng: Rng,
  lines: List<Text> = [],
  pub readonly steps: List<Step> = [],
  pub readonly indents: List<Int> = [],  // How many loops and `if`s each line is inside.
  indent: Int = 0,
}

pub fn Game.new(seed: Int) -> Game {
  var game = Game { rng: random.new(seed) }
  for script in 0..game.rng.below(5) + 1 {
    prefix = game.prefix()
    message = "{prefix}{game.rng.below(3)}"
    match if script == 0 { 0 } else { game.rng.below(6) } {
      0 => game.add("when flag clicked", :on_flag)
      1 => game.add("when this sprite clicked", :on_click)
      2 => game.add("when I start as a clone", :on_clone)
      else => game.add("when I receive [{message} v]", :on_message(message))
    }

    game.add_blocks(2)
  }

  game
}

pub fn Game.text(self) -> Text { @lines.join("\n") }

fn Game.add(edit self, line: Str, step: Step) {
  @lines.push(line)
  @steps.push(step)
  @indents.push(@indent)
}

fn Game.add_blocks(edit self, depth: Int) {
  for _ in 0..@rng.below(3 + depth) {
    (written, term) = @term()
    variable = @rng.below(2)
    match @rng.below(if depth > 0 { 24 } else { 17 }) {
      0..=2 => @add_broadcast(written, term, false)
      3..=4 => @add_broadcast(written, term, true)
      5..=8 => @add("set [v{variable} v] to {written}", :set(variable, term))
      9 => @add("change [v{variable} v] by {written}", :change(variable, term))
      10..=11 => {
        (asked, question) = @question(2)
        @add("wait until {asked}", :jump_unless(question, @steps.size))
      }
      12 => @add("stop [this script v]", :stop_script)
      13 => @add("stop [other scripts in sprite v]", :stop_others)
      14 => @add("stop [all v]", :stop_all)
      15 => @add("move (10) steps", :nothing)
      16 => @add("create clone of [myself v]", :clone)
      else => @add_control(depth - 1)
    }
  }
}

fn Game.add_broadcast(edit self, written: Str, term: Term, waits: Bool) {
  prefix = @prefix()
  slot: Text = match term {
    _ if prefix.is_empty() => written
    :number(number) => "[{prefix}{number} v]"
    else => "(join [{prefix}] {written})"
  }

  ending = if waits { " and wait" } else { "" }
  @add("broadcast {slot}{ending}", :send(prefix, term, waits))
}

fn Game.prefix(edit self) -> Text {
  if @rng.chance(0.2) { "m" } else { "" }
}

fn Game.add_control(edit self, depth: Int) {
  top = @steps.size
  (asked, question) = @question(2)
  (written, count) = @term()
  kind = @rng.below(4)
  @add(
    match kind {
      0 => "forever"
      1 => "repeat until {asked}"
      2 => "repeat {written}"
      else => "if {asked} then"
    },
    :nothing,
  )
  @add_body(depth)
  if kind == 3 {
    middle = @steps.size
    @add("else", :nothing)
    @add_body(depth)
    @steps[top] = :jump_unless(question, middle + 1)
    @steps[middle] = :jump(@steps.size)
  }

  @add("end", if kind <= 1 { :jump(top) } else if kind == 2 { :repeat_end(top) } else { :nothing })
  if kind == 1 { @steps[top] = :jump_unless(:opposite(question), @steps.size) }
  if kind == 2 { @steps[top] = :repeat(count, @steps.size) }
}

fn Game.add_body(edit self, depth: Int) {
  @indent += 1
  @add_blocks(depth)
  @indent -= 1
}

fn Game.term(edit self) -> (Text, Term) {
  choice = @rng.below(14)
  match choice {
    0..=8 => ("({choice % 3})", :number(choice % 3))
    9 => ("(-1)", :number(-1))
    10 => ("(pick random (1) to (2))", :dice)
    else => ("(v{choice % 2})", :variable(choice % 2))
  }
}

fn Game.question(edit self, depth: Int) -> (Text, Question) {
  choice = @rng.below(if depth > 0 { 10 } else { 7 })
  if choice == 6 { return ("<mouse down?>", :mouse) }
  if choice < 6 {
    sign = ["<", "=", ">"][choice % 3]
    variable = @rng.below(2)
    (written, term) = @term()
    if choice < 3 {
      return ("<{written} {sign} (v{variable})>", :compare(term, sign, :variable(variable)))
    }

    return ("<(v{variable}) {sign} {written}>", :compare(:variable(variable), sign, term))
  }

  (first, a) = @question(depth - 1)
  (second, b) = @question(depth - 1)
  match choice {
    7 => ("<not {first}>", :opposite(a))
    8 => ("<{first} and {second}>", :both(a, b))
    else => ("<{first} or {second}>", :either(a, b))
  }
}

// One run of a script. `awaited` holds the ids of the runs that its broadcast is waiting for.
data Run {
  id: Int,
  owner: Int,  // 0 is the sprite itself, and its clones count from 1.
  script: Int,
  at: Int,
  awaited: List<Int>? = none,
  laps_left: Map<Int, Int> = Map(),
}

pub data Play {
  rng: Rng,
  has_own: Bool,
  variables: List<Int> = [0, 0],  // The sprite's v0 and v1, and then each clone's v1.
  owner: Int = 0,                 // Whose turn it is.
  runs: List<Run> = [],
  run_count: Int = 0,
  clone_count: Int = 0,
  lines_run: Set<Int> = Set(),
  lines_passed: Set<Int> = Set(),
  assigned: Set<(Text, Int)> = Set(),
  v1_found: Set<(Int, Int)> = Set(),  // Each line, with a number that v1 held when it ran.
}

// Scripts take turns in any order, a block at a time, while the player clicks at random.
pub fn Game.play(self, seed: Int) -> Play {
  var play = Play { rng: random.new(seed), has_own: @has_own }
  _ = play.start(@steps, :on_flag, 0)
  for _ in 0..60 {
    if play.runs.is_empty() or play.rng.chance(0.05) {
      clicked = play.rng.below(play.clone_count + 1)
      _ = play.start(@steps, :on_click, clicked)
    } else {
      turn = play.rng.below(play.runs.size)
      play.step(@steps, turn)
    }
  }

  play
}

fn Play.start(edit self, steps: [Step], trigger: Step, owner: Int) -> List<Int> {
  var started = List<Int>()
  for script, step in steps {
    if step != trigger { continue }
    @runs.retain(run => run.script != script or run.owner != owner)
    @run_count += 1
    @runs.push(Run { id: @run_count, owner, script, at: script + 1 })
    @lines_run.add(script + 1)
    started.push(@run_count)
  }

  started
}

fn Play.step(edit self, steps: [Step], turn: Int) {
  run = @runs[turn]
  if run.awaited is some(awaited) {
    if @runs.any(other => awaited.has(other.id)) { return }
    @lines_passed.add(run.at)
    @runs[turn].awaited = none
  }

  if run.at == steps.size or steps[run.at].is_top() {
    return @runs.retain(other => other.id != run.id)
  }

  @owner = run.owner
  @lines_run.add(run.at + 1)
  @v1_found.add((run.at + 1, @value(:variable(1))))
  @runs[turn].at += 1
  match steps[run.at] {
    :send(prefix, term, waits) => {
      message = "{prefix}{@value(term)}"
      var started = List<Int>()
      for owner in 0..=@clone_count { started += @start(steps, :on_message(message), owner) }
      if waits and edit @runs.first_where(other => other.id == run.id) is some(sender) {
        sender.awaited = started
      }
    }
    :clone => {
      // If it had named its sprite, the parent would be the original. The checker allows for both.
      if @has_own and @rng.chance(0.5) { @owner = 0 }
      @variables.push(@value(:variable(1)))
      @clone_count += 1
      _ = @start(steps, :on_clone, @clone_count)
    }
    :set(variable, term) => @assign(variable, 0, term)
    :change(variable, term) => @assign(variable, @value(:variable(variable)), term)
    :jump_unless(question, target) => {
      is_true = @answer(question)
      if not is_true { @runs[turn].at = target }
      if is_true == (target == run.at) { @lines_passed.add(run.at + 1) }
    }
    :jump(target) => @runs[turn].at = target
    :repeat(count, target) => {
      laps = @value(count)
      @runs[turn].laps_left[run.at] = laps
      if laps < 1 { @runs[turn].at = target }
    }
    :repeat_end(top) => {
      @runs[turn].laps_left[top] -= 1
      if @runs[turn].laps_left[top] > 0 { @runs[turn].at = top + 1 }
    }
    :stop_script => @runs.retain(other => other.id != run.id)
    :stop_others => @runs.retain(other => other.id == run.id or other.owner != run.owner)
    :stop_all => @runs.clear()
    :nothing | :on_flag | :on_click | :on_message(_) | :on_clone => {}
  }
}

fn Play.assign(edit self, variable: Int, base: Int, term: Term) {
  value = base + @value(term)
  @variables[@place_of(variable)] = value
  @assigned.add(("v{variable}", value))
}

fn Play.place_of(self, variable: Int) -> Int {
  if variable == 1 and @has_own { 1 + @owner } else { variable }
}

fn Play.value(edit self, term: Term) -> Int {
  match term {
    :number(number) => number
    :variable(variable) => @variables[@place_of(variable)]
    :dice => 1 + @rng.below(2)
  }
}

fn Play.answer(edit self, question: Question) -> Bool {
  match question {
    :compare(left, sign, right) => {
      a = @value(left)
      b = @value(right)
      sign == if a < b { "<" } else if a == b { "=" } else { ">" }
    }
    :both(a, b) => @answer(a) and @answer(b)
    :either(a, b) => @answer(a) or @answer(b)
    :opposite(inner) => not @answer(inner)
    :mouse => @rng.chance(0.5)
  }
}
