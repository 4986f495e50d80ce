// Works out, slowly and plainly, all that a made-up project can do under the assumptions in
// README.md and NOTES.md. It follows the player's jumps and lists numbers one by one, so it shares
// neither code nor method with the checker.
import ./player { Game, Question, Step, Term }

// Projects mention -1 to 2. Each end of this list stands for all the numbers beyond those.
pub const numbers: List<Int> = [-2, -1, 0, 1, 2, 3]

data Number { value: Int, is_calculated: Bool = false }

// A calculated number counts as any number, but the prefix has to match.
data Message { prefix: Text, number: Number }

// Lines go by their indexes, and a script by its first line.
data Found {
  run: Set<Int> = Set(),
  waits_ended: Set<Int> = Set(),
  scripts_ended: Set<Int> = Set(),
  assigned: List<Set<Number>> = [Set(), Set()],
  unset_for: List<Set<Int>> = [Set(), Set()],  // The scripts that can start before it's set.
  has_unset_clone: Bool = false,               // A clone can be made before its own v1 is set.
}

pub type Model { steps: List<Step>, indents: List<Int>, has_own: Bool, found: Found = Found {} }

pub fn Model.new(game: Game) -> Model {
  var model = Model { steps: game.steps, indents: game.indents, has_own: game.has_own }
  for script, step in game.steps {
    if step is :on_flag | :on_click { model.start(script, [0, 1]) }
  }

  loop {
    before = copy model.found
    for at in before.run { model.follow(at) }
    if model.found == before { return model }
  }
}

pub fn Model.runs(self, at: Int) -> Bool { @found.run.has(at) }

pub fn Model.ends_wait(self, at: Int) -> Bool { @found.waits_ended.has(at) }

pub fn Model.numbers_at(self, at: Int, variable: Int) -> Set<Int> {
  Set.of(@values(at, :variable(variable)).map(number => number.value))
}

// The line begins a loop, in which its script can stop itself.
pub fn Model.stops_inside(self, at: Int) -> Bool {
  for inner in at + 1..@steps.size {
    if @indents[inner] <= @indents[at] { break }
    if @runs(inner) and @steps[inner] is :stop_script | :stop_all { return true }
  }

  false
}

// The line waits for a script that can stop everything, itself or through others that it waits for.
pub fn Model.waits_for_game_over(self, at: Int, path: [Int] = []) -> Bool {
  @steps[at] is :send(_, _, true)
    and not path.has(at)
    and @found.run.any(
      other => @steps[@script_of(other)] is :on_message(heard)
        and @messages(at).any(message => means(message, heard))
        and (@steps[other] is :stop_all or @waits_for_game_over(other, path + [at]))
    )
}

fn Model.start(edit self, script: Int, unset: [Int]) {
  @found.run.add(script)
  for variable in unset { @found.unset_for[variable].add(script) }
}

fn Model.follow(edit self, at: Int) {
  var goes_on = true
  match @steps[at] {
    :send(_, _, waits) => {
      goes_on = @send(at) or not waits
      if goes_on { @found.waits_ended.add(at) }
    }
    :clone => @clone(at)
    :set(variable, term) => @found.assigned[variable].extend(@values(at, term))
    :change(variable, term) => for from in @values(at, :variable(variable)) {
      for amount in @values(at, term) {
        reached = numbers.filter(to => [0, amount.value.sign()].has((to - from.value).sign()))
        @found.assigned[variable].extend(calculated(reached))
      }
    }
    :jump_unless(question, target) => {
      goes_on = @can_answer(at, question, true)
      jumps = @can_answer(at, question, false)
      if jumps { @go(at, target) }

      // `wait until` jumps back to itself, and `repeat until` jumps out.
      if target == at and goes_on or target != at and jumps { @found.waits_ended.add(at) }
    }
    :jump(target) => return @go(at, target)
    :repeat(count, target) => {
      goes_on = @values(at, count).any(laps => laps.value >= 1)
      if @values(at, count).any(laps => laps.value < 1) { @go(at, target) }
    }
    :stop_script => return @go(at, @steps.size)
    :stop_others => for other in 0..@steps.size {
      if @is_top(other) and other != @script_of(at) { @found.scripts_ended.add(other) }
    }
    :stop_all => return
    :nothing | :repeat_end(_) | :on_flag | :on_click | :on_message(_) | :on_clone => {}
  }

  if goes_on { @go(at, at + 1) }
}

fn Model.go(edit self, from: Int, to: Int) {
  if to == @steps.size or @is_top(to) {
    @found.scripts_ended.add(@script_of(from))
  } else {
    @found.run.add(to)
  }
}

fn Model.clone(edit self, at: Int) {
  if @has_own and @can_be_unset(at, 1) { @found.has_unset_clone = true }
  unset: List<Int> = if @has_own and not @found.has_unset_clone { [0] } else { [0, 1] }
  for script in 0..@steps.size {
    if @steps[script] is :on_clone { @start(script, unset) }
  }
}

// Starts the receivers, and returns whether a sender that waits for them can go on.
fn Model.send(edit self, at: Int) -> Bool {
  unset = [0, 1].filter(
    variable => @can_be_unset(at, variable) or variable == 1 and @found.has_unset_clone
  )
  var can_go_on = @can_run_in_a_clone(at)
  for message in @messages(at) {
    var all_end = true
    for script in 0..@steps.size {
      if @steps[script] is :on_message(heard) and means(message, heard) {
        @start(script, unset)
        if not @found.scripts_ended.has(script) { all_end = false }
      }
    }

    if all_end or message.number.is_calculated or @is_sent_elsewhere(at, message.name()) {
      can_go_on = true
    }
  }

  can_go_on
}

fn Model.can_run_in_a_clone(self, at: Int) -> Bool {
  @steps[@script_of(at)] is not :on_flag and @found.run.any(other => @steps[other] is :clone)
}

fn Model.messages(self, at: Int) -> List<Message> {
  :send(prefix, term, _) = @steps[at] else return []

  // What a variable holds isn't followed into a join.
  is_join = not prefix.is_empty() and term is not :number(_)
  possible = if is_join { calculated(numbers) } else { @values(at, term) }
  possible.map(number => Message { prefix, number })
}

fn Message.name(self) -> Text { "{@prefix}{@number.value}" }

fn means(message: Message, heard: Str) -> Bool {
  message.name() == heard
    or message.number.is_calculated and numbers.any(other => "{message.prefix}{other}" == heard)
}

fn Model.is_sent_elsewhere(self, at: Int, heard: Str) -> Bool {
  @found.run.any(
    other => @script_of(other) != @script_of(at)
      and @messages(other).any(message => means(message, heard))
  )
}

fn Model.values(self, at: Int, term: Term) -> List<Number> {
  match term {
    :number(value) => [Number { value }]
    :dice => calculated([1, 2])
    :variable(variable) => {
      var held = @found.assigned[variable].keys()
      if @can_be_unset(at, variable) { held.push(Number { value: 0 }) }
      held
    }
  }
}

fn calculated(values: [Int]) -> List<Number> {
  values.map(value => Number { value, is_calculated: true })
}

// A `set` counts if it's above the line, and not inside something that has ended since.
fn Model.can_be_unset(self, at: Int, variable: Int) -> Bool {
  script = @script_of(at)
  var indent = @indents[at]
  for above in reverse script..at {
    indent = min(indent, @indents[above])
    if @indents[above] == indent and @steps[above] is :set(set, _) and set == variable {
      return false
    }
  }

  @found.unset_for[variable].has(script)
}

fn Model.can_answer(self, at: Int, question: Question, answer: Bool) -> Bool {
  match (question, answer) {
    (:compare(left, sign, right), _) => @values(at, left).any(
      a => @values(at, right)
        .any(b => (sign == ["<", "=", ">"][(a.value - b.value).sign() + 1]) == answer)
    )
    (:both(a, b), true) | (:either(a, b), false) =>
      @can_answer(at, a, answer) and @can_answer(at, b, answer)
    (:both(a, b), false) | (:either(a, b), true) =>
      @can_answer(at, a, answer) or @can_answer(at, b, answer)
    (:opposite(inner), _) => @can_answer(at, inner, not answer)
    (:mouse, _) => true
  }
}

fn Model.is_top(self, at: Int) -> Bool { @steps[at].is_top() }

fn Model.script_of(self, at: Int) -> Int {
  if @is_top(at) { at } else { @script_of(at - 1) }
}
