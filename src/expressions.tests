fn input(text: Str) -> Input { read_input(pieces.split(text)[0]) }
fn condition(text: Str) -> Condition? { read_condition(pieces.split(text)[0]) }

test "a slot holds a value, a variable or something unknown" {
  expect input("(-2.5)") == :given(:exactly("-2.5"))
  expect input(each("[go]", "[go v]", "(go v)")) == :given(:exactly("go"))
  expect input("(high score)") == :variable("high score")
  expect input("(timer::variables)") == :variable("timer")
  expect input(each("(timer :: sensing)", "(☁ best :: variables)")) == :given(:anything)
  expect input("(pick random (1) to (6))") == :given(:between(1, 6))
  expect input(each("(timer)", "(☁ best)", "((a) + (1))", "(a + 1)")) == :given(:anything)
  expect input("(pick random (1) to (a))") == :given(:fitting(:number))
}

test "tests nest, and have their variable on the left" {
  expect condition("<(3) < (score)>") == condition("<(score) > [3]>")
  expect condition("<<mouse down?> and <not <>>>") == :both(:sensed, :opposite(:empty))
  expect condition("<<> or <key [space v] pressed?>>") == :either(:empty, :sensed)
  expect condition("<(item (1) of [birds v])>") == :sensed
  expect condition(each("<score = 3>", "(score)", "<(score)>", "<_ = _>")) is none
}

expect variables_in(pieces.split("say (join (name) ((score) + (timer))) [lives]"))
  == ["name", "score"]

test "a marked name is never a number, a calculation or a menu's choice" {
  name = each("7", "-1.5", "Infinity", "a + 1", "km/h", "pick random 1 to 6", "gen v", "")
  expect input("({name} :: variables)") == :variable(name)
}

test "a backslash keeps a word's last v from being a menu's arrow" {
  expect input(`[Kea \v ]`) == :given(:exactly("Kea v "))
  expect input(`[\van v]`) == :given(:exactly("van"))
  expect condition(`<[a \v] > (b)>`) == condition(`<(b) < [a \v]>`)
}
