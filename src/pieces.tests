expect shape(split("  Go to x:(1) y: (2) // home")) == "go to x _ y _"
expect split(`say [a <b> // (c\]]`) == [:word("say"), :square("a <b> // (c]")]
expect split("(score :: #ff8c1a)") == split("(score)")
expect split("(score :: variables)") == [:variable([:word("score")])]
expect split("((a) + (1) :: variables)") == split("((a) + (1))")
expect split("[my  score v]")[0].choice() == "my score"
expect split("(my score v :: variables)")[0].choice() == "my score"
expect split("( my score )")[0].choice() == "my score"
expect split("((1) + (2))")[0].choice() is none

test "signs are told from angle brackets" {
  sign = each("<", ">", "=")
  gap = each("", " ")
  comparison = Piece.angle([:round([:word("a")]), :word(sign), :square("1")])
  expect split("<not <(a){gap}{sign}{gap}[1]>>") == [:angle([:word("not"), comparison])]
}

test "brackets have to match" {
  expect split("say [hi") fails BracketError.unclosed("]")
  expect split("move (10 steps") fails BracketError.unclosed(")")
  expect split("move (10] steps") fails BracketError.unclosed(")")
  expect split("wait until <(a) > (1)") fails BracketError.unclosed(">")
  expect split("move 10) steps") fails BracketError.unopened(")")
  expect split("(".repeat(5000)) fails TooDeep {}
}

test "any line is split or refused" (line: Text) {
  _ = split(line) catch _ {}
}
