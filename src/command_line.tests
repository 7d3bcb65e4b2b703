fn others_in(line: Str) -> Text { without_turns(line.words().list()).join(" ") }

test "--turns is left out with its value, however it's written" {
  turns = each("--turns 26", "--turns=26", "--turns -3", "--turns", "--turns=", "--turns --turns 1")
  expect others_in("{turns} --seed 5 {turns} --side=mouse {turns}") == "--seed 5 --side=mouse"
}

test "nothing else is left out with --turns" {
  expect others_in("--turns 1 2") == "2" and others_in("--turns=1 2") == "2"
  line = each("", "5", "-turns 5", "--turnstile 5", "--side=--turns 5")
  expect others_in(line) == line
}
