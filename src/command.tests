import ./samples { cord, knot }

test "a bite is made from the first knot that's named" {
  expect parse(each("c2 c3", " C2-C3 ", "gnaw c2 c3")) == :move(:gnaw(knot("c2"), cord("c2-c3")))
  expect parse("c3 c2") == :move(:gnaw(knot("c3"), cord("c2-c3")))
}

test "a mend names the cord that gives and then the one that gets" {
  line = each("a1-a2 f5-g5", "a2 a1, g5 f5", "mend a1-a2 to f5-g5")
  expect parse(line) == :move(:mend(cord("a1-a2"), cord("f5-g5")))
}

test "the other commands" {
  expect parse("run to b4") == :move(:run(knot("b4")))
  expect parse("pass") == :move(:pass)
  expect parse(each("moves", "MOVES")) == :look_back(:moves)
  expect parse(each("retry", "Retry")) == :look_back(:retry)
  expect parse("seam") == :seam and parse("hint") == :hint
  expect parse(each("help", "?")) == :help
  expect parse(each("quit", "Q")) == :quit
}

test "undo takes a whole number from 1 up, however large" {
  expect parse(each("undo", " UNDO ", "undo 1")) == :look_back(:undo(1))
  expect parse(each("undo 12", "Undo \t 12", "undo 0000000000000000000000012"))
    == :look_back(:undo(12))
  expect parse("undo 99999999999999999999") == :look_back(:undo(Size.largest()))
}

test "nothing else may follow undo" {
  rest = each("0", "00", "two", "-1", "+1", "1.5", "to 2", "1 2", "1,000", "2,", "a1", "a1 b1 b2")
  expect parse("undo {rest}") fails :not_understood
  expect parse(each("undo2", "undo-2", "undo 99999999999999999999x")) fails :not_understood
}

test "mistakes" {
  expect parse(each("", "c2", "roar loudly", "c2 c3 c4", "é ü", "run")) fails :not_understood
  expect parse(each("h1 g1", "a0 a1", "a5 a6", "run a11")) fails :no_such_knot
  expect parse(each("a1 b2", "a1 a1", "a5 b1", "a1-a2 c1-c3")) fails :not_neighbors(_, _)
}

// A hint is only as good as its spelling, so this tries every move that one could name.
test "every move reads back as it's spelled" {
  var moves: List<Move> = [:pass]
  for at in 0..grid.knot_count {
    moves.push(:run(at))
    for bitten in grid.cords_at(at) { moves.push(:gnaw(at, bitten)) }
  }

  for from in 0..grid.cord_count {
    for to in 0..grid.cord_count { moves.push(:mend(from, to)) }
  }

  expect moves.size == 1 + 35 + 2 * 58 + 58 * 58
  for move in moves { expect parse(spell(move)) == :move(move) }
}

test "no line causes a panic" (line: Text) {
  _ = parse(line) catch _ { return }
}
