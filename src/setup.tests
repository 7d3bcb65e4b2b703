import ./game { Outcome }

fn outcome_of_computer_play(take game: Game) -> Outcome? {
  while game.outcome() is none { _ = opponent.take_turn(edit game) }
  game.outcome()
}

test "a player who moves as the computer would wins the hardest game, on either side" {
  set_time_limit(120s)
  seed = each(u64(0), u64(7), u64.max_value())
  expect outcome_of_computer_play(new_game(seed, :mouse, :hard)) == :escaped
  expect outcome_of_computer_play(new_game(seed, :hunter, :hard)) == :held
}

test "the side and the level move the dawn, and leave the net alone" {
  set_time_limit(120s)
  hard = new_game(1, :mouse, :hard)
  turns = hard.mouse_turns_left
  expect 10 <= turns <= 14
  expect new_game(1, :mouse, :easy) == Game.new(hard.board, turns + 5)
  expect new_game(1, :mouse, :normal) == Game.new(hard.board, turns + 2)
  expect new_game(1, :hunter, :hard) == Game.new(hard.board, turns - 1)
  expect new_game(1, :hunter, :normal) == Game.new(hard.board, turns - 2)
  expect new_game(1, :hunter, :easy) == Game.new(hard.board, turns - 4)
}

test "a hunter who does nothing loses even the easiest game" {
  set_time_limit(120s)
  var game = new_game(u64(each(0..5)), :hunter, :easy)
  while game.outcome() is none {
    if game.turn == :mouse { _ = opponent.take_turn(edit game) } else { game.play(:pass) }
  }

  expect game.outcome() == :escaped
}

test "following every hint wins the easier games too" {
  set_time_limit(120s)
  expect following_hints_wins(3, each(Side.all), each(Level.easy, Level.normal))
}
