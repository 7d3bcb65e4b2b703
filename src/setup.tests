import ./game { Outcome }
import ./picture
import ./samples { played_out }

test "a player who moves as the computer would wins the hardest game, on either side" {
  set_time_limit(120s)
  seed = each(u64(0), u64(7), u64.max_value())
  expect played_out(new_game(seed, :mouse, :level(:hard))).outcome() == :escaped
  expect played_out(new_game(seed, :hunter, :level(:hard))).outcome() == :held
}

test "the side and the level move the dawn, and leave the net alone" {
  set_time_limit(120s)
  hard = new_game(1, :mouse, :level(:hard))
  turns = hard.mouse_turns_left
  expect 10 <= turns <= 14
  expect new_game(1, :mouse, :level(:easy)) == Game.new(hard.board, turns + 5)
  expect new_game(1, :mouse, :level(:normal)) == Game.new(hard.board, turns + 2)
  expect new_game(1, :hunter, :level(:hard)) == Game.new(hard.board, turns - 1)
  expect new_game(1, :hunter, :level(:normal)) == Game.new(hard.board, turns - 2)
  expect new_game(1, :hunter, :level(:easy)) == Game.new(hard.board, turns - 4)
}

test "a night that's chosen is given just when the hints win it, and on the same net" {
  set_time_limit(120s)
  turns = each(2, 10, 11, 25)
  game = Game.new(new_game(5, :mouse, :level(:hard)).board, turns)
  if played_out(game).outcome() == :escaped {
    expect new_game(5, :mouse, :turns(turns)) == game
    expect new_game(5, :hunter, :turns(turns)) fails NightRefused {
      winnable: WinnableNights { seed: 5, player: :hunter, shortest: 2, longest: 10 },
    }
  } else {
    expect new_game(5, :hunter, :turns(turns)) == game
    expect new_game(5, :mouse, :turns(turns)) fails NightRefused {
      winnable: WinnableNights { seed: 5, player: :mouse, shortest: 11, longest: 25 },
    }
  }
}

fn outcome_for_idle_hunter(take game: Game) -> Outcome? {
  while game.outcome() is none {
    if game.turn == :mouse { _ = opponent.make_move(edit game) } else { game.play(:pass) }
  }

  game.outcome()
}

test "a hunter who does nothing loses even the easiest game" {
  set_time_limit(120s)
  expect outcome_for_idle_hunter(new_game(u64(each(0..5)), :hunter, :level(:easy))) == :escaped
}

// In this net, the third bite that scores best is of the only cord that leads back to the lion.
test "the mouse doesn't hand an idle hunter the game by cutting itself off" {
  set_time_limit(120s)
  expect outcome_for_idle_hunter(new_game(8301, :hunter, :level(each(Level.all)))) == :escaped
}

test "following every hint wins the easier games too" {
  set_time_limit(120s)
  expect following_hints_wins(3, each(Side.all), :level(each(Level.easy, Level.normal)))
}

// Nets are chosen by rehearsal, so even a change to the opponent can spoil a seed that was passed
// on.
test "a seed gives the net that it always has" {
  set_time_limit(120s)
  expect picture.of_board(new_game(3, :mouse, :level(:hard)).board) == """
         a       b       c       d       e       f       g
     1   o---2---o---3---o---2---o---1---o---3---#---3---o
         |       |               |       |       |       |
         4       2               3       2       4       3
         |       |               |       |       |       |
     2   #---3---o---1---o       o---3---o---1---o---1---o
         |       |       |       |       |       |       |
         3       2       3       3       4       2       2
         |       |       |       |       |       |       |
     3   o---3---o---3---L---4--(L)--3---L---3---o---3---o
         |       |       |       | <:3~  |       |       |
         2       3       4       4       3       2       1
         |       |       |       |       |       |       |
     4   o---3---o---3---o---2---o---3---o---2---o       o
         |       |       |       |       |       |       |
         3       2       2       1       1       4       3
         |       |       |       |       |       |       |
     5   #---4---o---2---o---1---o---2---o---4---#---4---o
    """
}
