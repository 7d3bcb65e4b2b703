import random { Rng }
import ./samples { is_won_by_hints }
import ./setup

// The slow model: a game is nothing but its start and the player's moves, replayed.
data Replay { game: Game, moves: List<Move> }

fn replay(start: Game, player: Side, made: [Move]) -> Replay {
  var game = start, moves = List<Move>(), left = made.reversed()
  while game.outcome() is none {
    move = if game.turn != player {
      opponent.choose_move(game.board, game.turn)
    } else {
      left.pop() else break
    }

    game.play(move)
    moves.push(move)
  }

  Replay { game, moves }
}

fn History.await_player(edit self) {
  if @game.outcome() is none and @game.turn != @player { _ = @reply() }
}

test "after any mix of moves, undos and retries, the game is a replay of the moves that are left" {
  set_time_limit(120s)
  player = each(Side.all)
  start = setup.new_game(8, player, :level(:hard))
  var rng = random.new(1), history = History.new(start, player), made = List<Move>()
  var undos = 0, retries = 0
  history.await_player()
  for _ in 0..40 {
    is_over = history.game.outcome() is not none
    var count = 0
    if (is_over or rng.below(4) == 0) and not is_won_by_hints(history.game, player) {
      count = 1
      while not is_won_by_hints(replay(start, player, made[..made.size - count]).game, player) {
        count += 1
      }

      expect history.turning_point() == made.size - count
      retries += 1
    } else if is_over or (rng.below(6) == 0 and not made.is_empty()) {
      count = rng.between(1, min(made.size, 3))
      undos += 1
    }

    if count > 0 {
      expect history.take_back(count) == made.split_off(made.size - count).reversed()
    } else {
      move = if rng.below(3) == 0 {
        :pass
      } else {
        opponent.choose_move(history.game.board, player)
      }

      history.play(move)
      history.await_player()
      made.push(move)
    }

    expect Replay { game: history.game, moves: history.moves() } == replay(start, player, made)
  }

  expect undos >= 2 and retries >= 2
}
