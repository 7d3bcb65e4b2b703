// Whole games of random moves, compared line by line with the same games played with no terminal.
import random { Rng }
import server/scenarios
import ../board { Move }
import ../command
import ../game { Game, Side }
import ../grid { cord_count, knot_count }
import ../opponent
import ../samples { is_won_by_hints }
import ../setup { Level }
import ../story
import ./program { play, with_program }

// It may be one that the rules forbid.
fn random_move(side: Side, edit rng: Rng) -> Move {
  cord = rng.below(cord_count)
  if side == :hunter { return :mend(cord, rng.below(cord_count)) }
  match rng.below(3) {
    0 => :run(rng.below(knot_count))
    1 => :gnaw(grid.ends(cord).first, cord)
    else => :gnaw(grid.ends(cord).second, cord)
  }
}

// `made` has each of the player's moves, with the game that they made it in.
fn told_turning_point(made: [(Game, Move)], player: Side) -> Text {
  var told = ""
  for at, (game, move) in made {
    if not is_won_by_hints(game, player) { continue }
    hint = command.spell(opponent.choose_move(game.board, player))
    told = "The game turned on your move {at + 1}, {command.spell(move)}.\n"
      + "Following the hints from there, starting with {hint}, would have won.\n"
  }

  "{told}Type retry, undo, moves or quit:\n"
}

// Plays a game with no terminal. Returns what the player would type, and what they should be shown.
fn script_game(take game: Game, player: Side, edit rng: Rng) -> (List<Text>, Text) {
  var typed = List<Text>(), shown = "", made = List<(Game, Move)>()
  loop {
    if game.outcome() is some(outcome) {
      shown.add("\n{story.ending(game.board, outcome, player)}\n")
      if not is_won_by_hints(game, player) { shown.add(told_turning_point(made, player)) }
      return (typed, shown)
    }

    side = game.turn
    var move = opponent.choose_move(game.board, side)
    if side == player {
      prompt = story.prompt(player)
      typed += ["seam", "help", "hint"]
      shown.add("\n{story.position(game)}\n{prompt}\n")
      shown.add("\n{story.weakest_seam(game.board)}\n{prompt}\n")
      shown.add("\n{story.help(player)}\n{prompt}\n")
      shown.add("Try: {command.spell(move)}\n{prompt}\n")
      loop {
        move = random_move(player, edit rng)
        typed.push(command.spell(move))
        reason = game.board.refusal(move) else break
        shown.add("{story.refusal(reason)}\n{prompt}\n")
      }

      made.push((game, move))
    }

    game.play(move)
    shown.add("{story.report(side, move, game.board)}\n")
  }
}

test "all that's printed in a game of random moves is about the game as it stands" with scenarios {
  set_time_limit(120s)
  (player, level) = (each(Side.all), each(Level.all))
  var rng = random.new(Int(level))
  (typed, shown) = script_game(setup.new_game(3, player, :level(level)), player, edit rng)
  options = "--side {player.name} --level {level.name}"
  with_program(() => {
    expect play(options, typed.map(line => line[..]))
      == "{story.title}\n\n{story.help(player)}\n\nThis game is --seed 3 {options}\n{shown}"
  })
}
