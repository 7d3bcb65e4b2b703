// What comes of following every hint. A hint is the computer's own choice, so that's a game in
// which the computer plays both sides.
import ./board { Board, Move }
import ./game { Game, Outcome, Side }
import ./opponent
import ./opponent/holding { holds }
import ./opponent/sure_bites { is_sure }

// How the game ends if the computer chooses every move, or none if it never comes up with one.
// `play_out` is checked against this, so keep the two apart.
pub spec fn forecast(board: Board, side: Side, mouse_turns: Int) -> Outcome? {
  decreases (max(mouse_turns, 0), if side == :hunter { 1 } else { 0 })

  if board.is_lion_free() { return :escaped }
  if mouse_turns <= 0 { return :held }
  has_move = opponent.choose_move(board, side) returns _
  if not has_move { return none }
  next = board.after(opponent.choose_move(board, side))
  forecast(next, side.other(), if side == :mouse { mouse_turns - 1 } else { mouse_turns })
}

// Following every hint from here would win, with the turns that are left.
pub spec fn hints_win(game: Game, player: Side) -> Bool {
  forecast(game.board, game.turn, game.mouse_turns_left) == goal(player)
}

spec fn goal(player: Side) -> Outcome {
  if player == :mouse { :escaped } else { :held }
}

// This plays out the rest of the game, so it takes as long as that many turns do.
pub fn is_winnable(game: Game, player: Side) -> Bool {
  claim terminates
  claim succeeds and result == hints_win(game, player)

  var finished = game
  play_out(edit finished)
  finished.outcome()?.winner == player
}

pub fn play_out(edit game: Game) {
  claim terminates
  claim succeeds
    and game.outcome() == forecast((old game).board, (old game).turn, (old game).mouse_turns_left)

  spec expected = forecast(game.board, game.turn, game.mouse_turns_left)
  while game.outcome() is none {
    decreases (game.mouse_turns_left, if game.turn == :hunter { 1 } else { 0 })
    invariant forecast(game.board, game.turn, game.mouse_turns_left) == expected

    _ = opponent.make_move(edit game)
  }
}

// The hints never lose a game with a sure bite and a turn to follow it, so `retry` leaves it alone.
pub proof fn hints_keep_a_sure_win(board: Board, bite: Move, turns: Int) {
  require is_sure(board, bite), turns >= 2
  claim forecast(board, :mouse, turns) != :held

  has_move = opponent.choose_move(board, :mouse) returns _
  if not has_move { return }
  bitten = board.after(opponent.choose_move(board, :mouse))
  if bitten.is_lion_free() { return }
  mouse_wins_if_nothing_holds(bitten, turns - 1)
}

proof fn mouse_wins_if_nothing_holds(board: Board, turns: Int) {
  require turns >= 1, every move: Move { not holds(board, move) }
  claim forecast(board, :hunter, turns) != :held

  has_move = opponent.choose_move(board, :hunter) returns _
  if not has_move { return }
  reply = opponent.choose_move(board, :hunter)
  mended = board.after(reply)

  prove forecast(mended, :mouse, turns) != :held
}
