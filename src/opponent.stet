// The computer player, which also gives the hints.
//
// It starts from the move that its search plans. The search weighs only a few moves, so it can miss
// a bite that's sure or a mend that holds, and each side has rules that overrule it.
//
// It doesn't look at the clock. The mouse tries to free the lion early and the hunter to hold him
// late, so a game goes the same way whenever dawn is due.
import ./board { Board, Move }
import ./game { Game, Side, may_make }
import ./grid { Cord, Knot }
import ./opponent/freeing { is_freeing }
import ./opponent/holding { best_holding_move, holds, is_best_holding, is_holding }
import ./opponent/search { is_sensible }
import ./opponent/sure_bites { first_sure_bite, is_first_sure, is_sure, is_sure_bite }

// Plays for whichever side is to move, and returns the move.
pub fn make_move(edit game: Game) -> Move {
  proved require game.outcome() is none
  claim result == choose_move((old game).board, (old game).turn)
  claim game.follows(old game, result)

  // The mouse never misses a win, even on its last turn, and the hunter never ends the game.
  claim every at: Knot, cord: Cord {
    if (old game).turn == :mouse and is_freeing((old game).board, :gnaw(at, cord)) {
      game.outcome() == :escaped
    }
  }

  claim if (old game).turn == :hunter and (old game).outcome() is none { game.outcome() is none }

  // The hunter never loses to the mouse's next move, whatever it is, when he needn't have.
  claim every saving: Move, reply: Move {
    if (old game).turn == :hunter and holds((old game).board, saving) and may_make(:mouse, reply) {
      not is_freeing(game.board, reply)
    }
  }

  move = choose_move(game.board, game.turn)
  game.play(move) catch _ { panic("the computer only chooses legal moves") }
  prove every reply: Move {
    if (old game).turn == :hunter and holds((old game).board, move) and may_make(:mouse, reply) {
      not is_freeing(game.board, reply)
    }
  } by {
    holding.holding_outlasts_any_reply((old game).board, move, reply)
  }

  move
}

pub fn choose_move(board: Board, side: Side) -> Move {
  claim terminates
  claim never panics except ["deep recursion"]
  claim is_sensible(board, side, result)

  // All that's claimed below of a side's choice is true of this one.
  claim result == if side == :mouse { choose_mouse_move(board) } else { choose_hunter_move(board) }

  match side {
    :mouse => choose_mouse_move(board)
    :hunter => choose_hunter_move(board)
  }
}

fn choose_mouse_move(board: Board) -> Move {
  claim is_sensible(board, :mouse, result)

  // If any bite would free the lion, the mouse takes one that does.
  claim every at: Knot, cord: Cord {
    if is_freeing(board, :gnaw(at, cord)) { result is :gnaw(_, _) and is_freeing(board, result) }
  }

  // Failing that, if any bite is sure, it takes one that is.
  claim every at: Knot, cord: Cord {
    if is_sure(board, :gnaw(at, cord)) { is_freeing(board, result) or is_sure(board, result) }
  }

  // It only leaves its usual move if that's neither, and then for the first sure bite.
  spec expected = usual_mouse_move(board)
  claim if result != expected {
    not is_freeing(board, expected)
      and not is_sure(board, expected)
      and is_first_sure(board, result)
  }

  // The mouse never throws the game away by cutting itself off.
  claim if board.after(result).is_cut_off() { board.is_cut_off() or is_freeing(board, result) }

  usual = usual_mouse_move(board)
  if is_freeing(board, usual) or is_sure_bite(board, usual) { return usual }
  sure = first_sure_bite(board) else return usual
  proof sure_bites.sure_bite_never_cuts_off(board, sure)
  sure
}

// The search doesn't see that a mouse that's cut off has lost, so its move may have to give way.
fn usual_mouse_move(board: Board) -> Move {
  planned = search.plan(board, :mouse)
  if not cuts_off(board, planned) { return planned }
  choices = search.mouse_choices(board)
  choices.first_where(choice => not cuts_off(board, choice.move))?.move else :pass
}

fn cuts_off(board: Board, move: Move) -> Bool {
  proved require board.refusal(move) is none

  board.after(move).is_cut_off() and not board.is_cut_off() and not is_freeing(board, move)
}

fn choose_hunter_move(board: Board) -> Move {
  claim is_sensible(board, :hunter, result)

  // If any move holds, he makes one that does.
  claim every move: Move {
    if holds(board, move) { holds(board, result) }
  }

  // He only leaves the search's move if it doesn't hold, and then for the strongest that does.
  spec expected = search.plan(board, :hunter)
  claim if result != expected {
    not holds(board, expected) and is_best_holding(board, result)
  }

  planned = search.plan(board, :hunter)
  if is_holding(board, planned) { return planned }
  best_holding_move(board) else planned
}
