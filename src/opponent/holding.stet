// Finds a move of the hunter's that holds, so that he doesn't lose on the mouse's next turn.
import ../board { Board, Move }
import ../game { may_make }
import ../grid { Cord, Knot }
import ../seam
import ./freeing { freeing_bite, is_freeing }
import ./search

// The hunter may make the move, the lion is still held after it, and no bite then frees him.
pub spec fn holds(board: Board, move: Move) -> Bool {
  opaque

  may_make(:hunter, move)
    and board.is_legal(move)
    and not board.after(move).is_lion_free()
    and every at: Knot, cord: Cord { not is_freeing(board.after(move), :gnaw(at, cord)) }
}

pub spec fn is_best_holding(board: Board, best: Move) -> Bool {
  holds(board, best) and every move: Move {
    if holds(board, move) { strands_after(board, move) <= strands_after(board, best) }
  }
}

spec fn strands_after(board: Board, move: Move) -> Int {
  if board.is_legal(move) { seam.weakest(board.after(move).net).strands } else { 0 }
}

pub fn is_holding(board: Board, move: Move) -> Bool {
  proved require may_make(:hunter, move), board.refusal(move) is none
  claim result == holds(board, move)

  next = board.after(move)
  not next.is_lion_free() and freeing_bite(next) is none
}

pub fn can_hold(board: Board) -> Bool {
  claim result == any move: Move { holds(board, move) }

  // Trying every mend is slow, and a pass or one of the most promising mends usually holds.
  is_holding(board, :pass)
    or search.hunter_choices(board).any(choice => is_holding(board, choice.move))
    or best_holding_move(board) is not none
}

// Of the moves that hold, returns the first that leaves the most strands in the weakest seam.
pub fn best_holding_move(board: Board) -> Move? {
  claim if result is some(best) {
    is_best_holding(board, best)
  } else {
    every move: Move { not holds(board, move) }
  }

  var best: Move? = none, best_strands = 0

  // A bite that beats one move beats most, and trying it first saves trying all the others.
  var threats = List<Move>()
  moves = hunter_moves()
  for index, move in moves {
    invariant every bite in threats { may_make(:mouse, bite) }
    invariant if best is some(kept) {
      holds(board, kept) and best_strands == strands_after(board, kept)
    }

    invariant every tried in moves[..index] {
      if holds(board, tried) {
        best is not none and strands_after(board, tried) <= best_strands
      }
    }

    if board.refusal(move) is not none { continue }
    next = board.after(move)
    if threats.any(bite => is_freeing(next, bite)) {
      prove every bite in threats {
        if is_freeing(next, bite) { not holds(board, move) }
      } by {
        holding_outlasts_any_reply(board, move, bite)
      }

      continue
    }

    strands = seam.weakest(next.net).strands
    if strands < board.strength or (best is not none and strands <= best_strands) { continue }
    if freeing_bite(next) is some(bite) {
      proof holding_outlasts_any_reply(board, move, bite)
      threats.push(bite)
      continue
    }

    best = move
    best_strands = strands
  }

  // No move that holds was left untried.
  prove every move: Move {
    if holds(board, move) { moves.has(move) }
  }

  best
}

// Returns a pass, and then every mend in alphabetical order, whether or not it's legal.
fn hunter_moves() -> List<Move> {
  claim every move in result { may_make(:hunter, move) }
  claim result.has(:pass) and every from: Cord, to: Cord { result.has(:mend(from, to)) }

  cords = grid.cords_by_name()
  var moves: List<Move> = [:pass]
  for index, from in cords {
    invariant every done in cords[..index] {
      every to: Cord { moves.has(:mend(done, to)) }
    }

    moves += cords.map(to => Move.mend(from, to))
  }

  moves
}

// `holds` only speaks of bites, but a run or a pass leaves the net as it was.
pub proof fn holding_outlasts_any_reply(board: Board, move: Move, reply: Move) {
  require may_make(:mouse, reply)
  claim if holds(board, move) { not is_freeing(board.after(move), reply) }

  if not holds(board, move) { return }
  spec next = board.after(move)
  prove if reply is not :gnaw(_, _) and next.is_legal(reply) { next.after(reply).net == next.net }
}
