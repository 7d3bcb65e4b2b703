// The computer player, which also gives the hints.
//
// It doesn't look at the clock. The mouse tries to free the lion early and the hunter to hold him
// late, so a game goes the same way whenever dawn is due.
import ./board { Board, Move }
import ./game { Game, Side, may_make }
import ./grid { Cord, Knot, knot_count }
import ./opponent/freeing { freeing_bite, is_freeing }
import ./opponent/search { is_sensible }
import ./seam

// Plays for whichever side is to move, and returns the move.
pub fn take_turn(edit game: Game) -> Move {
  proved require game.outcome() is none
  claim result == choose_move((old game).board, (old game).turn)
  claim game.follows(old game, result)

  // The mouse never misses a win, even on its last turn, and the hunter never ends the game.
  claim every at: Knot, cord: Cord {
    if (old game).turn == :mouse and is_freeing((old game).board, :gnaw(at, cord)) {
      game.outcome() == :escaped
    }
  }

  claim if (old game).turn == :hunter and (old game).outcome() is none { game.outcome() is none }

  // The hunter never loses to the mouse's next move, whatever it is, when he needn't have.
  claim every saving: Move, reply: Move {
    if (old game).turn == :hunter and holds((old game).board, saving) and may_make(:mouse, reply) {
      not is_freeing(game.board, reply)
    }
  }

  move = choose_move(game.board, game.turn)
  game.play(move) catch _ { panic("the computer only chooses legal moves") }
  prove every reply: Move {
    if (old game).turn == :hunter and holds((old game).board, move) and may_make(:mouse, reply) {
      not is_freeing(game.board, reply)
    }
  } by {
    holding_outlasts_any_reply((old game).board, move, reply)
  }

  move
}

pub fn choose_move(board: Board, side: Side) -> Move {
  claim terminates
  claim never panics except ["deep recursion"]
  claim is_sensible(board, side, result)

  // If any bite would free the lion, the mouse takes one that does.
  claim every at: Knot, cord: Cord {
    if side == :mouse and is_freeing(board, :gnaw(at, cord)) {
      result is :gnaw(_, _) and is_freeing(board, result)
    }
  }

  // Failing that, if any bite is sure, it takes one that is.
  claim every at: Knot, cord: Cord {
    if side == :mouse and is_sure(board, :gnaw(at, cord)) {
      is_freeing(board, result) or is_sure(board, result)
    }
  }

  // It only leaves its usual move if that's neither, and then for the first sure bite.
  claim if side == :mouse and result != avoid_cutting_off(board, search.plan(board, side)) {
    not is_freeing(board, avoid_cutting_off(board, search.plan(board, side)))
      and not is_sure(board, avoid_cutting_off(board, search.plan(board, side)))
      and is_first_sure(board, result)
  }

  // The mouse never throws the game away by cutting itself off where no bite matters.
  claim if side == :mouse and board.after(result).is_cut_off() {
    board.is_cut_off() or is_freeing(board, result)
  }

  // If any move of the hunter's holds, he makes one that does.
  claim every move: Move {
    if side == :hunter and holds(board, move) { holds(board, result) }
  }

  // He only leaves the search's move if it doesn't hold, and then for the strongest that does.
  claim if side == :hunter and result != search.plan(board, side) {
    not holds(board, search.plan(board, side)) and is_best_holding(board, result)
  }

  planned = search.plan(board, side)
  if side == :hunter {
    // The search weighs only a few mends, so it can miss those that hold.
    if is_holding(board, planned) { return planned }
    return best_holding_move(board) else planned
  }

  // It weighs only a few bites too, so it can miss those that are sure.
  usual = avoid_cutting_off(board, planned)
  if is_freeing(board, usual) or is_sure_bite(board, usual) { return usual }
  sure = first_sure_bite(board) else return usual
  proof sure_bite_never_cuts_off(board, sure)
  sure
}

// The search doesn't see that a mouse that's cut off has lost.
fn avoid_cutting_off(board: Board, planned: Move) -> Move {
  proved require board.refusal(planned) is none

  if not cuts_off(board, planned) { return planned }
  search.mouse_choices(board).first_where(choice => not cuts_off(board, choice.move))?.move
    else :pass
}

fn cuts_off(board: Board, move: Move) -> Bool {
  proved require board.refusal(move) is none

  board.after(move).is_cut_off() and not board.is_cut_off() and not is_freeing(board, move)
}

// The hunter may make the move, the lion is still held after it, and no bite then frees him.
pub spec fn holds(board: Board, move: Move) -> Bool {
  opaque

  may_make(:hunter, move)
    and board.is_legal(move)
    and not board.after(move).is_lion_free()
    and every at: Knot, cord: Cord { not is_freeing(board.after(move), :gnaw(at, cord)) }
}

// The move is a legal bite that doesn't free the lion, but no move of the hunter's then holds.
pub spec fn is_sure(board: Board, move: Move) -> Bool {
  move is :gnaw(_, _)
    and board.is_legal(move)
    and not board.after(move).is_lion_free()
    and every reply: Move { not holds(board.after(move), reply) }
}

// `holds` only speaks of bites, but a run or a pass leaves the net as it was.
proof fn holding_outlasts_any_reply(board: Board, move: Move, reply: Move) {
  require may_make(:mouse, reply)
  claim if holds(board, move) { not is_freeing(board.after(move), reply) }

  if not holds(board, move) { return }
  spec next = board.after(move)
  prove if reply is not :gnaw(_, _) and next.is_legal(reply) { next.after(reply).net == next.net }
}

spec fn is_best_holding(board: Board, best: Move) -> Bool {
  holds(board, best) and every move: Move {
    if holds(board, move) { strands_after(board, move) <= strands_after(board, best) }
  }
}

spec fn strands_after(board: Board, move: Move) -> Int {
  if board.is_legal(move) { seam.weakest(board.after(move).net).strands } else { 0 }
}

fn is_holding(board: Board, move: Move) -> Bool {
  proved require may_make(:hunter, move), board.refusal(move) is none
  claim result == holds(board, move)

  next = board.after(move)
  not next.is_lion_free() and freeing_bite(next) is none
}

// Of the moves that hold, returns the first that leaves the most strands in the weakest seam.
fn best_holding_move(board: Board) -> Move? {
  claim if result is some(best) {
    is_best_holding(board, best)
  } else {
    every move: Move { not holds(board, move) }
  }

  var best: Move? = none, best_strands = 0

  // A bite that beats one move beats most, and trying it first saves trying all the others.
  var threats = List<Move>()
  moves = hunter_moves()
  for index, move in moves {
    invariant every bite in threats { may_make(:mouse, bite) }
    invariant if best is some(kept) {
      holds(board, kept) and best_strands == strands_after(board, kept)
    }

    invariant every tried in moves[..index] {
      if holds(board, tried) {
        best is not none and strands_after(board, tried) <= best_strands
      }
    }

    if board.refusal(move) is not none { continue }
    next = board.after(move)
    if threats.any(bite => is_freeing(next, bite)) {
      prove every bite in threats {
        if is_freeing(next, bite) { not holds(board, move) }
      } by {
        holding_outlasts_any_reply(board, move, bite)
      }

      continue
    }

    strands = seam.weakest(next.net).strands
    if strands < board.strength or (best is not none and strands <= best_strands) { continue }
    if freeing_bite(next) is some(bite) {
      proof holding_outlasts_any_reply(board, move, bite)
      threats.push(bite)
      continue
    }

    best = move
    best_strands = strands
  }

  // No move that holds was left untried.
  prove every move: Move {
    if holds(board, move) { moves.has(move) }
  }

  best
}

// Returns a pass, and then every mend in alphabetical order, whether or not it's legal.
fn hunter_moves() -> List<Move> {
  claim every move in result { may_make(:hunter, move) }
  claim result.has(:pass) and every from: Cord, to: Cord { result.has(:mend(from, to)) }

  cords = grid.cords_by_name()
  var moves: List<Move> = [:pass]
  for index, from in cords {
    invariant every done in cords[..index] {
      every to: Cord { moves.has(:mend(done, to)) }
    }

    moves += cords.map(to => Move.mend(from, to))
  }

  moves
}

// A hint spells a bite as two knots, and knots are numbered in alphabetical order.
spec fn is_first_sure(board: Board, first: Move) -> Bool {
  first is :gnaw(first_at, first_cord) and is_sure(board, first) and every at: Knot, cord: Cord {
    if is_sure(board, :gnaw(at, cord)) {
      first_at < at or (first_at == at and grid.far_end(first_cord, at) <= grid.far_end(cord, at))
    }
  }
}

// If the mouse were cut off, the hunter could hold by passing.
proof fn sure_bite_never_cuts_off(board: Board, bite: Move) {
  require is_sure(board, bite)
  claim not board.after(bite).is_cut_off()

  spec next = board.after(bite)
  if not next.is_cut_off() { return }
  prove every at: Knot, cord: Cord { not is_freeing(next, :gnaw(at, cord)) } by {
    next.cut_off_bite_is_harmless(at, cord)
  }

  prove holds(next, :pass)
}

fn first_sure_bite(board: Board) -> Move? {
  claim if result is some(bite) {
    is_first_sure(board, bite)
  } else {
    every at: Knot, cord: Cord { not is_sure(board, :gnaw(at, cord)) }
  }

  for at in 0..knot_count {
    invariant every tried: Knot, cord: Cord {
      tried >= at or not is_sure(board, :gnaw(tried, cord))
    }

    for toward in 0..knot_count {
      invariant every cord: Cord {
        grid.far_end(cord, at) >= toward or not is_sure(board, :gnaw(at, cord))
      }

      cord = grid.cord_between(at, toward) else continue
      if is_sure_bite(board, :gnaw(at, cord)) { return :gnaw(at, cord) }
    }
  }

  none
}

fn is_sure_bite(board: Board, move: Move) -> Bool {
  claim result == is_sure(board, move)

  if move is not :gnaw(_, _) or board.refusal(move) is not none { return false }
  next = board.after(move)
  not next.is_lion_free() and not can_hold(next)
}

fn can_hold(board: Board) -> Bool {
  claim result == any move: Move { holds(board, move) }

  // Trying every mend is slow, and a pass or one of the most promising mends usually holds.
  is_holding(board, :pass)
    or search.hunter_choices(board).any(choice => is_holding(board, choice.move))
    or best_holding_move(board) is not none
}
