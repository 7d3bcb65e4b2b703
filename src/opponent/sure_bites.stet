// Finds a bite that's sure to free the lion by the mouse's next turn, whatever the hunter does.
import ../board { Board, Move }
import ../grid { Cord, Knot, knot_count }
import ./freeing { is_freeing }
import ./holding { can_hold, holds }

// The move is a legal bite that doesn't free the lion, but no move of the hunter's then holds.
pub spec fn is_sure(board: Board, move: Move) -> Bool {
  move is :gnaw(_, _)
    and board.is_legal(move)
    and not board.after(move).is_lion_free()
    and every reply: Move { not holds(board.after(move), reply) }
}

// A hint spells a bite as two knots, and knots are numbered in alphabetical order.
pub spec fn is_first_sure(board: Board, first: Move) -> Bool {
  first is :gnaw(first_at, first_cord) and is_sure(board, first) and every at: Knot, cord: Cord {
    if is_sure(board, :gnaw(at, cord)) {
      first_at < at or (first_at == at and grid.far_end(first_cord, at) <= grid.far_end(cord, at))
    }
  }
}

pub fn is_sure_bite(board: Board, move: Move) -> Bool {
  claim result == is_sure(board, move)

  if move is not :gnaw(_, _) or board.refusal(move) is not none { return false }
  next = board.after(move)
  not next.is_lion_free() and not can_hold(next)
}

pub fn first_sure_bite(board: Board) -> Move? {
  claim if result is some(bite) {
    is_first_sure(board, bite)
  } else {
    every at: Knot, cord: Cord { not is_sure(board, :gnaw(at, cord)) }
  }

  for at in 0..knot_count {
    invariant every tried: Knot, cord: Cord {
      tried >= at or not is_sure(board, :gnaw(tried, cord))
    }

    for toward in 0..knot_count {
      invariant every cord: Cord {
        grid.far_end(cord, at) >= toward or not is_sure(board, :gnaw(at, cord))
      }

      cord = grid.cord_between(at, toward) else continue
      if is_sure_bite(board, :gnaw(at, cord)) { return :gnaw(at, cord) }
    }
  }

  none
}

// If the mouse were cut off, the hunter could hold by passing.
pub proof fn sure_bite_never_cuts_off(board: Board, bite: Move) {
  require is_sure(board, bite)
  claim not board.after(bite).is_cut_off()

  spec next = board.after(bite)
  if not next.is_cut_off() { return }
  prove every at: Knot, cord: Cord { not is_freeing(next, :gnaw(at, cord)) } by {
    next.cut_off_bite_is_harmless(at, cord)
  }

  prove holds(next, :pass)
}
