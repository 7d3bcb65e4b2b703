// Finds a bite that frees the lion at once.
import ../board { Board, Move }
import ../grid { Cord, Knot, cord_count }
import ../net { Cut, cut_cost, frees_lion }
import ../seam

pub fn is_freeing(board: Board, move: Move) -> Bool {
  // The search and its claims both call this, so they'd agree even if it missed a move.
  claim result
    == (board.is_legal(move) and any cut: Cut {
      frees_lion(board.net.roles, cut) and cut_cost(board.after(move).net, cut) < board.strength
    })

  board.refusal(move) is none and board.after(move).is_lion_free()
}

pub fn freeing_bite(board: Board) -> Move? {
  claim if result is some(bite) {
    bite is :gnaw(_, _) and is_freeing(board, bite)
  } else {
    every at: Knot, cord: Cord { not is_freeing(board, :gnaw(at, cord)) }
  }

  // One bite can't free the lion while every seam has a strand to spare.
  if seam.weakest(board.net).strands > board.strength {
    prove every at: Knot, cord: Cord { not is_freeing(board, :gnaw(at, cord)) } by {
      board.bite_weakens_seams_by_one(at, cord)
    }

    return none
  }

  for cord in 0..cord_count {
    invariant every at: Knot, tried: Cord {
      tried >= cord or not is_freeing(board, :gnaw(at, tried))
    }

    for bite in bites_of(cord) {
      if is_freeing(board, bite) { return bite }
    }
  }

  none
}

pub fn bites_of(cord: Cord) -> [Move; 2] {
  [:gnaw(grid.ends(cord).first, cord), :gnaw(grid.ends(cord).second, cord)]
}
