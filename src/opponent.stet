// The computer player: an alpha-beta search over each side's most promising moves.
//
// It doesn't look at the clock. The mouse tries to free the lion early and the hunter to hold him
// late, so a game goes the same way whenever dawn is due.
import ./board { Board, Move }
import ./estimate
import ./game { Game, Side, may_make }
import ./grid { Cord, Knot, cord_count, knot_count }
import ./net { Cut, Net, cut_cost, frees_lion, max_strands }
import ./seam

// Both searches end on a move by the mouse, so that they see the bite that follows a mend.
const mouse_plies = 3
const hunter_plies = 4

const bites_searched = 8
const mends_searched = 5
const cords_to_thicken = 4
const cords_to_borrow = 2

// This outweighs the soundness of any net.
const escape_score = 1000.0

// A higher score is better for the side that makes the move.
data Choice { move: Move, score: F64 }

// Plays for whichever side is to move, and returns the move.
pub fn take_turn(edit game: Game) -> Move {
  proved require game.outcome() is none
  claim result == choose_move((old game).board, (old game).turn)
  claim game.follows(old game, result)

  // The mouse never misses a win, even on its last turn, and the hunter never ends the game.
  claim every at: Knot, cord: Cord {
    if (old game).turn == :mouse and is_freeing((old game).board, :gnaw(at, cord)) {
      game.outcome() == :escaped
    }
  }

  claim if (old game).turn == :hunter and (old game).outcome() is none { game.outcome() is none }

  // The hunter never loses to the mouse's next move, whatever it is, when he needn't have.
  claim every saving: Move, reply: Move {
    if (old game).turn == :hunter and holds((old game).board, saving) and may_make(:mouse, reply) {
      not is_freeing(game.board, reply)
    }
  }

  move = choose_move(game.board, game.turn)
  game.play(move) catch _ { panic("the computer only chooses legal moves") }
  prove every reply: Move {
    if (old game).turn == :hunter and holds((old game).board, move) and may_make(:mouse, reply) {
      not is_freeing(game.board, reply)
    }
  } by {
    holding_outlasts_any_reply((old game).board, move, reply)
  }

  move
}

pub fn choose_move(board: Board, side: Side) -> Move {
  claim terminates
  claim never panics except ["deep recursion"]
  claim is_sensible(board, side, result)

  // If any bite would free the lion, the mouse takes one that does.
  claim every at: Knot, cord: Cord {
    if side == :mouse and is_freeing(board, :gnaw(at, cord)) {
      result is :gnaw(_, _) and is_freeing(board, result)
    }
  }

  // Failing that, if any bite is sure, it takes one that is.
  claim every at: Knot, cord: Cord {
    if side == :mouse and is_sure(board, :gnaw(at, cord)) {
      is_freeing(board, result) or is_sure(board, result)
    }
  }

  // It only leaves its usual move if that's neither, and then for the first sure bite.
  claim if side == :mouse and result != avoid_cutting_off(board, plan(board, side)) {
    not is_freeing(board, avoid_cutting_off(board, plan(board, side)))
      and not is_sure(board, avoid_cutting_off(board, plan(board, side)))
      and is_first_sure(board, result)
  }

  // The mouse never throws the game away by cutting itself off where no bite matters.
  claim if side == :mouse and board.after(result).is_cut_off() {
    board.is_cut_off() or is_freeing(board, result)
  }

  // If any move of the hunter's holds, he makes one that does.
  claim every move: Move {
    if side == :hunter and holds(board, move) { holds(board, result) }
  }

  // He only leaves the search's move if it doesn't hold, and then for the strongest that does.
  claim if side == :hunter and result != plan(board, side) {
    not holds(board, plan(board, side)) and is_best_holding(board, result)
  }

  planned = plan(board, side)
  if side == :hunter {
    // The search weighs only a few mends, so it can miss those that hold.
    if is_holding(board, planned) { return planned }
    return best_holding_move(board) else planned
  }

  // It weighs only a few bites too, so it can miss those that are sure.
  usual = avoid_cutting_off(board, planned)
  if is_freeing(board, usual) or is_sure_bite(board, usual) { return usual }
  sure = first_sure_bite(board) else return usual
  proof sure_bite_never_cuts_off(board, sure)
  sure
}

fn plan(board: Board, side: Side) -> Move {
  plies = if side == :mouse { mouse_plies } else { hunter_plies }
  if side == :mouse and freeing_bite(board) is some(bite) { return bite }
  search(board, side, plies, -F64.infinity(), F64.infinity()).move
}

// The search doesn't see that a mouse that's cut off has lost.
fn avoid_cutting_off(board: Board, planned: Move) -> Move {
  proved require board.refusal(planned) is none

  if not cuts_off(board, planned) { return planned }
  mouse_choices(board).first_where(choice => not cuts_off(board, choice.move))?.move else :pass
}

fn cuts_off(board: Board, move: Move) -> Bool {
  proved require board.refusal(move) is none

  board.after(move).is_cut_off() and not board.is_cut_off() and not is_freeing(board, move)
}

// The move is legal, and if it's the hunter's, it doesn't let a held lion go.
pub spec fn is_sensible(board: Board, side: Side, move: Move) -> Bool {
  may_make(side, move)
    and board.is_legal(move)
    and (side == :mouse or board.is_lion_free() or not board.after(move).is_lion_free())
}

pub fn is_freeing(board: Board, move: Move) -> Bool {
  // The search and its claims both call this, so they'd agree even if it missed a move.
  claim result
    == (board.is_legal(move) and any cut: Cut {
      frees_lion(board.net.roles, cut) and cut_cost(board.after(move).net, cut) < board.strength
    })

  board.refusal(move) is none and board.after(move).is_lion_free()
}

// The hunter may make the move, the lion is still held after it, and no bite then frees him.
pub spec fn holds(board: Board, move: Move) -> Bool {
  opaque

  may_make(:hunter, move)
    and board.is_legal(move)
    and not board.after(move).is_lion_free()
    and every at: Knot, cord: Cord { not is_freeing(board.after(move), :gnaw(at, cord)) }
}

// The move is a legal bite that doesn't free the lion, but no move of the hunter's then holds.
pub spec fn is_sure(board: Board, move: Move) -> Bool {
  move is :gnaw(_, _)
    and board.is_legal(move)
    and not board.after(move).is_lion_free()
    and every reply: Move { not holds(board.after(move), reply) }
}

// `holds` only speaks of bites, but a run or a pass leaves the net as it was.
proof fn holding_outlasts_any_reply(board: Board, move: Move, reply: Move) {
  require may_make(:mouse, reply)
  claim if holds(board, move) { not is_freeing(board.after(move), reply) }

  if not holds(board, move) { return }
  spec next = board.after(move)
  prove if reply is not :gnaw(_, _) and next.is_legal(reply) { next.after(reply).net == next.net }
}

spec fn is_best_holding(board: Board, best: Move) -> Bool {
  holds(board, best) and every move: Move {
    if holds(board, move) { strands_after(board, move) <= strands_after(board, best) }
  }
}

spec fn strands_after(board: Board, move: Move) -> Int {
  if board.is_legal(move) { seam.weakest(board.after(move).net).strands } else { 0 }
}

fn is_holding(board: Board, move: Move) -> Bool {
  proved require may_make(:hunter, move), board.refusal(move) is none
  claim result == holds(board, move)

  next = board.after(move)
  not next.is_lion_free() and freeing_bite(next) is none
}

// Of the moves that hold, returns the first that leaves the most strands in the weakest seam.
fn best_holding_move(board: Board) -> Move? {
  claim if result is some(best) {
    is_best_holding(board, best)
  } else {
    every move: Move { not holds(board, move) }
  }

  var best: Move? = none, best_strands = 0

  // A bite that beats one move beats most, and trying it first saves trying all the others.
  var threats = List<Move>()
  moves = hunter_moves()
  for index, move in moves {
    invariant every bite in threats { may_make(:mouse, bite) }
    invariant if best is some(kept) {
      holds(board, kept) and best_strands == strands_after(board, kept)
    }

    invariant every tried in moves[..index] {
      if holds(board, tried) {
        best is not none and strands_after(board, tried) <= best_strands
      }
    }

    if board.refusal(move) is not none { continue }
    next = board.after(move)
    if threats.any(bite => is_freeing(next, bite)) {
      prove every bite in threats {
        if is_freeing(next, bite) { not holds(board, move) }
      } by {
        holding_outlasts_any_reply(board, move, bite)
      }

      continue
    }

    strands = seam.weakest(next.net).strands
    if strands < board.strength or (best is not none and strands <= best_strands) { continue }
    if freeing_bite(next) is some(bite) {
      proof holding_outlasts_any_reply(board, move, bite)
      threats.push(bite)
      continue
    }

    best = move
    best_strands = strands
  }

  // No move that holds was left untried.
  prove every move: Move {
    if holds(board, move) { moves.has(move) }
  }

  best
}

// Returns a pass, and then every mend in alphabetical order, whether or not it's legal.
fn hunter_moves() -> List<Move> {
  claim every move in result { may_make(:hunter, move) }
  claim result.has(:pass) and every from: Cord, to: Cord { result.has(:mend(from, to)) }

  cords = grid.cords_by_name()
  var moves: List<Move> = [:pass]
  for index, from in cords {
    invariant every done in cords[..index] {
      every to: Cord { moves.has(:mend(done, to)) }
    }

    moves += cords.map(to => Move.mend(from, to))
  }

  moves
}

// A hint spells a bite as two knots, and knots are numbered in alphabetical order.
spec fn is_first_sure(board: Board, first: Move) -> Bool {
  first is :gnaw(first_at, first_cord) and is_sure(board, first) and every at: Knot, cord: Cord {
    if is_sure(board, :gnaw(at, cord)) {
      first_at < at or (first_at == at and grid.far_end(first_cord, at) <= grid.far_end(cord, at))
    }
  }
}

// If the mouse were cut off, the hunter could hold by passing.
proof fn sure_bite_never_cuts_off(board: Board, bite: Move) {
  require is_sure(board, bite)
  claim not board.after(bite).is_cut_off()

  spec next = board.after(bite)
  if not next.is_cut_off() { return }
  prove every at: Knot, cord: Cord { not is_freeing(next, :gnaw(at, cord)) } by {
    next.cut_off_bite_is_harmless(at, cord)
  }

  prove holds(next, :pass)
}

fn first_sure_bite(board: Board) -> Move? {
  claim if result is some(bite) {
    is_first_sure(board, bite)
  } else {
    every at: Knot, cord: Cord { not is_sure(board, :gnaw(at, cord)) }
  }

  for at in 0..knot_count {
    invariant every tried: Knot, cord: Cord {
      tried >= at or not is_sure(board, :gnaw(tried, cord))
    }

    for toward in 0..knot_count {
      invariant every cord: Cord {
        grid.far_end(cord, at) >= toward or not is_sure(board, :gnaw(at, cord))
      }

      cord = grid.cord_between(at, toward) else continue
      if is_sure_bite(board, :gnaw(at, cord)) { return :gnaw(at, cord) }
    }
  }

  none
}

fn is_sure_bite(board: Board, move: Move) -> Bool {
  claim result == is_sure(board, move)

  if move is not :gnaw(_, _) or board.refusal(move) is not none { return false }
  next = board.after(move)
  not next.is_lion_free() and not can_hold(next)
}

fn can_hold(board: Board) -> Bool {
  claim result == any move: Move { holds(board, move) }

  // Trying every mend is slow, and a pass or one of the most promising mends usually holds.
  is_holding(board, :pass)
    or hunter_choices(board).any(choice => is_holding(board, choice.move))
    or best_holding_move(board) is not none
}

fn freeing_bite(board: Board) -> Move? {
  claim if result is some(bite) {
    bite is :gnaw(_, _) and is_freeing(board, bite)
  } else {
    every at: Knot, cord: Cord { not is_freeing(board, :gnaw(at, cord)) }
  }

  // One bite can't free the lion while every seam has a strand to spare.
  if seam.weakest(board.net).strands > board.strength {
    prove every at: Knot, cord: Cord { not is_freeing(board, :gnaw(at, cord)) } by {
      board.bite_weakens_seams_by_one(at, cord)
    }

    return none
  }

  for cord in 0..cord_count {
    invariant every at: Knot, tried: Cord {
      tried >= cord or not is_freeing(board, :gnaw(at, tried))
    }

    for bite in bites_of(cord) {
      if is_freeing(board, bite) { return bite }
    }
  }

  none
}

fn bites_of(cord: Cord) -> [Move; 2] {
  [:gnaw(grid.ends(cord).first, cord), :gnaw(grid.ends(cord).second, cord)]
}

// Scores at or below `floor`, or at or above `ceiling`, are only bounds.
fn search(board: Board, side: Side, plies: Int, floor: F64, ceiling: F64) -> Choice {
  proved require plies >= 1
  claim is_sensible(board, side, result.move)

  if side == :mouse and freeing_bite(board) is some(bite) {
    return Choice { move: bite, score: escape_score + F64(plies) }  // Sooner is better.
  }

  choices = if side == :mouse { mouse_choices(board) } else { hunter_choices(board) }
  if plies == 1 { return choices[0] }

  var best = Choice { move: :pass, score: -F64.infinity() }
  for choice in choices {
    next = board.after(choice.move)
    score = -search(next, side.other(), plies - 1, -ceiling, -max(floor, best.score)).score
    if score > best.score { best = Choice { move: choice.move, score } }
    if best.score >= ceiling { break }
  }

  best
}

fn mouse_choices(board: Board) -> List<Choice> {
  claim not result.is_empty()
  claim every choice in result { is_sensible(board, :mouse, choice.move) }

  var choices = List<Choice>()
  for cord in 0..cord_count {
    invariant every choice in choices { is_sensible(board, :mouse, choice.move) }

    for bite in bites_of(cord) {
      if board.refusal(bite) is none { choices.push(rate(board, :mouse, bite)) }
    }
  }

  if choices.is_empty() { choices.push(rate(board, :mouse, :pass)) }
  best_of(choices, bites_searched)
}

// There are thousands of mends, so this pairs the cords that most need a strand with those that can
// best spare one.
fn hunter_choices(board: Board) -> List<Choice> {
  claim not result.is_empty()
  claim every choice in result { is_sensible(board, :hunter, choice.move) }

  needy = best_cords(board.net, 1, cords_to_thicken, cord => board.refusal_to_thicken(cord) is none)
  spare = best_cords(board.net, -1, cords_to_borrow, cord => board.refusal_to_borrow(cord) is none)
  var choices: List<Choice> = [rate(board, :hunter, :pass)]
  for to in needy {
    invariant every choice in choices { is_sensible(board, :hunter, choice.move) }

    for from in spare {
      mend: Move = :mend(from, to)
      if board.refusal(mend) is not none or is_freeing(board, mend) { continue }
      choices.push(rate(board, :hunter, mend))
    }
  }

  best_of(choices, mends_searched)
}

fn rate(board: Board, side: Side, move: Move) -> Choice {
  proved require board.refusal(move) is none
  claim result.move == move

  soundness = estimate.soundness(board.after(move).net)
  Choice { move, score: if side == :hunter { soundness } else { -soundness } }
}

// Returns the cords that leave the soundest net when their strands change by that much.
fn best_cords(net: Net, change: Int, count: Size, is_allowed: fn(Cord) -> Bool) -> List<Cord> {
  proved require every cord: Cord {
    if is_allowed(cord) { 0 <= net.strands[cord] + change <= max_strands }
  }

  var scored = List<(Cord, F64)>()
  for cord in 0..cord_count {
    if not is_allowed(cord) { continue }
    var changed = net
    changed.strands[cord] += change
    scored.push((cord, estimate.soundness(changed)))
  }

  scored.sort_by(((_, score)) => -score)
  scored.first_items(count).map(((cord, _)) => cord)
}

fn best_of(take choices: List<Choice>, count: Size) -> List<Choice> {
  claim every kept in result {
    any choice in old choices { choice.move == kept.move }
  }

  choices.sort_by(choice => -choice.score)
  choices.truncate(count)
  choices
}
