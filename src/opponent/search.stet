// Looks ahead, by an alpha-beta search over each side's most promising moves.
import ../board { Board, Move }
import ../game { Side, may_make }
import ../grid { Cord, cord_count }
import ../net { Net, max_strands }
import ./estimate
import ./freeing { bites_of, freeing_bite, is_freeing }

// Both searches end on a move by the mouse, so that they see the bite that follows a mend.
const mouse_plies = 3
const hunter_plies = 4

const bites_searched = 8
const mends_searched = 5
const cords_to_thicken = 4
const cords_to_borrow = 2

// This outweighs the soundness of any net.
const escape_score = 1000.0

// A higher score is better for the side that makes the move.
pub data Choice { move: Move, score: F64 }

// The move is legal, and if it's the hunter's, it doesn't let a held lion go.
pub spec fn is_sensible(board: Board, side: Side, move: Move) -> Bool {
  may_make(side, move)
    and board.is_legal(move)
    and (side == :mouse or board.is_lion_free() or not board.after(move).is_lion_free())
}

pub fn plan(board: Board, side: Side) -> Move {
  plies = if side == :mouse { mouse_plies } else { hunter_plies }
  if side == :mouse and freeing_bite(board) is some(bite) { return bite }
  look_ahead(board, side, plies, -F64.infinity(), F64.infinity()).move
}

// Scores at or below `floor`, or at or above `ceiling`, are only bounds.
pub fn look_ahead(board: Board, side: Side, plies: Int, floor: F64, ceiling: F64) -> Choice {
  proved require plies >= 1
  claim is_sensible(board, side, result.move)

  if side == :mouse and freeing_bite(board) is some(bite) {
    return Choice { move: bite, score: escape_score + F64(plies) }  // Sooner is better.
  }

  choices = if side == :mouse { mouse_choices(board) } else { hunter_choices(board) }
  if plies == 1 { return choices[0] }

  var best = Choice { move: :pass, score: -F64.infinity() }
  for choice in choices {
    next = board.after(choice.move)
    score = -look_ahead(next, side.other(), plies - 1, -ceiling, -max(floor, best.score)).score
    if score > best.score { best = Choice { move: choice.move, score } }
    if best.score >= ceiling { break }
  }

  best
}

// Returns the most promising bites, best first, or a pass if the mouse can't bite.
pub fn mouse_choices(board: Board) -> List<Choice> {
  claim not result.is_empty()
  claim every choice in result { is_sensible(board, :mouse, choice.move) }

  var choices = List<Choice>()
  for cord in 0..cord_count {
    invariant every choice in choices { is_sensible(board, :mouse, choice.move) }

    for bite in bites_of(cord) {
      if board.refusal(bite) is none { choices.push(rate(board, :mouse, bite)) }
    }
  }

  if choices.is_empty() { choices.push(rate(board, :mouse, :pass)) }
  best_of(choices, bites_searched)
}

// There are thousands of mends, so this pairs the cords that most need a strand with those that can
// best spare one.
pub fn hunter_choices(board: Board) -> List<Choice> {
  claim not result.is_empty()
  claim every choice in result { is_sensible(board, :hunter, choice.move) }

  needy = best_cords(board.net, 1, cords_to_thicken, cord => board.refusal_to_thicken(cord) is none)
  spare = best_cords(board.net, -1, cords_to_borrow, cord => board.refusal_to_borrow(cord) is none)
  var choices: List<Choice> = [rate(board, :hunter, :pass)]
  for to in needy {
    invariant every choice in choices { is_sensible(board, :hunter, choice.move) }

    for from in spare {
      mend: Move = :mend(from, to)
      if board.refusal(mend) is not none or is_freeing(board, mend) { continue }
      choices.push(rate(board, :hunter, mend))
    }
  }

  best_of(choices, mends_searched)
}

fn rate(board: Board, side: Side, move: Move) -> Choice {
  proved require board.refusal(move) is none
  claim result.move == move

  soundness = estimate.soundness(board.after(move).net)
  Choice { move, score: if side == :hunter { soundness } else { -soundness } }
}

// Returns the cords that leave the soundest net when their strands change by that much.
fn best_cords(net: Net, change: Int, count: Size, is_allowed: fn(Cord) -> Bool) -> List<Cord> {
  proved require every cord: Cord {
    if is_allowed(cord) { 0 <= net.strands[cord] + change <= max_strands }
  }

  var scored = List<(Cord, F64)>()
  for cord in 0..cord_count {
    if not is_allowed(cord) { continue }
    var changed = net
    changed.strands[cord] += change
    scored.push((cord, estimate.soundness(changed)))
  }

  scored.sort_by(((_, score)) => -score)
  scored.first_items(count).map(((cord, _)) => cord)
}

fn best_of(take choices: List<Choice>, count: Size) -> List<Choice> {
  claim every kept in result {
    any choice in old choices { choice.move == kept.move }
  }

  choices.sort_by(choice => -choice.score)
  choices.truncate(count)
  choices
}
