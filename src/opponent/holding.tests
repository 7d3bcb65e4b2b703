import ../command
import ../grid { cord_count }
import ../net { max_strands }
import ../samples { cord, even_net, knot, ragged_net }

pub fn holds_against_every_bite(board: Board, move: Move) -> Bool {
  next = board.after(move)
  if next.is_lion_free() { return false }
  for at in 0..grid.knot_count {
    for bitten in grid.cords_at(at) {
      bite: Move = :gnaw(at, bitten)
      if next.refusal(bite) is none and next.after(bite).is_lion_free() { return false }
    }
  }

  true
}

// A slow model, which tries every bite after every move of the hunter's.
pub fn can_hold_by_trying_all(board: Board) -> Bool {
  hunter_moves().any(move => board.refusal(move) is none and holds_against_every_bite(board, move))
}

// A slow model, which ranks all of the hunter's moves and returns the first that holds.
pub fn holding_move_by_ranking(board: Board) -> Move? {
  var moves: List<Move> = [:pass]
  for from in 0..cord_count {
    for to in 0..cord_count { moves.push(:mend(from, to)) }
  }

  moves.retain(move => board.refusal(move) is none)
  moves.sort_by(move => {
    (-seam.weakest(board.after(move).net).strands, move != :pass, command.spell(move))
  })

  moves.first_where(move => holds_against_every_bite(board, move))
}

test "the hunter's moves are listed with a pass first, and then as hints would be sorted" {
  spelled = hunter_moves().map(move => command.spell(move))
  expect spelled[0] == "pass" and spelled[1..].is_sorted()
  expect Set.of(spelled).size == spelled.size == 1 + 58 * 58
}

// With less than nothing to spare, only a mend can hold the lion at all.
type Spare = Int where -1 <= it <= 1

// The search seldom needs rescuing, so this asks for the rescue in every position.
test "the best move that holds is the slow model's" (seed: u32, mouse: Knot, spare: Spare) {
  set_time_limit(120s)
  sample = ragged_net(seed)
  board = Board { net: sample, strength: seam.weakest(sample).strands - spare, mouse }
  expect best_holding_move(board) == holding_move_by_ranking(board)
}

test "a pass comes before a mend that's only as good, and after one that's better" {
  thick = Board { net: even_net(3), strength: 12, mouse: knot("a1") }
  expect best_holding_move(thick) == :mend(cord("a2-a3"), cord("c3-d3"))

  // The cords at the lion are all full, so no mend can strengthen his seam.
  var full = copy thick
  for around in grid.cords_at(knot("d3")) { full.net.strands[around] = max_strands }
  expect best_holding_move(full) == :pass
}
