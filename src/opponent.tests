import ./command
import ./game { Game }
import ./grid { cord_count, knot_count }
import ./opponent/freeing { bites_of, freeing_bite }
import ./opponent/holding {
  can_hold_by_trying_all, holding_move_by_ranking, holds_against_every_bite,
}
import ./samples {
  cheapest_cut_by_columns, cord, even_net, knot, ragged_net, reach_by_spreading, woven,
}
import ./seam
import ./setup

test "the mouse runs to the one cord that frees the lion" {
  var sample = even_net(4)
  for name in ["c3-d3", "d2-d3", "d3-d4"] { sample.strands[cord(name)] = 0 }
  board = Board { net: sample, strength: 4, mouse: knot("g3") }
  expect choose_move(board, :mouse) == :gnaw(knot("e3"), cord("d3-e3"))
}

test "the hunter thickens the seam that the mouse is about to bite through" {
  board = Board { net: even_net(2), strength: 8, mouse: knot("b3") }
  expect freeing_bite(board) is not none
  expect freeing_bite(board.after(choose_move(board, :hunter))) is none
}

test "both sides pass when there's nothing to do" {
  expect choose_move(Board { net: even_net(0), strength: 0, mouse: 0 }, :mouse) == :pass
  expect choose_move(Board { net: even_net(1), strength: 4, mouse: 0 }, :hunter) == :pass
}

test "the mouse frees the lion whenever the slow model finds a bite that does" {
  var chances = 0
  for seed in 0..20 {
    start = woven(u64(seed))
    spare = if seed < 15 { 0 } else { 1 }
    board = Board { ..start, strength: seam.weakest(start.net).strands - spare, mouse: seed }
    var can_free = false
    for bitten in 0..cord_count {
      for bite in bites_of(bitten) {
        if board.refusal(bite) is not none { continue }
        if cheapest_cut_by_columns(board.after(bite).net) < board.strength { can_free = true }
      }
    }

    chosen = board.after(choose_move(board, :mouse))
    expect (cheapest_cut_by_columns(chosen.net) < board.strength) == can_free
    if can_free { chances += 1 }
  }

  expect 0 < chances < 20
}

// The models say which bites are legal and what they do, so this doesn't take the board's word.
test "from every knot, the mouse takes a freeing bite if one is in reach" {
  set_time_limit(120s)
  sample = ragged_net(u32(each(0..4)))
  strength = cheapest_cut_by_columns(sample)
  var freeing = List<Move>(), chances = 0
  for bitten, strands in sample.strands {
    if strands == 0 { continue }
    var thinned = copy sample
    thinned.strands[bitten] -= 1
    if cheapest_cut_by_columns(thinned) >= strength { continue }
    for at in [grid.ends(bitten).first, grid.ends(bitten).second] {
      freeing.push(:gnaw(at, bitten))
    }
  }

  for mouse in 0..grid.knot_count {
    reached = reach_by_spreading(sample, mouse)
    in_reach = freeing.filter(bite => bite is :gnaw(at, _) and reached[at])
    var game = Game.new(Board { net: sample, strength, mouse }, 1)
    move = make_move(edit game)
    if in_reach.is_empty() {
      expect game.outcome() == :held
    } else {
      expect in_reach.has(move) and game.outcome() == :escaped
      chances += 1
    }
  }

  expect 0 < chances < grid.knot_count
}

// Returns the boards that one side faces in a game, once the hunter has let the mouse get a bite
// from winning.
fn boards_under_threat(seed: u64, side: Side) -> List<Board> {
  var game = Game.new(woven(seed), 20), boards = List<Board>(), is_roused = false
  while game.outcome() is none {
    if game.turn == :hunter and not is_roused and freeing_bite(game.board) is none {
      game.play(:pass)
      continue
    }

    if game.turn == :hunter { is_roused = true }
    if is_roused and game.turn == side { boards.push(game.board) }
    _ = make_move(edit game)
  }

  boards
}

test "the hunter keeps his plan, unless it fails and the slow model finds a move that holds" {
  set_time_limit(120s)
  var kept = 0, saved = 0, lost = 0

  // Few games have a plan that needs saving, and these seeds were picked for having one.
  for seed in [13, 82, 101, 200, 254, 279, 370] {
    for board in boards_under_threat(u64(seed), :hunter) {
      planned = search.plan(board, :hunter)
      chosen = choose_move(board, :hunter)
      if holds_against_every_bite(board, planned) {
        expect chosen == planned
        kept += 1
      } else if holding_move_by_ranking(board) is some(best) {
        expect chosen == best
        saved += 1
      } else {
        expect chosen == planned
        lost += 1
      }
    }
  }

  expect kept > 0 and saved > 0 and lost > 0
}

fn bites_as_spelled() -> List<Move> {
  var bites = List<Move>()
  for bitten in 0..cord_count { bites.extend(bites_of(bitten)) }
  bites.sorted_by(bite => command.spell(bite))
}

fn is_sure_by_trying_all(board: Board, bite: Move) -> Bool {
  if bite is not :gnaw(_, _) or board.refusal(bite) is not none { return false }
  next = board.after(bite)
  not next.is_lion_free() and not can_hold_by_trying_all(next)
}

test "the mouse keeps its usual move, unless the slow model finds that only others are sure" {
  set_time_limit(120s)
  var kept = 0, changed = 0, unsure = 0

  // The search seldom misses a sure bite, and the last two seeds were picked because it does.
  for seed in [13, 87, 145] {
    for board in boards_under_threat(u64(seed), :mouse) {
      usual = usual_mouse_move(board)
      chosen = choose_move(board, :mouse)
      if is_freeing(board, usual) {
        expect chosen == usual
      } else if is_sure_by_trying_all(board, usual) {
        expect chosen == usual
        kept += 1
      } else if bites_as_spelled().first_where(bite => is_sure_by_trying_all(board, bite))
          is some(first) {
        expect chosen == first
        changed += 1
      } else {
        expect chosen == usual
        unsure += 1
      }
    }
  }

  expect kept > 0 and changed > 0 and unsure > 0
}

fn board_after_ten_hints(seed: u64) -> Board {
  var game = setup.new_game(seed, :mouse, :level(:hard))
  for _ in 0..20 { _ = make_move(edit game) }
  game.board
}

test "a usual move that's sure is kept, though other sure bites come before it" {
  set_time_limit(120s)
  board = board_after_ten_hints(1)
  sure = bites_as_spelled().filter(bite => is_sure_bite(board, bite))
  expect sure.size == 11 and command.spell(sure[0]) == "c4 b4"
  expect first_sure_bite(board) == sure[0]
  expect command.spell(choose_move(board, :mouse)) == "e3 f3"
}

test "a rehearsal takes a sure bite, and so brings the dawn forward" {
  expect setup.new_game(17, :mouse, :level(:hard)).mouse_turns_left == 12
  expect command.spell(choose_move(board_after_ten_hints(17), :mouse)) == "c3 c2"
}

test "knots are numbered in alphabetical order" {
  expect List.filled_by(knot_count, at => grid.knot_name(at)).is_sorted()
}

// Returns how many turns the mouse takes to free the lion, or 20 if it can't in that many.
fn turns_taken(seed: u64, player: fn(Board, Side) -> Move) -> Int {
  var game = Game.new(woven(seed), 20)
  while game.outcome() is none { game.play(player(game.board, game.turn)) }
  20 - game.mouse_turns_left
}

fn total_turns(mouse_looks_ahead: Bool, hunter_looks_ahead: Bool) -> Int {
  var total = 0
  for seed in 0..8 {
    total += turns_taken(u64(seed), (board, side) => {
      looks_ahead = if side == :mouse { mouse_looks_ahead } else { hunter_looks_ahead }
      if looks_ahead { return choose_move(board, side) }
      search.look_ahead(board, side, 1, -F64.infinity(), F64.infinity()).move
    })
  }

  total
}

test "looking ahead helps each side" {
  set_time_limit(120s)
  both = total_turns(true, true)
  expect total_turns(true, false) < both < total_turns(false, true)
}
