// Nets and slow models for the tests to share.
import random
import ./board { Board }
import ./game { Game, Side }
import ./grid { Cord, Knot }
import ./net { Net, Strands }
import ./opponent
import ./weave

pub fn knot(name: Str) -> Knot { grid.knot_named(name) else panic("no knot is called {name}") }

pub fn cord(name: Str) -> Cord {
  grid.cord_between(knot(name[..2]), knot(name[3..])) else panic("no cord is called {name}")
}

// The lion is under d3, and there's a stake at each corner.
pub fn even_net(strands: Strands) -> Net {
  var sample = Net { strands: [strands; grid.cord_count], roles: [:plain; grid.knot_count] }
  sample.roles[knot("d3")] = :lion
  for name in ["a1", "a5", "g1", "g5"] { sample.roles[knot(name)] = :stake }
  sample
}

// The lion and the stakes are as in `even_net`, and about one cord in five is a hole.
pub fn ragged_net(seed: u32) -> Net {
  var rng = random.new(seed), sample = even_net(0)
  for edit strands in sample.strands { strands = rng.between(0, 4) }
  sample
}

// The first net that the seed weaves, whether or not it would make a close game.
pub fn woven(seed: u64) -> Board {
  var rng = random.new(seed)
  weave.new_board(edit rng)
}

// The program's own way of following the hints is checked against this, so keep the two apart.
pub fn played_out(take game: Game) -> Game {
  while game.outcome() is none { game.play(opponent.choose_move(game.board, game.turn)) }
  game
}

pub fn is_won_by_hints(game: Game, player: Side) -> Bool {
  played_out(game).board.is_lion_free() == (player == :mouse)
}

// Says of each knot whether the mouse can get there, by spreading along every cord that many times.
pub fn reach_by_spreading(sample: Net, mouse: Knot, steps: Int = 2) -> [Bool; grid.knot_count] {
  var reached = [false; grid.knot_count]
  reached[mouse] = true
  for _ in 0..steps {
    earlier = reached
    for path, strands in sample.strands {
      ends = grid.ends(path)
      if strands > 0 and (earlier[ends.first] or earlier[ends.second]) {
        reached[ends.first] = true
        reached[ends.second] = true
      }
    }
  }

  reached
}

// Finds the cost of the cheapest cut with no flows, by trying every way to split each column.
pub fn cheapest_cut_by_columns(sample: Net) -> Int {
  var costs: List<Int?> = List.filled(32, 0)
  for column in 0..7 {
    costs = List.filled_by(32, split => cheapest_up_to(sample, column, split, costs))
  }

  costs.filter_map(cost => cost).min() else panic("some cut parts the lion from the stakes")
}

fn cheapest_up_to(sample: Net, column: Int, split: Int, earlier_costs: [Int?]) -> Int? {
  var within = 0, from_left = [0; 5]
  for row in 0..5 {
    here = grid.knot_at(column, row)
    with_lion = has_row(split, row)
    if sample.roles[here] == (if with_lion { :stake } else { :lion }) { return none }
    if row > 0 and with_lion != has_row(split, row - 1) {
      within += between(sample, here - 1, here)
    }

    if column > 0 { from_left[row] = between(sample, here - 5, here) }
  }

  var totals = List<Int>()
  for left, earlier in earlier_costs {
    var total = within + (earlier else continue)
    for row in 0..5 {
      if has_row(left, row) != has_row(split, row) { total += from_left[row] }
    }

    totals.push(total)
  }

  totals.min()
}

fn has_row(split: Int, row: Int) -> Bool { (split >> row) & 1 == 1 }

fn between(sample: Net, one: Knot, other: Knot) -> Int {
  sample.strands[grid.cord_between(one, other) else panic("the knots are neighbors")]
}
