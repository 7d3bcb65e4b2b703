// Turns a seed into a close game.
//
// Some nets last twice as long as others, so no one length of night suits them all. The computer
// rehearses each net against itself, and dawn is set by how long that took.
import random
import ./board { Board }
import ./game { Game, Side }
import ./opponent
import ./weave

// A net that lasts for fewer turns or more is thrown away.
const shortest_rehearsal = 10
const longest_rehearsal = 14

// How many turns the player may do worse than the computer did in the rehearsal, and still win.
pub table Level | mouse_grace: Int | hunter_grace: Int {
  easy          | 5                | 3
  normal        | 2                | 1
  hard          | 0                | 0
}

pub fn new_game(seed: u64, player: Side, level: Level) -> Game {
  // Nobody has won or lost before the first move.
  claim result.outcome() is none

  var rng = random.new(seed)
  loop {
    board = weave.new_board(edit rng)
    turns = rehearse(board) else continue
    if turns < shortest_rehearsal { continue }
    night = match player {
      :mouse => turns + level.mouse_grace
      :hunter => turns - 1 - level.hunter_grace
    }

    return Game.new(board, night)
  }
}

// Returns the turn on which the lion gets free, or none if that takes too long.
fn rehearse(board: Board) -> Int? {
  var game = Game.new(board, longest_rehearsal)
  while game.outcome() is none { _ = opponent.take_turn(edit game) }
  if game.outcome() == :escaped { longest_rehearsal - game.mouse_turns_left } else { none }
}
