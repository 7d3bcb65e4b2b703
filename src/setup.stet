// Turns a seed into a close game.
//
// Some nets last twice as long as others, so no one length of night suits them all. The computer
// rehearses each net against itself, and how long that took sets the dawn, or limits the player's
// choice of one.
import random
import ./board { Board }
import ./game { Game, Side }
import ./hints { forecast, hints_win }
import ./opponent
import ./weave

// A net that lasts for fewer turns or more is thrown away.
const shortest_rehearsal = 10
const longest_rehearsal = 14

pub const shortest_night = 2
pub const longest_night = 25

// How many turns the mouse has before dawn.
pub type Turns = Int where shortest_night <= it <= longest_night

// How the player chose the length of the night.
pub type Night = level(Level) | turns(Turns)

// The nights that the hints would win on the seed's net, or on some net if there's no seed.
pub data WinnableNights { seed: u64?, player: Side, shortest: Turns, longest: Turns }

// The hints would lose the night that was asked for.
pub data NightRefused { winnable: WinnableNights }

// How many turns the player may do worse than the computer did in the rehearsal, and still win.
pub table Level | mouse_grace: Int | hunter_grace: Int {
  easy          | 5                | 3
  normal        | 2                | 1
  hard          | 0                | 0
}

pub fn new_game(seed: u64, player: Side, night: Night) -> Game {
  // Nobody has won or lost before the first move, which is the mouse's.
  claim if succeeds { result.outcome() is none and result.turn == :mouse }

  // A player who moves as the computer would is going to win.
  claim if succeeds { hints_win(result, player) }

  // A level is never refused.
  claim if night is :level(_) { succeeds }

  // A number of turns is given exactly as it was asked for, unless the hints would lose.
  claim if night is :turns(turns) {
    succeeds == hints_win_night(seed, player, turns)
      and if succeeds { result.mouse_turns_left == turns }
  }

  // A refusal offers every night that the hints would win, and no other.
  claim if fails NightRefused { winnable } {
    every turns: Turns {
      (winnable.shortest <= turns <= winnable.longest) == hints_win_night(seed, player, turns)
    }
  }

  (board, freed_on) = find_close_board(seed)
  match night {
    :level(level) if player == :mouse => Game.new(board, freed_on + level.mouse_grace)
    :level(level) => Game.new(board, freed_on - 1 - level.hunter_grace)
    :turns(turns) => {
      check_winnable(turns, nights_from_rehearsal(seed, player, freed_on))
      Game.new(board, turns)
    }
  }
}

spec fn hints_win_night(seed: u64, player: Side, turns: Turns) -> Bool {
  hints_win(Game.new(find_close_board(seed).0, turns), player)
}

pub fn check_any_net_suits(player: Side, night: Night) {
  // It only refuses a night that the hints would lose on every seed.
  claim if fails {
    night is :turns(turns) and every seed: u64 {
      if find_close_board(seed) returns _ { not hints_win_night(seed, player, turns) }
    }
  }

  :turns(turns) = night else return
  check_winnable(turns, nights_on_any_net(player))
}

// With a seed, this takes as long as setting up its game.
pub fn winnable_nights(seed: u64?, player: Side) -> WinnableNights {
  claim result.seed == seed and result.player == player
  claim if seed is some(given) {
    every turns: Turns {
      (result.shortest <= turns <= result.longest) == hints_win_night(given, player, turns)
    }
  }

  given = seed else return nights_on_any_net(player)
  (_, freed_on) = find_close_board(given)
  nights_from_rehearsal(seed, player, freed_on)
}

fn nights_on_any_net(player: Side) -> WinnableNights {
  kindest = if player == :mouse { shortest_rehearsal } else { longest_rehearsal }
  nights_from_rehearsal(none, player, kindest)
}

// `freed_on` is the turn on which the lion got free in the net's rehearsal.
fn nights_from_rehearsal(seed: u64?, player: Side, freed_on: Int) -> WinnableNights {
  (shortest, longest) = match player {
    :mouse => (freed_on, longest_night)
    :hunter => (shortest_night, freed_on - 1)
  }

  WinnableNights { seed, player, shortest, longest }
}

fn check_winnable(turns: Turns, winnable: WinnableNights) {
  if turns < winnable.shortest or turns > winnable.longest { fail NightRefused { winnable } }
}

pub proof fn only_the_seed_decides_the_net(seed: u64, player: Side, night: Night) {
  claim if new_game(seed, player, night) returns game {
    if new_game(seed, :mouse, :level(:hard)) returns other { game.board == other.board }
  }
}

// Returns the board, and the turn on which the lion got free in its rehearsal.
fn find_close_board(seed: u64) -> (Board, Int) {
  claim shortest_rehearsal <= result.1 <= longest_rehearsal
  claim every night: Size {
    forecast(result.0, :mouse, night) == if night >= result.1 { :escaped } else { :held }
  }

  var rng = random.new(seed)
  loop {
    board = weave.new_board(edit rng)
    turns = rehearse(board) else continue
    if turns >= shortest_rehearsal { return (board, turns) }
  }
}

// Returns the turn on which the lion gets free, or none if that's too late.
fn rehearse(board: Board) -> Int? {
  claim terminates
  claim if result is some(turns) {
    every night: Size {
      forecast(board, :mouse, night) == if night >= turns { :escaped } else { :held }
    }
  }

  var game = Game.new(board, longest_rehearsal)
  while game.outcome() is none {
    decreases (game.mouse_turns_left, if game.turn == :hunter { 1 } else { 0 })

    // The net has held for any shorter night, and a longer one has come to this same board.
    invariant every night: Size { has_gone_alike(board, night, game) }

    _ = opponent.make_move(edit game)
  }

  if game.outcome() == :escaped { longest_rehearsal - game.mouse_turns_left } else { none }
}

spec fn has_gone_alike(start: Board, night: Int, rehearsal: Game) -> Bool {
  played = longest_rehearsal - rehearsal.mouse_turns_left
  forecast(start, :mouse, night)
    == if night < played {
      :held
    } else {
      forecast(rehearsal.board, rehearsal.turn, night - played)
    }
}

// Plays a real game by its hints. The program never calls this, but it's proved for every seed.
pub fn following_hints_wins(seed: u64, player: Side, night: Night) -> Bool {
  claim if succeeds { result } else { night is :turns(_) and fails NightRefused }
  claim never panics except ["deep recursion"]

  var game = new_game(seed, player, night)
  hints.play_out(edit game)
  game.outcome() == if player == :mouse { :escaped } else { :held }
}
