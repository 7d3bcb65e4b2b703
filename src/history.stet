// A game, with the moves that led to it, so that the player can take them back.
import ./board { Move }
import ./game { Game, Side, may_make }
import ./hints { hints_win }
import ./opponent

// One of the player's moves, the game as they found it, and the computer's reply if it made one.
pub data Turn { before: Game, move: Move, reply: Move? = none }

pub type History {
  pub readonly player: Side,
  pub readonly game: Game,
  pub readonly opening: Move? = none,  // The computer's, if it moved before the player.
  pub readonly turns: List<Turn> = [],
}
  // The hints would have won from the start, so there's always somewhere to go back to.
  claim hints_win(if @turns.is_empty() { @game } else { @turns[0].before }, @player)

  // Wherever that is, it's the player's turn, in a game that isn't over.
  claim every turn in @turns {
    turn.before.turn == @player and turn.before.outcome() is none
  }

pub fn History.new(game: Game, player: Side) -> History {
  proved require hints_win(game, player)

  History { player, game }
}

// Makes the player's move. Fails with the reason if the board refuses it.
pub fn History.play(edit self, move: Move) {
  proved require @game.outcome() is none, @game.turn == @player, may_make(@player, move)
  claim fails == (not (old @game).board.is_legal(move))
  claim if fails { self == old self } else { @game.follows(old @game, move) }

  before = @game
  @game.play(move)
  @turns.push(Turn { before, move })
}

// Makes the computer's move, and returns it.
pub fn History.reply(edit self) -> Move {
  proved require @game.outcome() is none, @game.turn != @player

  move = opponent.make_move(edit @game)
  if @turns.is_empty() { @opening = move } else { @turns[@turns.size - 1].reply = move }
  move
}

// Takes back the player's last moves and the replies to them. Returns the player's, newest first.
pub fn History.take_back(edit self, count: Size) -> List<Move> {
  proved require 1 <= count <= @turns.size
  claim @is_rewound(old self, count)
  claim result.size == count
    and every at, move in result { move == (old @turns)[old @turns.size - 1 - at].move }

  taken = @turns.split_off(@turns.size - count)
  @game = taken[0].before
  taken.map(turn => turn.move).reversed()
}

// This is the later history without that many of the player's last moves.
pub spec fn History.is_rewound(self, later: History, count: Int) -> Bool {
  kept = later.turns.size - count
  0 <= kept < later.turns.size
    and @game == later.turns[kept].before
    and @turns == later.turns[..kept]
    and @player == later.player
    and @opening == later.opening
}

// This is the later history, gone back just as far as it takes for the hints to win.
pub spec fn History.is_retry_of(self, later: History) -> Bool {
  @is_rewound(later, later.turns.size - @turns.size)
    and later.is_turning_point(@turns.size)
    and hints_win(@game, @player)
    and not hints_win(later.game, @player)
}

pub spec fn History.is_turning_point(self, at: Int) -> Bool {
  0 <= at < @turns.size
    and hints_win(@turns[at].before, @player)
    and every later in at + 1..@turns.size { not hints_win(@turns[later].before, @player) }
}

// Returns the index in `turns` of the latest move that was made from a winnable position.
pub fn History.turning_point(self) -> Size {
  proved require not hints_win(@game, @player)
  claim terminates
  claim never panics except ["deep recursion"]
  claim succeeds and @is_turning_point(result)

  @turns.find_last_where(turn => hints.is_winnable(turn.before, @player))
    else panic("every game starts out winnable")
}

// Returns both sides' moves, in the order that they were made.
pub fn History.moves(self) -> List<Move> {
  var moves = List<Move>()
  if @opening is some(opening) { moves.push(opening) }
  for turn in @turns {
    moves.push(turn.move)
    if turn.reply is some(reply) { moves.push(reply) }
  }

  moves
}

// Plays on from one of the player's turns, and then takes all of those moves back. The program
// never calls this, but it's proved for any moves, even those that are refused or end the game.
pub fn going_back_leaves_no_trace(earlier: History, moves: [Move]) -> Bool {
  require earlier.game.turn == earlier.player
  claim succeeds and result

  var later = earlier, made = 0
  for move in moves {
    invariant if made == 0 { later == earlier } else { earlier.is_rewound(later, made) }

    if later.game.outcome() is not none { break }
    if later.game.turn != later.player or not may_make(later.player, move) { continue }
    later.play(move) catch _ { continue }
    made += 1
    if later.game.outcome() is none { _ = later.reply() }
  }

  if made > 0 { _ = later.take_back(made) }
  later == earlier
}
