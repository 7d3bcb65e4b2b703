// A game, with the moves that led to it, so that the player can take them back.
import ./board { Move }
import ./game { Game, Side, may_make }
import ./opponent
import ./setup { hints_win }

// One of the player's moves, the game as they found it, and the computer's reply if it made one.
pub data Turn { before: Game, move: Move, reply: Move? = none }

pub type History {
  pub readonly player: Side,
  pub readonly game: Game,
  pub readonly opening: Move? = none,  // The computer's, if it moved before the player.
  pub readonly turns: List<Turn> = [],
}

pub fn History.new(game: Game, player: Side) -> History { History { player, game } }

// Makes the player's move. Fails with the reason if the board refuses it.
pub fn History.play(edit self, move: Move) {
  proved require @game.outcome() is none, @game.turn == @player, may_make(@player, move)
  claim fails == (not (old @game).board.is_legal(move))
  claim if fails { self == old self } else { @game.follows(old @game, move) }

  before = @game
  @game.play(move)
  @turns.push(Turn { before, move })
}

// Makes the computer's move, and returns it.
pub fn History.reply(edit self) -> Move {
  proved require @game.outcome() is none, @game.turn != @player

  move = opponent.take_turn(edit @game)
  if @turns.is_empty() { @opening = move } else { @turns[@turns.size - 1].reply = move }
  move
}

// Takes back the player's last moves and the replies to them. Returns the player's, newest first.
pub fn History.take_back(edit self, count: Size) -> List<Move> {
  proved require 1 <= count <= @turns.size
  claim @is_rewound(old self, count)

  taken = @turns.split_off(@turns.size - count)
  @game = taken[0].before
  taken.map(turn => turn.move).reversed()
}

// This is the later history without that many of the player's last moves.
pub spec fn History.is_rewound(self, later: History, count: Int) -> Bool {
  kept = later.turns.size - count
  0 <= kept < later.turns.size
    and @game == later.turns[kept].before
    and @turns == later.turns[..kept]
    and @player == later.player
    and @opening == later.opening
}

// This is the later history, gone back just as far as it takes for the hints to win.
pub spec fn History.is_retry_of(self, later: History) -> Bool {
  @is_rewound(later, later.turns.size - @turns.size)
    and hints_win(@game, @player)
    and not hints_win(later.game, @player)
    and every at in @turns.size + 1..later.turns.size {
      not hints_win(later.turns[at].before, @player)
    }
}

// Returns the index in `turns` of the latest move that was made from a winnable position.
pub fn History.turning_point(self) -> Size {
  proved require not hints_win(@game, @player)

  @turns.find_last_where(turn => setup.is_winnable(turn.before, @player))
    else panic("every game starts out winnable")
}

// Returns both sides' moves, in the order that they were made.
pub fn History.moves(self) -> List<Move> {
  var moves = List<Move>()
  if @opening is some(opening) { moves.push(opening) }
  for turn in @turns {
    moves.push(turn.move)
    if turn.reply is some(reply) { moves.push(reply) }
  }

  moves
}
