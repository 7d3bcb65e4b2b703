// A game, with the moves that led to it.
import ./board { Move }
import ./game { Game, Side, may_make }
import ./opponent

// One of the player's moves, and the computer's reply if it has made one.
pub data Turn { move: Move, reply: Move? = none }

pub type History {
  pub readonly player: Side,
  pub readonly game: Game,
  pub readonly opening: Move? = none,  // The computer's, if it moved before the player.
  pub readonly turns: List<Turn> = [],
}

pub fn History.new(game: Game, player: Side) -> History { History { player, game } }

// Makes the player's move. Fails with the reason if the board refuses it.
pub fn History.play(edit self, move: Move) {
  proved require @game.outcome() is none, @game.turn == @player, may_make(@player, move)
  claim fails == (not (old @game).board.is_legal(move))
  claim if fails { self == old self } else { @game.follows(old @game, move) }

  @game.play(move)
  @turns.push(Turn { move })
}

// Makes the computer's move, and returns it.
pub fn History.reply(edit self) -> Move {
  proved require @game.outcome() is none, @game.turn != @player

  move = opponent.take_turn(edit @game)
  if @turns.is_empty() { @opening = move } else { @turns[@turns.size - 1].reply = move }
  move
}

// Returns both sides' moves, in the order that they were made.
pub fn History.moves(self) -> List<Move> {
  var moves = List<Move>()
  if @opening is some(opening) { moves.push(opening) }
  for turn in @turns {
    moves.push(turn.move)
    if turn.reply is some(reply) { moves.push(reply) }
  }

  moves
}
