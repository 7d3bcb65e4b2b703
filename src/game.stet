// Whose turn it is, how long it is until dawn, and who has won.
import ./board { Board, Move }
import ./net { Cut, cut_cost, frees_lion }

pub type Side = mouse | hunter

pub table Outcome | winner: Side {
  escaped         | :mouse
  held            | :hunter
}

// Dawn comes when the mouse has no turns left.
pub type Game {
  pub readonly board: Board,
  pub readonly turn: Side,
  pub readonly mouse_turns_left: Size,
}

pub fn Game.new(board: Board, mouse_turns: Size) -> Game {
  Game { board, turn: :mouse, mouse_turns_left: mouse_turns }
}

pub fn Side.other(self) -> Side {
  if self == :mouse { :hunter } else { :mouse }
}

pub table may_make(side: Side, move: Move) -> Bool {
  :mouse  | :gnaw(_, _) or :run(_) => true
  :hunter | :mend(_, _)            => true
  _       | :pass                  => true
  _       | _                      => false
}

// Only the mouse runs and gnaws, only the hunter mends, and either may pass.
claim every move: Move {
  may_make(:mouse, move) == (move is not :mend(_, _))
    and may_make(:hunter, move) == (move is :mend(_, _) | :pass)
}

// Returns none while the game goes on.
pub fn Game.outcome(self) -> Outcome? {
  claim (result == :escaped) == any cut: Cut {
    frees_lion(@board.net.roles, cut) and cut_cost(@board.net, cut) < @board.strength
  }

  claim if result != :escaped { (result == :held) == (@mouse_turns_left == 0) }

  if @board.is_lion_free() { :escaped } else if @mouse_turns_left == 0 { :held } else { none }
}

// This game is the earlier one after a single legal move, by the side whose turn it was.
pub spec fn Game.follows(self, earlier: Game, move: Move) -> Bool {
  may_make(earlier.turn, move)
    and earlier.board.is_legal(move)
    and @board == earlier.board.after(move)
    and @turn != earlier.turn
    and @mouse_turns_left == earlier.mouse_turns_left - if earlier.turn == :mouse { 1 } else { 0 }
}

// Fails with the reason if the board refuses the move.
pub fn Game.play(edit self, move: Move) {
  require @mouse_turns_left > 0, may_make(@turn, move)
  proved require @outcome() is none  // Nobody moves once the lion is free.
  claim fails == (not (old @board).is_legal(move))
  claim if fails { self == old self }
  claim if succeeds { @follows(old self, move) }

  // Whatever the hunter does, he neither makes rope nor brings the dawn sooner.
  claim if old @turn == :hunter {
    @board.net.total_strands() == (old @board).net.total_strands()
      and @mouse_turns_left == old @mouse_turns_left
  }

  if @board.refusal(move) is some(reason) { fail reason }
  @board = @board.after(move)
  if @turn == :mouse { @mouse_turns_left -= 1 }
  @turn = @turn.other()
}
