// All that the game says to the player.
import ./board { Board, Move, Refusal }
import ./command { Mistake }
import ./game { Game, Outcome, Side }
import ./grid { Cord, cord_count, cord_name, knot_name }
import ./net { max_strands }
import ./picture
import ./seam { Seam }
import ./setup { Night, WinnableNights, longest_night, shortest_night }

pub const title = "THE MOUSE AND THE NET"
pub const still_winnable = "The hints can still win from here."
pub const prompt_after_loss = "Type retry, undo, moves or quit:"

const cut_off_warning =
  "Holes have cut you off, so no bite can free the lion. Type retry or undo to go back."

pub fn unusable_turns(winnable: WinnableNights?) -> Text {
  range = winnable.map(range_of) else "{shortest_night} to {longest_night}"
  "--turns has to be a whole number from {range}"
}

pub fn night_refused(winnable: WinnableNights) -> Text {
  "--turns has to be from {range_of(winnable)}, or even the hints would lose"
}

fn range_of(winnable: WinnableNights) -> Text {
  on_net = if winnable.seed is some(seed) { " on seed {seed}" } else { "" }
  "{winnable.shortest} to {winnable.longest} for the {winnable.player.name}{on_net}"
}

pub fn name_of_game(seed: u64, player: Side, night: Night) -> Text {
  length = match night {
    :level(level) => "--level {level.name}"
    :turns(turns) => "--turns {turns}"
  }

  "This game is --seed {seed} --side {player.name} {length}"
}

pub fn help(player: Side) -> Text {
  """
    A lion (L) lies under a net of knots (o), tied down to stakes (#). Each cord
    shows its strands. A seam is a set of cords that would part him from every
    stake, and he bursts free once any seam has fewer strands than his strength.

    {instructions(player)}
      pass          do nothing this turn
    These don't use up a turn: seam (show the weakest), hint, help, quit, and
      moves         list the moves so far
      undo          take back your last move, or your last three with undo 3
      retry         go back to where following the hints would last have won
    """
}

fn instructions(player: Side) -> Text {
  match player {
    :mouse => """
      You are the mouse. Free him before dawn! Each turn, run along up to two cords
      and gnaw one strand. The hunter then moves a strand from one cord to another,
      but he daren't touch a cord at your knot, and he can't mend a hole.
        c3 c2         run to c3, and gnaw the cord from there to c2
        run c3        run without gnawing
      """
    :hunter => """
      You are the hunter. Hold him until dawn! Each turn, the mouse runs along up to
      two cords and gnaws one strand, and then you move one. You can't touch a cord
      at the mouse's knot, mend a hole, take a last strand or make a cord of over {max_strands}.
        a2-a3 c2-c3   take a strand from a2-a3, and add it to c2-c3
      """
  }
}

pub table prompt(player: Side) -> Str {
  :mouse  => "Your move, mouse (run to a knot and gnaw toward the next, as in c3 c2):"
  :hunter => "Your move, hunter (the cord to borrow from and to mend, as in a2-a3 c2-c3):"
}

pub fn position(game: Game) -> Text {
  claim result.ends_with(cut_off_warning) == game.board.is_cut_off()

  turns = game.mouse_turns_left.with_noun("turn", "turns")
  warning = if game.board.is_cut_off() { "\n{cut_off_warning}" } else { "" }
  """
    {picture.of_board(game.board)}

    {measure(game.board, seam.weakest(game.board.net))}
    The mouse is at {knot_name(game.board.mouse)}, with {turns} left before dawn.{warning}
    """
}

pub fn weakest_seam(board: Board) -> Text {
  weakest = seam.weakest(board.net)
  """
    {picture.of_seam(board, weakest.cut, :taut)}

    The weakest seam (= and H): {cord_list(board, weakest)}.
    """
}

pub fn hint(move: Move) -> Text { "Try: {command.spell(move)}" }

// `moves` has both sides' moves, starting with the mouse's first.
pub fn move_list(moves: [Move]) -> Text {
  if moves.is_empty() { return "No moves yet." }
  var lines = List<Text>()
  for turn in moves.chunks(2) {
    lines.push("{lines.size + 1}. {turn.map(move => command.spell(move)).join(" / ")}")
  }

  lines.join("\n")
}

pub fn taken_back(move: Move) -> Text { "Taken back: {command.spell(move)}" }

pub table too_few_moves(moves_made: Size) -> Str {
  0    => "There's no move to take back."
  else => "You haven't made that many moves."
}

// `board` is the board after the move.
pub fn report(side: Side, move: Move, board: Board) -> Text {
  match move {
    :gnaw(at, cord) if board.net.strands[cord] == 0 =>
      "The mouse, at {knot_name(at)}, gnaws right through {cord_name(cord)}."
    :gnaw(at, cord) =>
      "The mouse, at {knot_name(at)}, gnaws {cord_name(cord)} down to {board.net.strands[cord]}."
    :run(to) => "The mouse runs to {knot_name(to)}."
    :mend(from, to) =>
      "The hunter takes a strand from {cord_name(from)}, and adds it to {cord_name(to)}."
    :pass => "The {side.name} waits."
  }
}

pub fn ending(board: Board, outcome: Outcome, player: Side) -> Text {
  weakest = seam.weakest(board.net)
  has_escaped = outcome == :escaped
  (event, seam_title) = match outcome {
    :escaped => ("The lion heaves, the net rips, and he bursts free!", "The seam that tore (x)")
    :held =>
      ("Dawn breaks. The lion heaves once more, but the net holds.", "The seam that held (= and H)")
  }

  """
    {picture.of_seam(board, weakest.cut, if has_escaped { :torn } else { :taut })}

    {event}
    {seam_title}: {cord_list(board, weakest)}.
    {measure(board, weakest)}
    {if outcome.winner == player { "You win." } else { "You lose." }}
    """
}

// `better` is the hint that the player would have had in place of that move.
pub fn turning_point(number: Int, made: Move, better: Move) -> Text {
  """
    The game turned on your move {number}, {command.spell(made)}.
    Following the hints from there, starting with {command.spell(better)}, would have won.
    """
}

pub fn refusal(reason: Refusal) -> Text {
  match reason {
    :too_far(knot) => "You can't reach {knot_name(knot)} by running along two cords."
    :not_at_knot(cord) => "You have to be at one end of {cord_name(cord)} to gnaw it."
    :hole(cord) => "There's only a hole at {cord_name(cord)}."
    :same_cord => "The strand has to go to a different cord."
    :beside_mouse(cord) => "The mouse is at one end of {cord_name(cord)}, and would bite you."
    :last_strand(cord) => "You can't take the last strand of {cord_name(cord)}."
    :too_thick(cord) => "The knots of {cord_name(cord)} can't hold more than {max_strands} strands."
  }
}

pub table wrong_side(player: Side) -> Str {
  :mouse  => "A mouse can't mend. Name two knots, to gnaw the cord between them."
  :hunter => "A hunter names two cords: one to borrow from, and one to mend."
}

pub fn mistake(reason: Mistake) -> Text {
  match reason {
    :not_understood => "I don't understand that. Type help to see the commands."
    :no_such_knot => "The knots go from a1 to {knot_name(grid.knot_count - 1)}."
    :not_neighbors(one, other) => "No cord joins {knot_name(one)} to {knot_name(other)}."
  }
}

fn measure(board: Board, weakest: Seam) -> Text {
  strands = weakest.strands.with_noun("strand", "strands")
  "The weakest seam has {strands}, and the lion's strength is {board.strength}."
}

fn cord_list(board: Board, weakest: Seam) -> Text {
  var names = List<Text>()
  for cord in 0..cord_count {
    if net.severs(weakest.cut, cord) and board.net.strands[cord] > 0 { names.push(cord_name(cord)) }
  }

  if names.is_empty() { "nothing but holes" } else { names.sorted().join(" ") }
}
