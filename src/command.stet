// Reads the lines that the player types.
import ./board { Move }
import ./grid { Cord, Knot, knot_name }

pub type Count = Size where it >= 1

pub type Command = move(Move) | look_back(LookBack) | seam | hint | help | quit

// The commands about earlier moves, which work both in play and after a loss.
pub type LookBack = undo(Count) | retry | moves

pub type Mistake = not_understood | no_such_knot | not_neighbors(one: Knot, other: Knot)

// Two knots make a bite and four make a mend, so those verbs can be left out.
pub fn parse(line: Str) -> Command {
  lowered = line.lower_ascii()

  // This comes before hyphens and "to" are dropped, or `undo -2` and `undo to 2` would cost moves.
  match lowered.words().list()[..] {
    ["undo"] => return :look_back(:undo(1))
    ["undo", count] => return :look_back(:undo(parse_count(count)))
    else => {}
  }

  spaced = lowered.replace("-", " ").replace(",", " ")
  match spaced.words().filter(word => word != "to")[..] {
    ["retry"] => :look_back(:retry)
    ["moves"] => :look_back(:moves)
    ["seam"] => :seam
    ["hint"] => :hint
    ["help"] | ["?"] => :help
    ["quit"] | ["q"] => :quit
    ["pass"] => :move(:pass)
    ["run", to] => :move(:run(parse_knot(to)))
    ["gnaw", at, toward] | [at, toward] => :move(:gnaw(parse_knot(at), parse_cord(at, toward)))
    ["mend", a, b, c, d] | [a, b, c, d] => :move(:mend(parse_cord(a, b), parse_cord(c, d)))
    else => fail Mistake.not_understood
  }
}

// Returns what the player would type to make the move.
pub fn spell(move: Move) -> Text {
  match move {
    :gnaw(at, cord) => "{knot_name(at)} {knot_name(grid.far_end(cord, at))}"
    :run(to) => "run {knot_name(to)}"
    :mend(from, to) => "{grid.cord_name(from)} {grid.cord_name(to)}"
    :pass => "pass"
  }
}

// A number that's too large to hold is read as the largest, which is still more than any game has.
fn parse_count(word: Str) -> Count {
  number = word.bytes.parse_size_clamped() else fail Mistake.not_understood
  Count.of(number) else fail Mistake.not_understood
}

fn parse_knot(word: Str) -> Knot {
  if grid.knot_named(word) is some(knot) { return knot }
  if word.bytes.any(byte => byte.is_digit()) { fail Mistake.no_such_knot }
  fail Mistake.not_understood
}

fn parse_cord(one_word: Str, other_word: Str) -> Cord {
  one = parse_knot(one_word)
  other = parse_knot(other_word)
  grid.cord_between(one, other) else fail Mistake.not_neighbors(one, other)
}
