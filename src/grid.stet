// Where the knots and cords of every net lie, and what they're called.

pub const columns = 7
pub const rows = 5
pub const knot_count = columns * rows
pub const cord_count = (columns - 1) * rows + columns * (rows - 1)

// Knots are numbered down each column in turn: a1 is 0, a2 is 1 and b1 is 5.
pub type Knot = Int where 0 <= it < knot_count

// The cords that run across come first, and then those that run down.
pub type Cord = Int where 0 <= it < cord_count

// The first end is to the left of the second, or above it.
pub data Ends { first: Knot, second: Knot }

const across_count = (columns - 1) * rows
const ends_by_cord: List<Ends> = List.filled_by(cord_count, cord => work_out_ends(cord))
const cords_by_knot: List<List<Cord>> = List.filled_by(knot_count, knot => find_cords_at(knot))

const alphabetical_cords: List<Cord> =
  List.filled_by(cord_count, cord => Cord(cord)).sorted_by(cord => cord_name(cord))

pub fn knot_at(column: Int, row: Int) -> Knot {
  require 0 <= column < columns, 0 <= row < rows

  column * rows + row
}

pub fn ends(cord: Cord) -> Ends {
  claim are_neighbors(result.first, result.second) and result.first < result.second

  ends_by_cord[cord]
}

pub fn touches(cord: Cord, knot: Knot) -> Bool {
  claim result == any other: Knot { joins(cord, knot, other) }

  ends(cord).first == knot or ends(cord).second == knot
}

pub fn far_end(cord: Cord, near: Knot) -> Knot {
  if ends(cord).first == near { ends(cord).second } else { ends(cord).first }
}

pub fn cords_at(knot: Knot) -> [Cord] {
  claim every cord: Cord { result.has(cord) == touches(cord, knot) }

  cords_by_knot[knot]
}

// The knots are side by side, or one is just above the other.
pub spec fn are_neighbors(one: Knot, other: Knot) -> Bool {
  (one / rows - other / rows).abs() + (one % rows - other % rows).abs() == 1
}

pub spec fn joins(cord: Cord, one: Knot, other: Knot) -> Bool {
  (ends(cord).first == one and ends(cord).second == other)
    or (ends(cord).first == other and ends(cord).second == one)
}

pub fn cord_between(one: Knot, other: Knot) -> Cord? {
  // Neighbors are joined by exactly one cord, and no other knots are joined.
  claim (result is not none) == are_neighbors(one, other)
  claim every cord: Cord { (result == cord) == joins(cord, one, other) }

  // The first cord that's found is the only one.
  prove every cord: Cord, twin: Cord {
    if joins(cord, one, other) and joins(twin, one, other) { cord == twin }
  }

  cords_at(one).first_where(cord => far_end(cord, one) == other)
}

pub fn column_name(column: Int) -> Char { Char(u8(Int('a') + column)) }

pub fn knot_name(knot: Knot) -> Text { "{column_name(knot / rows)}{knot % rows + 1}" }

pub fn knot_named(name: Str) -> Knot? {
  [letter, digit] = name.bytes else return none
  column = Int(letter) - Int('a')
  row = Int(digit) - Int('1')
  if 0 <= column < columns and 0 <= row < rows { knot_at(column, row) } else { none }
}

pub fn cord_name(cord: Cord) -> Text {
  "{knot_name(ends(cord).first)}-{knot_name(ends(cord).second)}"
}

// Returns every cord, in alphabetical order.
pub fn cords_by_name() -> [Cord] {
  claim every cord: Cord { result.has(cord) }

  alphabetical_cords
}

fn work_out_ends(cord: Cord) -> Ends {
  if cord < across_count { return Ends { first: cord, second: cord + rows } }
  down = cord - across_count
  first = knot_at(down / (rows - 1), down % (rows - 1))
  Ends { first, second: first + 1 }
}

fn find_cords_at(knot: Knot) -> List<Cord> {
  var cords = List<Cord>()
  for cord in 0..cord_count {
    if touches(cord, knot) { cords.push(cord) }
  }

  cords
}
