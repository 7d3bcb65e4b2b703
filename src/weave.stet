// Weaves a net at random, and puts the lion and the mouse on it.
import random { Rng }
import ./board { Board }
import ./grid { Knot, cord_count, knot_at, knot_count }
import ./net { Net, Strands, max_strands }
import ./seam

// How many strands the weakest seam has to spare at the start.
const spare_strands = 3

const lion_knots = [knot_at(2, 2), knot_at(3, 2), knot_at(4, 2)]

// Each corner gets one stake, on it or next to it.
const stake_choices = [
  [knot_at(0, 0), knot_at(1, 0), knot_at(0, 1)],
  [knot_at(6, 0), knot_at(5, 0), knot_at(6, 1)],
  [knot_at(0, 4), knot_at(1, 4), knot_at(0, 3)],
  [knot_at(6, 4), knot_at(5, 4), knot_at(6, 3)],
]

pub fn new_board(edit rng: Rng) -> Board {
  claim not result.is_lion_free()

  var woven = Net { strands: [0; cord_count], roles: [:plain; knot_count] }
  for knot in lion_knots { woven.roles[knot] = :lion }
  for choices in stake_choices { woven.roles[choices[rng.below(choices.size)]] = :stake }
  for cord in 0..cord_count {
    ends = grid.ends(cord)
    is_anchored = woven.roles[ends.first] != :plain or woven.roles[ends.second] != :plain
    woven.strands[cord] = random_strands(edit rng, is_anchored)
  }

  Board { net: woven, strength: seam.weakest(woven).strands - spare_strands, mouse: lion_knots[1] }
}

// Thick cords at the lion and the stakes make the weakest seam wander through the open net.
fn random_strands(edit rng: Rng, is_anchored: Bool) -> Strands {
  if is_anchored { return rng.between(max_strands - 1, max_strands) }
  if rng.below(10) == 0 { 0 } else { rng.between(1, max_strands - 1) }
}
