// A net, and what it means to cut the lion loose from its stakes.
import ./grid { Cord, Knot, cord_count, knot_count }

pub const max_strands = 4

// A cord with no strands is a hole in the net.
pub type Strands = Int where 0 <= it <= max_strands

pub type Role = plain | lion | stake

pub data Net { strands: [Strands; cord_count], roles: [Role; knot_count] }

// Says of each knot whether it goes with the lion when the net tears.
pub type Cut = [Bool; knot_count]

pub fn Net.total_strands(self) -> Int { @strands.sum() }

pub fn severs(cut: Cut, cord: Cord) -> Bool {
  cut[grid.ends(cord).first] != cut[grid.ends(cord).second]
}

// The cut takes all of the lion's knots, and leaves every stake.
pub spec fn frees_lion(roles: [Role; knot_count], cut: Cut) -> Bool {
  every knot: Knot {
    (roles[knot] != :lion or cut[knot]) and (roles[knot] != :stake or not cut[knot])
  }
}

// The number of strands that have to break.
pub spec fn cut_cost(net: Net, cut: Cut) -> Int {
  claim 0 <= result <= max_strands * cord_count

  range_list(0, cord_count).sum(cord => strands_broken(net, cut, cord))
}

pub spec fn strands_broken(net: Net, cut: Cut, cord: Int) -> Int {
  if not 0 <= cord < cord_count { return 0 }
  ends = grid.ends(cord)
  if cut[ends.first] != cut[ends.second] { net.strands[cord] } else { 0 }
}

pub proof fn no_cord_costs_more_than_its_cut(net: Net, cut: Cut, broken: Cord) {
  claim strands_broken(net, cut, broken) <= cut_cost(net, cut)

  sum_without(range_list(0, cord_count), broken, cord => strands_broken(net, cut, cord))
}
