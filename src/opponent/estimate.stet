// Tells the computer how sound a net is.
//
// The weakest seam alone is a poor guide, since most moves leave it as it was. So this adds up the
// risk from every cut, where each strand that would have to break makes a cut five times less
// likely. A net with many weak seams then scores lower than a net with one.
import ../grid { Cord, Knot, knot_count, rows }
import ../net { Net, max_strands }

const odds_per_strand = 0.2
const odds_by_strands: List<F64> = List.filled_by(max_strands + 1, n => odds_per_strand.powi(n))

// A front has a bit for each row, which is set if the row's latest knot has torn away from the
// lion.
const front_count = 1 << rows
type Front = Int where 0 <= it < front_count

const cords_to_left: List<Cord?> = List.filled_by(knot_count, knot => cord_back(knot, rows))
const cords_above: List<Cord?> = List.filled_by(knot_count, knot => cord_back(knot, 1))

// The answer is in strands, and is about the size of the weakest seam or a little less.
pub fn soundness(net: Net) -> F64 {
  // Dividing cancels the scraps that could tear off without freeing the lion.
  risk = total_odds(net, stakes_torn: true) / total_odds(net, stakes_torn: false)
  risk.ln() / odds_per_strand.ln()
}

// There are far too many cuts to list. But a knot's cords only go back one column, so this visits
// the knots in order, and keeps one sum for all of the cuts that share a front.
fn total_odds(net: Net, stakes_torn: Bool) -> F64 {
  var odds = [0.0; front_count]
  odds[0] = 1.0
  for knot in 0..knot_count {
    left_odds = odds_of_breaking(net, cords_to_left[knot])
    above_odds = odds_of_breaking(net, cords_above[knot])
    (may_stay, may_tear) = match net.roles[knot] {
      :plain => (true, true)
      :lion => (true, false)
      :stake => (not stakes_torn, stakes_torn)
    }

    bit = 1 << (knot % rows)
    for stays in 0..front_count {
      if stays & bit != 0 { continue }
      torn: Front = stays | bit
      (if_stays, if_torn) = if stays & (bit >> 1) != 0 {
        (above_odds, 1.0)
      } else {
        (1.0, above_odds)
      }

      (left_stays, left_torn) = (odds[stays], odds[torn])
      odds[stays] = if may_stay { (left_stays + left_torn * left_odds) * if_stays } else { 0.0 }
      odds[torn] = if may_tear { (left_stays * left_odds + left_torn) * if_torn } else { 0.0 }
    }
  }

  odds.sum()
}

fn odds_of_breaking(net: Net, cord: Cord?) -> F64 {
  if cord is some(present) { odds_by_strands[net.strands[present]] } else { 1.0 }
}

fn cord_back(knot: Knot, distance: Int) -> Cord? {
  grid.cord_between(knot, try Knot.of(knot - distance))
}
