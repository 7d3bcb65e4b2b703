// Finds the cheapest cut between the lion and the stakes, by Ford and Fulkerson's method.
//
// The lion's pull is led to the stakes one unit at a time, and each strand can carry one unit. All
// of that pull crosses every cut, so no cut costs less. When no more gets through, the knots that
// it still reaches make a cut whose strands are all taut, and so that cut costs exactly as much.
import ./grid { Cord, Knot, cord_count, knot_count }
import ./net { Cut, Net, cut_cost, frees_lion, strands_broken }

pub data Seam { cut: Cut, strands: Int }

// The pull that each cord carries from its first end to its second, or if negative, the other way.
type Pulls = [Int; cord_count]

pub fn weakest(net: Net) -> Seam {
  claim terminates
  claim never panics except ["deep recursion"]
  claim frees_lion(net.roles, result.cut) and result.strands == cut_cost(net, result.cut)
  claim every cut: Cut {
    if frees_lion(net.roles, cut) { result.strands <= cut_cost(net, cut) }
  }

  // If several seams are equally weak, this returns the one that's closest to the lion.
  claim every cut: Cut {
    if frees_lion(net.roles, cut) and cut_cost(net, cut) == result.strands {
      is_within(result.cut, cut)
    }
  }

  var pulls: Pulls = [0; cord_count], total = 0

  // The pull can't grow past the cost of any one cut, such as the one that takes only the lion.
  spec around_lion = lion_alone(net)
  loop {
    decreases cut_cost(net, around_lion) - total
    invariant every cut: Cut {
      if frees_lion(net.roles, cut) { pull_across(pulls, cut) == total }
    }

    if pull_harder(net, edit pulls) is some(reached) {
      // This cut costs exactly the total pull.
      proof taut_cut_costs_its_pull(net, pulls, reached)

      // And no cut costs less than the pull that crosses it.
      prove every cut: Cut { pull_across(pulls, cut) <= cut_cost(net, cut) }

      // Any cut that's as cheap is taut too, so the search can't have crossed it.
      prove every cut: Cut {
        if pull_across(pulls, cut) == cut_cost(net, cut) { is_taut(net, pulls, cut) }
      } by {
        cut_that_costs_its_pull_is_taut(net, pulls, cut)
      }

      return Seam { cut: reached, strands: total }
    }

    proof no_cut_costs_less_than_its_pull(net, pulls, around_lion)
    total += 1
  }
}

// Leads one more unit of pull from the lion to a stake. If it can't, it returns the knots reached.
fn pull_harder(net: Net, edit pulls: Pulls) -> Cut? {
  proved require is_bearable(net, pulls)
  claim is_bearable(net, pulls)
  claim if result is some(reached) {
    pulls == old pulls and frees_lion(net.roles, reached) and every knot: Knot {
      if reached[knot] { is_dead_end(net, pulls, reached, knot) }
    }
  } else {
    every cut: Cut {
      if frees_lion(net.roles, cut) { pull_across(pulls, cut) == pull_across(old pulls, cut) + 1 }
    }
  }

  claim if result is some(reached) { is_within_taut_cuts(net, pulls, reached) }

  var reached: Cut = [false; knot_count]
  for start in 0..knot_count {
    if net.roles[start] != :lion or reached[start] { continue }
    if lead_to_stake(net, start, edit pulls, edit reached) { return none }
  }

  reached
}

// Searches depth first for a way with some slack in every cord, and adds a unit of pull along it.
fn lead_to_stake(net: Net, from: Knot, edit pulls: Pulls, edit reached: Cut) -> Bool {
  proved require is_bearable(net, pulls), not reached[from]
  decreases reached.count(is_reached => not is_reached)
  claim is_bearable(net, pulls)
  claim every knot: Knot {
    if (old reached)[knot] { reached[knot] }
  }

  claim if result {
    every cut: Cut {
      if frees_lion(net.roles, cut) {
        pull_across(pulls, cut) == pull_across(old pulls, cut) + if cut[from] { 1 } else { 0 }
      }
    }
  }

  claim every cord: Cord {
    if (old reached)[grid.ends(cord).first] or (old reached)[grid.ends(cord).second] {
      pulls[cord] == (old pulls)[cord]
    }
  }

  claim if not result {
    pulls == old pulls and reached[from] and every knot: Knot {
      if reached[knot] and not (old reached)[knot] { is_dead_end(net, pulls, reached, knot) }
    }
  }

  // A search that fails has crossed no taut cut.
  claim every cut: Cut {
    if not result and is_taut(net, pulls, cut) and cut[from] and is_within(old reached, cut) {
      is_within(reached, cut)
    }
  }

  if net.roles[from] == :stake { return true }
  reached[from] = true
  cords = grid.cords_at(from)
  for index, cord in cords {
    invariant pulls == old pulls and reached[from]
    invariant every knot: Knot {
      if (old reached)[knot] { reached[knot] }
    }

    invariant every knot: Knot {
      if knot != from and reached[knot] and not (old reached)[knot] {
        is_dead_end(net, pulls, reached, knot)
      }
    }

    invariant every tried in cords[..index] { leads_nowhere(net, pulls, reached, from, tried) }

    next = grid.far_end(cord, from)
    direction = if grid.ends(cord).first == from { 1 } else { -1 }
    if reached[next] or pulls[cord] * direction == net.strands[cord] { continue }
    if lead_to_stake(net, next, edit pulls, edit reached) {
      spec before = pulls
      pulls[cord] += direction
      prove every cut: Cut {
        pull_across(pulls, cut) - pull_out(pulls, cut, cord)
          == pull_across(before, cut) - pull_out(before, cut, cord)
      } by {
        only_one_cord_changes(before, pulls, cut, cord)
      }

      return true
    }
  }

  false
}

spec fn lion_alone(net: Net) -> Cut {
  claim frees_lion(net.roles, result)

  var cut: Cut = [false; knot_count]
  for knot in 0..knot_count { cut[knot] = net.roles[knot] == :lion }
  cut
}

spec fn is_within(inner: Cut, outer: Cut) -> Bool {
  every knot: Knot { not inner[knot] or outer[knot] }
}

// Every strand that the cut severs is pulled away from the lion.
spec fn is_taut(net: Net, pulls: Pulls, cut: Cut) -> Bool {
  every cord: Cord { pull_out(pulls, cut, cord) == strands_broken(net, cut, cord) }
}

spec fn is_within_taut_cuts(net: Net, pulls: Pulls, reached: Cut) -> Bool {
  every cut: Cut {
    if frees_lion(net.roles, cut) and is_taut(net, pulls, cut) { is_within(reached, cut) }
  }
}

spec fn is_bearable(net: Net, pulls: Pulls) -> Bool {
  every cord: Cord { -net.strands[cord] <= pulls[cord] <= net.strands[cord] }
}

spec fn is_dead_end(net: Net, pulls: Pulls, reached: Cut, knot: Knot) -> Bool {
  net.roles[knot] != :stake and every cord: Cord {
    if grid.touches(cord, knot) { leads_nowhere(net, pulls, reached, knot, cord) }
  }
}

// The cord is taut, or its far end has been reached already.
spec fn leads_nowhere(net: Net, pulls: Pulls, reached: Cut, from: Knot, cord: Cord) -> Bool {
  outward = if grid.ends(cord).first == from { pulls[cord] } else { -pulls[cord] }
  reached[grid.far_end(cord, from)] or outward == net.strands[cord]
}

// The pull that leaves the lion's side of the cut, less any that comes back.
spec fn pull_across(pulls: Pulls, cut: Cut) -> Int {
  range_list(0, cord_count).sum(cord => pull_out(pulls, cut, cord))
}

spec fn pull_out(pulls: Pulls, cut: Cut, cord: Int) -> Int {
  if not 0 <= cord < cord_count { return 0 }
  ends = grid.ends(cord)
  if cut[ends.first] == cut[ends.second] { return 0 }
  if cut[ends.first] { pulls[cord] } else { -pulls[cord] }
}

proof fn only_one_cord_changes(before: Pulls, after: Pulls, cut: Cut, changed: Cord) {
  require every cord: Cord { cord == changed or before[cord] == after[cord] }
  claim pull_across(after, cut) - pull_out(after, cut, changed)
    == pull_across(before, cut) - pull_out(before, cut, changed)

  sum_differs_at(
    range_list(0, cord_count),
    changed,
    cord => pull_out(after, cut, cord),
    cord => pull_out(before, cut, cord),
  )
}

proof fn no_cut_costs_less_than_its_pull(net: Net, pulls: Pulls, cut: Cut) {
  require is_bearable(net, pulls)
  claim pull_across(pulls, cut) <= cut_cost(net, cut)
}

proof fn taut_cut_costs_its_pull(net: Net, pulls: Pulls, cut: Cut) {
  require every knot: Knot {
    if cut[knot] { is_dead_end(net, pulls, cut, knot) }
  }

  claim pull_across(pulls, cut) == cut_cost(net, cut)

  sum_same(
    range_list(0, cord_count),
    cord => pull_out(pulls, cut, cord),
    cord => strands_broken(net, cut, cord),
  )
}

proof fn cut_that_costs_its_pull_is_taut(net: Net, pulls: Pulls, cut: Cut) {
  require is_bearable(net, pulls), pull_across(pulls, cut) == cut_cost(net, cut)
  claim is_taut(net, pulls, cut)
}
