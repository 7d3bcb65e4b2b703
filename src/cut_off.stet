// The mouse is cut off when holes part it from the lion or from every stake. It then stays cut off,
// and none of its bites can matter again.
part of board

// A piece of the net, which says of each knot whether it's in that piece. It has the form of a cut,
// so it's loose, with only holes between it and the rest of the net, when it costs nothing.
type Scrap = Cut

// The mouse is on this scrap, which is loose, and lacks either the lion or a stake.
spec fn Board.is_cut_off_on(self, scrap: Scrap) -> Bool {
  scrap[@mouse]
    and cut_cost(@net, scrap) == 0
    and not (@has_role(scrap, :lion) and @has_role(scrap, :stake))
}

pub fn Board.is_cut_off(self) -> Bool {
  claim result == any scrap: Scrap { @is_cut_off_on(scrap) }

  // If the mouse pulled at a net with no stakes, it would take just the knots that it can get to.
  var unstaked = Net { ..@net, roles: [:plain; grid.knot_count] }
  unstaked.roles[@mouse] = :lion
  roamed = seam.weakest(unstaked).cut

  // Taking the whole net breaks nothing, so neither does the weakest seam.
  spec whole: Scrap = [true; grid.knot_count]
  prove cut_cost(@net, whole) == 0
  not (@has_role(roamed, :lion) and @has_role(roamed, :stake))
}

fn Board.has_role(self, scrap: Scrap, role: Role) -> Bool {
  claim result == any knot: Knot { scrap[knot] and @net.roles[knot] == role }

  for knot, is_in_scrap in scrap {
    if is_in_scrap and @net.roles[knot] == role { return true }
  }

  false
}

// Whatever either side does, a mouse that's cut off stays so.
pub proof fn Board.being_cut_off_lasts(self, move: Move) {
  require @is_cut_off(), @is_legal(move)
  claim @after(move).is_cut_off()

  spec next = @after(move)
  prove every scrap: Scrap {
    if @is_cut_off_on(scrap) { next.is_cut_off_on(scrap) }
  } by {
    prove every cord: Cord { strands_broken(@net, scrap, cord) == 0 } by {
      net.no_cord_costs_more_than_its_cut(@net, scrap, cord)
    }

    prove scrap[next.mouse]
  }
}

// Once the mouse is cut off, no bite frees the lion.
pub proof fn Board.cut_off_bite_is_harmless(self, at: Knot, bitten: Cord) {
  require @is_cut_off(), not @is_lion_free()
  claim if @is_legal(:gnaw(at, bitten)) { not @after(:gnaw(at, bitten)).is_lion_free() }

  if not @is_legal(:gnaw(at, bitten)) { return }
  spec thinned = @after(:gnaw(at, bitten)).net
  spec torn = seam.weakest(thinned).cut
  prove every scrap: Scrap {
    if @is_cut_off_on(scrap) { cut_cost(thinned, torn) >= @strength }
  } by {
    // The whole scrap can go with the lion or with the stakes, and then the bite is on no seam.
    spec around = with_scrap(torn, scrap, @has_role(scrap, :lion))
    prove every cord: Cord { strands_broken(@net, scrap, cord) == 0 } by {
      net.no_cord_costs_more_than_its_cut(@net, scrap, cord)
    }

    prove scrap[at]
    prove frees_lion(@net.roles, around)
    sum_le(
      range_list(0, grid.cord_count),
      cord => strands_broken(@net, around, cord),
      cord => strands_broken(thinned, torn, cord),
    )
  }
}

// Returns the cut with all of the scrap moved to one side of it.
spec fn with_scrap(cut: Cut, scrap: Scrap, goes_with_lion: Bool) -> Cut {
  claim every knot: Knot {
    result[knot] == if scrap[knot] { goes_with_lion } else { cut[knot] }
  }

  var moved = cut
  for knot in 0..grid.knot_count {
    if scrap[knot] { moved[knot] = goes_with_lion }
  }

  moved
}
