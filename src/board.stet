// The net with the animals on it, and what the mouse and the hunter may do to it.
import ./grid { Cord, Knot }
import ./net { Cut, Net, Role, cut_cost, frees_lion, max_strands, strands_broken }
import ./seam

pub data Board { net: Net, strength: Int, mouse: Knot }

pub type Move =
  | gnaw(at: Knot, cord: Cord)  // The mouse runs to a knot, and bites one of the cords there.
  | run(to: Knot)
  | mend(from: Cord, to: Cord)  // The hunter moves one strand.
  | pass

pub type Refusal =
  | too_far(Knot)
  | not_at_knot(Cord)
  | hole(Cord)
  | same_cord
  | beside_mouse(Cord)
  | last_strand(Cord)
  | too_thick(Cord)

pub fn Board.is_lion_free(self) -> Bool {
  claim result == any cut: Cut {
    frees_lion(@net.roles, cut) and cut_cost(@net, cut) < @strength
  }

  seam.weakest(@net).strands < @strength
}

// The rules as the player is told them. `refusal` is checked against this, so keep the two apart.
pub spec fn Board.is_legal(self, move: Move) -> Bool {
  match move {
    :gnaw(at, cord) => @can_run_to(at) and grid.touches(cord, at) and @net.strands[cord] >= 1
    :run(to) => @can_run_to(to)
    :mend(from, to) => from != to
      and @net.strands[from] >= 2
      and 1 <= @net.strands[to] <= 3
      and not grid.touches(from, @mouse)
      and not grid.touches(to, @mouse)
    :pass => true
  }
}

spec fn Board.can_run_to(self, knot: Knot) -> Bool {
  any halfway: Knot { @can_step(@mouse, halfway) and @can_step(halfway, knot) }
}

// In one step the mouse stays put, or crosses a cord that isn't a hole.
spec fn Board.can_step(self, from: Knot, to: Knot) -> Bool {
  from == to or any cord: Cord { grid.joins(cord, from, to) and @net.strands[cord] >= 1 }
}

// The mouse can stay where it is, or run along one or two cords.
pub fn Board.is_in_reach(self, knot: Knot) -> Bool {
  claim result == @can_run_to(knot)

  // The far end of any cord at the mouse's knot will do as the halfway point.
  prove every cord: Cord {
    if grid.touches(cord, @mouse) and @net.strands[cord] > 0 {
      @can_step(@mouse, grid.far_end(cord, @mouse))
    }
  }

  knot == @mouse or @is_tied(@mouse, knot) or grid.cords_at(@mouse).any(cord => {
    @net.strands[cord] > 0 and @is_tied(grid.far_end(cord, @mouse), knot)
  })
}

fn Board.is_tied(self, one: Knot, other: Knot) -> Bool {
  claim (result or one == other) == @can_step(one, other)

  grid.cord_between(one, other) is some(cord) and @net.strands[cord] > 0
}

// Holes part the mouse from the lion or from every stake, so none of its bites can matter again.
pub fn Board.is_marooned(self) -> Bool {
  claim result == any scrap: Cut { @is_stranded_on(scrap) }

  // If the mouse pulled at a net with no stakes, it would take just the knots that it can get to.
  var unstaked = Net { ..@net, roles: [:plain; grid.knot_count] }
  unstaked.roles[@mouse] = :lion
  roamed = seam.weakest(unstaked).cut

  // Taking the whole net breaks nothing, so neither does the weakest seam.
  spec whole: Cut = [true; grid.knot_count]
  prove cut_cost(@net, whole) == 0
  not (@has_role(roamed, :lion) and @has_role(roamed, :stake))
}

fn Board.has_role(self, scrap: Cut, role: Role) -> Bool {
  claim result == any knot: Knot { scrap[knot] and @net.roles[knot] == role }

  for knot, is_in_scrap in scrap {
    if is_in_scrap and @net.roles[knot] == role { return true }
  }

  false
}

pub fn Board.refusal(self, move: Move) -> Refusal? {
  claim (result is none) == @is_legal(move)

  match move {
    :gnaw(at, cord) => @refusal_to_gnaw(at, cord)
    :run(to) => if @is_in_reach(to) { none } else { :too_far(to) }
    :mend(from, to) if from == to => :same_cord
    :mend(from, to) => @refusal_to_borrow(from) else @refusal_to_thicken(to)
    :pass => none
  }
}

fn Board.refusal_to_gnaw(self, at: Knot, cord: Cord) -> Refusal? {
  if not grid.touches(cord, at) { return :not_at_knot(cord) }
  if @net.strands[cord] == 0 { return :hole(cord) }
  if @is_in_reach(at) { none } else { :too_far(at) }
}

pub fn Board.refusal_to_borrow(self, cord: Cord) -> Refusal? {
  if @net.strands[cord] == 1 { :last_strand(cord) } else { @refusal_to_handle(cord) }
}

pub fn Board.refusal_to_thicken(self, cord: Cord) -> Refusal? {
  if @net.strands[cord] == max_strands { :too_thick(cord) } else { @refusal_to_handle(cord) }
}

// Without these two rules, the hunter could simply undo each bite.
fn Board.refusal_to_handle(self, cord: Cord) -> Refusal? {
  if @net.strands[cord] == 0 { return :hole(cord) }
  if grid.touches(cord, @mouse) { :beside_mouse(cord) } else { none }
}

pub fn Board.after(self, move: Move) -> Board {
  proved require @refusal(move) is none

  // The mouse ends up where it ran to, and only the cords that the move names are changed.
  claim match move {
    :gnaw(at, bitten) => result.mouse == at and every cord: Cord {
      result.net.strands[cord] == @net.strands[cord] - if cord == bitten { 1 } else { 0 }
    }
    :run(to) => result.mouse == to and result.net == @net
    :mend(from, to) => every cord: Cord {
      result.net.strands[cord] - @net.strands[cord]
        == if cord == from { -1 } else if cord == to { 1 } else { 0 }
    }
    :pass => result == self
  }

  // A bite takes one strand, and nothing else changes the total.
  claim result.net.total_strands() == @net.total_strands() - if move is :gnaw(_, _) { 1 } else { 0 }

  // The hunter can't cut the mouse's paths, fill a hole or touch a cord at the mouse's knot.
  claim if move is :mend(_, _) {
    result.mouse == @mouse and every cord: Cord {
      (result.net.strands[cord] == 0) == (@net.strands[cord] == 0)
        and (not grid.touches(cord, @mouse) or result.net.strands[cord] == @net.strands[cord])
    }
  }

  claim result.strength == @strength and result.net.roles == @net.roles

  var next = self
  match move {
    :gnaw(at, cord) => {
      next.mouse = at
      next.net.strands[cord] -= 1
    }
    :run(to) => next.mouse = to
    :mend(from, to) => {
      next.net.strands[from] -= 1
      next.net.strands[to] += 1
    }
    :pass => {}
  }

  next
}

// No bite of a marooned mouse frees the lion.
pub proof fn Board.marooned_bite_is_harmless(self, at: Knot, bitten: Cord) {
  require @is_marooned(), not @is_lion_free()
  claim if @is_legal(:gnaw(at, bitten)) { not @after(:gnaw(at, bitten)).is_lion_free() }

  if not @is_legal(:gnaw(at, bitten)) { return }
  spec thinned = @after(:gnaw(at, bitten)).net
  spec torn = seam.weakest(thinned).cut
  prove every scrap: Cut {
    if @is_stranded_on(scrap) { cut_cost(thinned, torn) >= @strength }
  } by {
    // The whole scrap can go with the lion or with the stakes, and then the bite is on no seam.
    spec around = with_scrap(torn, scrap, @has_role(scrap, :lion))
    prove every cord: Cord { strands_broken(@net, scrap, cord) == 0 } by {
      net.no_cord_costs_more_than_its_cut(@net, scrap, cord)
    }

    prove scrap[at]
    prove frees_lion(@net.roles, around)
    sum_le(
      range_list(0, grid.cord_count),
      cord => strands_broken(@net, around, cord),
      cord => strands_broken(thinned, torn, cord),
    )
  }
}

// Whatever either side does, a marooned mouse stays marooned.
pub proof fn Board.marooning_lasts(self, move: Move) {
  require @is_marooned(), @is_legal(move)
  claim @after(move).is_marooned()

  spec next = @after(move)
  prove every scrap: Cut {
    if @is_stranded_on(scrap) { next.is_stranded_on(scrap) }
  } by {
    prove every cord: Cord { strands_broken(@net, scrap, cord) == 0 } by {
      net.no_cord_costs_more_than_its_cut(@net, scrap, cord)
    }

    prove scrap[next.mouse]
  }
}

spec fn Board.is_stranded_on(self, scrap: Cut) -> Bool {
  scrap[@mouse]
    and cut_cost(@net, scrap) == 0
    and not (@has_role(scrap, :lion) and @has_role(scrap, :stake))
}

spec fn with_scrap(cut: Cut, scrap: Cut, goes_with_lion: Bool) -> Cut {
  claim every knot: Knot {
    result[knot] == if scrap[knot] { goes_with_lion } else { cut[knot] }
  }

  var moved = cut
  for knot in 0..grid.knot_count {
    if scrap[knot] { moved[knot] = goes_with_lion }
  }

  moved
}

pub proof fn Board.bite_weakens_seams_by_one(self, at: Knot, bitten: Cord) {
  claim if @is_legal(:gnaw(at, bitten)) {
    every cut: Cut {
      cut_cost(@after(:gnaw(at, bitten)).net, cut) >= cut_cost(@net, cut) - 1
    }
  }
}
