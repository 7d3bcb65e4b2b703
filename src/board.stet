// The net with the animals on it, and what the mouse and the hunter may do to it.
import ./grid { Cord, Knot }
import ./net { Cut, Net, Role, cut_cost, frees_lion, max_strands, strands_broken }
import ./seam

part cut_off

pub data Board { net: Net, strength: Int, mouse: Knot }

pub type Move =
  | gnaw(at: Knot, cord: Cord)  // The mouse runs to a knot, and bites one of the cords there.
  | run(to: Knot)
  | mend(from: Cord, to: Cord)  // The hunter moves one strand.
  | pass

pub type Refusal =
  | too_far(Knot)
  | not_at_knot(Cord)
  | hole(Cord)
  | same_cord
  | beside_mouse(Cord)
  | last_strand(Cord)
  | too_thick(Cord)

pub fn Board.is_lion_free(self) -> Bool {
  claim result == any cut: Cut {
    frees_lion(@net.roles, cut) and cut_cost(@net, cut) < @strength
  }

  seam.weakest(@net).strands < @strength
}

// The rules as the player is told them. `refusal` is checked against this, so keep the two apart.
pub spec fn Board.is_legal(self, move: Move) -> Bool {
  match move {
    :gnaw(at, cord) => @can_run_to(at) and grid.touches(cord, at) and @net.strands[cord] >= 1
    :run(to) => @can_run_to(to)
    :mend(from, to) => from != to
      and @net.strands[from] >= 2
      and 1 <= @net.strands[to] <= 3
      and not grid.touches(from, @mouse)
      and not grid.touches(to, @mouse)
    :pass => true
  }
}

spec fn Board.can_run_to(self, knot: Knot) -> Bool {
  any halfway: Knot { @can_step(@mouse, halfway) and @can_step(halfway, knot) }
}

// In one step the mouse stays put, or crosses a cord that isn't a hole.
spec fn Board.can_step(self, from: Knot, to: Knot) -> Bool {
  from == to or any cord: Cord { grid.joins(cord, from, to) and @net.strands[cord] >= 1 }
}

// The mouse can stay where it is, or run along one or two cords.
pub fn Board.is_in_reach(self, knot: Knot) -> Bool {
  claim result == @can_run_to(knot)

  // The far end of any cord at the mouse's knot will do as the halfway point.
  prove every cord: Cord {
    if grid.touches(cord, @mouse) and @net.strands[cord] > 0 {
      @can_step(@mouse, grid.far_end(cord, @mouse))
    }
  }

  knot == @mouse or @is_tied(@mouse, knot) or grid.cords_at(@mouse).any(cord => {
    @net.strands[cord] > 0 and @is_tied(grid.far_end(cord, @mouse), knot)
  })
}

fn Board.is_tied(self, one: Knot, other: Knot) -> Bool {
  claim (result or one == other) == @can_step(one, other)

  grid.cord_between(one, other) is some(cord) and @net.strands[cord] > 0
}

pub fn Board.refusal(self, move: Move) -> Refusal? {
  claim (result is none) == @is_legal(move)

  match move {
    :gnaw(at, cord) => @refusal_to_gnaw(at, cord)
    :run(to) => if @is_in_reach(to) { none } else { :too_far(to) }
    :mend(from, to) if from == to => :same_cord
    :mend(from, to) => @refusal_to_borrow(from) else @refusal_to_thicken(to)
    :pass => none
  }
}

fn Board.refusal_to_gnaw(self, at: Knot, cord: Cord) -> Refusal? {
  if not grid.touches(cord, at) { return :not_at_knot(cord) }
  if @net.strands[cord] == 0 { return :hole(cord) }
  if @is_in_reach(at) { none } else { :too_far(at) }
}

pub fn Board.refusal_to_borrow(self, cord: Cord) -> Refusal? {
  if @net.strands[cord] == 1 { :last_strand(cord) } else { @refusal_to_handle(cord) }
}

pub fn Board.refusal_to_thicken(self, cord: Cord) -> Refusal? {
  if @net.strands[cord] == max_strands { :too_thick(cord) } else { @refusal_to_handle(cord) }
}

// Without these two rules, the hunter could simply undo each bite.
fn Board.refusal_to_handle(self, cord: Cord) -> Refusal? {
  if @net.strands[cord] == 0 { return :hole(cord) }
  if grid.touches(cord, @mouse) { :beside_mouse(cord) } else { none }
}

pub fn Board.after(self, move: Move) -> Board {
  proved require @refusal(move) is none

  // The mouse ends up where it ran to, and only the cords that the move names are changed.
  claim match move {
    :gnaw(at, bitten) => result.mouse == at and every cord: Cord {
      result.net.strands[cord] == @net.strands[cord] - if cord == bitten { 1 } else { 0 }
    }
    :run(to) => result.mouse == to and result.net == @net
    :mend(from, to) => every cord: Cord {
      result.net.strands[cord] - @net.strands[cord]
        == if cord == from { -1 } else if cord == to { 1 } else { 0 }
    }
    :pass => result == self
  }

  // A bite takes one strand, and nothing else changes the total.
  claim result.net.total_strands() == @net.total_strands() - if move is :gnaw(_, _) { 1 } else { 0 }

  // The hunter can't cut the mouse's paths, fill a hole or touch a cord at the mouse's knot.
  claim if move is :mend(_, _) {
    result.mouse == @mouse and every cord: Cord {
      (result.net.strands[cord] == 0) == (@net.strands[cord] == 0)
        and (not grid.touches(cord, @mouse) or result.net.strands[cord] == @net.strands[cord])
    }
  }

  claim result.strength == @strength and result.net.roles == @net.roles

  var next = self
  match move {
    :gnaw(at, cord) => {
      next.mouse = at
      next.net.strands[cord] -= 1
    }
    :run(to) => next.mouse = to
    :mend(from, to) => {
      next.net.strands[from] -= 1
      next.net.strands[to] += 1
    }
    :pass => {}
  }

  next
}

pub proof fn Board.bite_weakens_seams_by_one(self, at: Knot, bitten: Cord) {
  claim if @is_legal(:gnaw(at, bitten)) {
    every cut: Cut {
      cut_cost(@after(:gnaw(at, bitten)).net, cut) >= cut_cost(@net, cut) - 1
    }
  }
}
