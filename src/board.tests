import ./samples { cheapest_cut_by_columns, cord, even_net, knot, ragged_net, reach_by_spreading }

// Every cord has two strands but these, so the weakest seam has eight.
fn sample_board(exceptions: [(Str, net.Strands)] = []) -> Board {
  var board = Board { net: even_net(2), strength: 8, mouse: knot("d3") }
  for (name, strands) in exceptions { board.net.strands[cord(name)] = strands }
  board
}

fn mend(from: Str, to: Str) -> Move { :mend(cord(from), cord(to)) }

test "a tie holds the lion, and one strand less frees him" {
  board = sample_board()
  expect not board.is_lion_free()
  expect board.after(:gnaw(knot("d3"), cord("d3-e3"))).is_lion_free()
  expect not board.after(:gnaw(knot("b3"), cord("a3-b3"))).is_lion_free()
}

test "the lion is free exactly when the slow model's cut is below his strength" (sample: Net) {
  cheapest = cheapest_cut_by_columns(sample)
  expect not Board { net: sample, strength: cheapest, mouse: 0 }.is_lion_free()
  expect Board { net: sample, strength: cheapest + 1, mouse: 0 }.is_lion_free()
}

test "the mouse runs along at most two cords, and never over a hole" {
  board = sample_board([("d3-e3", 0), ("d1-d2", 0)])
  var in_reach = List<Text>()
  for spot in 0..grid.knot_count {
    if board.refusal(:run(spot)) is none { in_reach.push(grid.knot_name(spot)) }
  }

  expect in_reach.join(" ") == "b3 c2 c3 c4 d2 d3 d4 d5 e2 e4"
}

test "from every knot, the mouse can run and gnaw just where the slow model says" (seed: u32) {
  sample = ragged_net(seed)
  for mouse in 0..grid.knot_count {
    board = Board { net: sample, strength: 0, mouse }
    for spot, is_reached in reach_by_spreading(sample, mouse) {
      expect board.refusal(:run(spot)) == if is_reached { none } else { :too_far(spot) }
      for bitten in grid.cords_at(spot) {
        can_gnaw = is_reached and sample.strands[bitten] > 0
        expect (board.refusal(:gnaw(spot, bitten)) is none) == can_gnaw
      }
    }
  }
}

test "a bite moves the mouse and thins the cord" {
  bitten = sample_board().after(:gnaw(knot("c2"), cord("b2-c2")))
  expect bitten == Board { ..sample_board([("b2-c2", 1)]), mouse: knot("c2") }
}

test "a run moves only the mouse, and a pass changes nothing" {
  board = sample_board([("d3-e3", 0), ("c2-c3", 1)])
  expect board.after(:run(knot("c2"))) == Board { ..board, mouse: knot("c2") }
  expect board.after(:pass) == board
}

test "the mouse has to be able to get its teeth on the cord" {
  board = sample_board([("d3-e3", 0)])
  expect board.refusal(:gnaw(knot("a3"), cord("a3-b3"))) == :too_far(knot("a3"))
  expect board.refusal(:gnaw(knot("d3"), cord("a3-b3"))) == :not_at_knot(cord("a3-b3"))
  expect board.refusal(:gnaw(knot("d3"), cord("d3-e3"))) == :hole(cord("d3-e3"))
}

test "mending moves one strand" {
  expect sample_board().after(mend("a1-b1", "b3-c3")) == sample_board([("a1-b1", 1), ("b3-c3", 3)])
}

test "each mend that's refused" {
  board = sample_board([("a1-a2", 0), ("a2-a3", 1), ("a3-a4", 4)])
  expect board.refusal(mend("b1-b2", "b1-b2")) == :same_cord
  expect board.refusal(mend("a1-a2", "b1-b2")) == :hole(cord("a1-a2"))
  expect board.refusal(mend("b1-b2", "a1-a2")) == :hole(cord("a1-a2"))
  expect board.refusal(mend("a2-a3", "b1-b2")) == :last_strand(cord("a2-a3"))
  expect board.refusal(mend("b1-b2", "a3-a4")) == :too_thick(cord("a3-a4"))
  expect board.refusal(mend("d3-e3", "b1-b2")) == :beside_mouse(cord("d3-e3"))
  expect board.refusal(mend("b1-b2", "d2-d3")) == :beside_mouse(cord("d2-d3"))
  expect board.refusal(mend("a3-a4", "a2-a3")) is none
}
