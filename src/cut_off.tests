import ./samples { cord, knot }

test "a mouse that gnaws through its last cord can't leave its knot" {
  board = Board { ..sample_board([("a1-a2", 0), ("a1-b1", 1)]), mouse: knot("c1") }
  cut_off = board.after(:gnaw(knot("a1"), cord("a1-b1")))
  for spot in 0..grid.knot_count { expect cut_off.is_in_reach(spot) == (spot == knot("a1")) }
}

test "the mouse is cut off once holes part it from the lion, or from every stake" {
  corner = Board { ..sample_board([("a1-a2", 0), ("a1-b1", 1)]), mouse: knot("c1") }
  expect not corner.is_cut_off()
  expect corner.after(:gnaw(knot("a1"), cord("a1-b1"))).is_cut_off()
  expect not corner.after(:gnaw(knot("b1"), cord("a1-b1"))).is_cut_off()
  expect sample_board([("c3-d3", 0), ("d3-e3", 0), ("d2-d3", 0), ("d3-d4", 0)]).is_cut_off()
}
