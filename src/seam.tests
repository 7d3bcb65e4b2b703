import ./samples { cheapest_cut_by_columns, cord, even_net, knot, ragged_net }

test "the weakest seam of an even net is the ring around the lion" {
  seam = weakest(even_net(3))
  expect seam.strands == 12
  expect seam.cut.count(with_lion => with_lion) == 1 and seam.cut[knot("d3")]
}

test "a seam can be in several pieces, far from the lion" {
  var sample = even_net(4)
  for name in ["a1-a2", "a1-b1", "a4-a5", "a5-b5", "f1-g1", "g1-g2", "f5-g5", "g4-g5"] {
    sample.strands[cord(name)] = 1
  }

  expect weakest(sample).strands == 8
  expect weakest(sample).cut.count(with_lion => not with_lion) == 4
}

test "of equally weak seams, the one closest to the lion is found" {
  var sample = even_net(0)
  sample.strands[cord("d3-e3")] = 2
  for name in ["e3-f3", "f3-g3", "g3-g4", "g4-g5"] { sample.strands[cord(name)] = 1 }
  cut = weakest(sample).cut
  expect cut.count(with_lion => with_lion) == 2 and cut[knot("d3")] and cut[knot("e3")]
}

test "a net with no rope, or no stakes, holds nothing" {
  expect weakest(even_net(0)).strands == 0
  expect weakest(Net { ..even_net(4), roles: [:lion; knot_count] }).strands == 0
}

test "matches the slow model on any net" (sample: Net) {
  expect weakest(sample).strands == cheapest_cut_by_columns(sample)
}

test "matches the slow model when the stakes are far from the lion" (seed: u32) {
  sample = ragged_net(seed)
  expect weakest(sample).strands == cheapest_cut_by_columns(sample)
}
