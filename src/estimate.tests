import ./samples { cord, even_net, knot }

fn thinned(name: Str) -> Net {
  var sample = even_net(3)
  sample.strands[cord(name)] -= 1
  sample
}

test "a single cord from the lion to a stake scores its strands" {
  var sample = even_net(0)
  sample.roles[knot("e3")] = :stake
  sample.strands[cord("d3-e3")] = 3
  expect (soundness(sample) - 3.0).abs() < 1e-9
}

test "two equally weak seams are twice the risk of one" {
  var sample = even_net(0)
  sample.roles[knot("d1")] = :stake
  sample.strands[cord("d1-d2")] = 2
  sample.strands[cord("d2-d3")] = 2

  // Either cord can break. The knot between them can also tear off by itself, which frees nobody.
  risk = (0.04 + 0.04) / (1.0 + 0.04 * 0.04)
  expect (0.2.pow(soundness(sample)) - risk).abs() < 1e-9
}

test "a bite in the weakest seam counts for more than one elsewhere" {
  whole = soundness(even_net(3))
  expect whole - soundness(thinned("d3-e3")) > 0.9
  expect 0.0 < whole - soundness(thinned("a1-a2")) < 0.1
}

test "any net has a finite score" (sample: Net) { expect soundness(sample).is_finite() }
