import random
import ../net { Cut }
import ../samples { cord, even_net, knot, ragged_net }

fn thinned(name: Str) -> Net {
  var sample = even_net(3)
  sample.strands[cord(name)] -= 1
  sample
}

test "a single cord from the lion to a stake scores its strands" {
  var sample = even_net(0)
  sample.roles[knot("e3")] = :stake
  sample.strands[cord("d3-e3")] = 3
  expect (soundness(sample) - 3.0).abs() < 1e-9
}

test "two equally weak seams are twice the risk of one" {
  var sample = even_net(0)
  sample.roles[knot("d1")] = :stake
  sample.strands[cord("d1-d2")] = 2
  sample.strands[cord("d2-d3")] = 2

  // Either cord can break. The knot between them can also tear off by itself, which frees nobody.
  risk = (0.04 + 0.04) / (1.0 + 0.04 * 0.04)
  expect (0.2.pow(soundness(sample)) - risk).abs() < 1e-9
}

test "a bite in the weakest seam counts for more than one elsewhere" {
  whole = soundness(even_net(3))
  expect whole - soundness(thinned("d3-e3")) > 0.9
  expect 0.0 < whole - soundness(thinned("a1-a2")) < 0.1
}

test "any net has a finite score" (sample: Net) { expect soundness(sample).is_finite() }

// Adds up the odds of every cut, one cut at a time. It's only quick if few knots are plain.
fn odds_by_listing(sample: Net, stakes_torn: Bool) -> F64 {
  var total = 0.0
  for choices in 0..1 << sample.roles.count(role => role == :plain) {
    var cut: Cut = [true; knot_count], unused = choices, broken = 0
    for spot, role in sample.roles {
      if role == :stake { cut[spot] = not stakes_torn }
      if role == :plain {
        cut[spot] = unused % 2 == 1
        unused /= 2
      }
    }

    for path, strands in sample.strands {
      if cut[grid.ends(path).first] != cut[grid.ends(path).second] { broken += strands }
    }

    total += 0.2.powi(broken)
  }

  total
}

test "the sum by fronts matches a list of every cut" (seed: u32, stakes_torn: Bool) {
  var rng = random.new(seed), sample = ragged_net(seed)
  for edit role in sample.roles {
    role = if rng.below(2) == 0 { :lion } else { :stake }
  }

  for _ in 0..8 { sample.roles[rng.below(knot_count)] = :plain }
  expect (total_odds(sample, stakes_torn) / odds_by_listing(sample, stakes_torn) - 1.0).abs() < 1e-9
}
