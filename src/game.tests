import ./samples { cord, even_net, knot }

// The weakest seam has eight strands.
fn sample_game(strength: Int, mouse_turns: Size) -> Game {
  Game.new(Board { net: even_net(2), strength, mouse: knot("d3") }, mouse_turns)
}

fn bite_by_lion() -> Move { :gnaw(knot("d3"), cord("d3-e3")) }

test "the hunter wins if the net holds after the mouse's last turn" {
  var game = sample_game(7, 2)
  game.play(bite_by_lion())
  expect game.turn == :hunter and game.outcome() is none
  game.play(:pass)
  expect game.turn == :mouse and game.outcome() is none
  game.play(:pass)
  expect game.outcome() == :held
}

test "a bite on the last turn still frees the lion" {
  var game = sample_game(8, 1)
  game.play(bite_by_lion())
  expect game.outcome() == :escaped
}

test "the hunter frees the lion if he borrows from the weakest seam" {
  var game = sample_game(8, 5)
  game.play(:run(knot("b3")))
  game.play(:mend(cord("d3-e3"), cord("f1-g1")))
  expect game.outcome() == :escaped
}

test "the hunter can move a strand within a seam that has none to spare" {
  var game = sample_game(8, 5)
  game.play(:run(knot("b3")))
  game.play(:mend(cord("d3-e3"), cord("d2-d3")))
  expect game.outcome() is none
}

test "a refused move doesn't use up the turn" {
  var game = sample_game(7, 2)
  expect game.play(:run(knot("a1"))) fails :too_far(_)
  expect game == sample_game(7, 2)
}
