import ./picture { SeamStyle }
import ./samples { cheapest_cut_by_columns, cord, even_net, knot, ragged_net, reach_by_spreading }

fn sample_board(strength: Int) -> Board {
  var board = Board { net: even_net(2), strength, mouse: knot("d3") }
  board.net.strands[cord("d3-e3")] = 0
  board
}

fn last_lines(text: Str, count: Size) -> Text { text.lines().last_items(count).join("\n") }

test "an escape shows the seam that tore" {
  text = ending(sample_board(7), :escaped, :mouse)
  expect text.contains("oxxx2xx(L)")
  expect last_lines(text, 4) == """
    The lion heaves, the net rips, and he bursts free!
    The seam that tore (x): c3-d3 d2-d3 d3-d4.
    The weakest seam has 6 strands, and the lion's strength is 7.
    You win.
    """
  expect ending(sample_board(7), :escaped, :hunter).ends_with("You lose.")
}

test "the dawn shows the seam that held" {
  text = ending(sample_board(6), :held, :hunter)
  expect text.contains("o===2==(L)")
  expect last_lines(text, 4) == """
    Dawn breaks. The lion heaves once more, but the net holds.
    The seam that held (= and H): c3-d3 d2-d3 d3-d4.
    The weakest seam has 6 strands, and the lion's strength is 6.
    You win.
    """
  expect ending(sample_board(6), :held, :mouse).ends_with("You lose.")
}

test "the cords that are listed are a cheapest cut, and cutting them frees the lion" (
  board: Board,
) {
  listed = cord_list(board, seam.weakest(board.net))
  var torn = board.net, strands = 0
  if listed != "nothing but holes" {
    for name in listed.words() { strands += replace(edit torn.strands[cord(name)], 0) }
  }

  expect strands == cheapest_cut_by_columns(board.net)
  expect cheapest_cut_by_columns(torn) == 0
}

// A slow model, which follows the cords as far as they go.
fn can_get_to(board: Board, role: net.Role) -> Bool {
  for at, is_reached in reach_by_spreading(board.net, board.mouse, grid.knot_count) {
    if is_reached and board.net.roles[at] == role { return true }
  }

  false
}

// What has to follow the line that says where the mouse is.
fn warning_by_spreading(board: Board) -> Str {
  if can_get_to(board, :lion) and can_get_to(board, :stake) { return "" }
  "\nHoles have cut you off, so no bite can free the lion. Type retry or undo to go back."
}

test "from every knot, the mouse is told that it's cut off just when the slow model says" (
  seed: u32,
) {
  // With this many holes, most nets are in several pieces.
  var sample = ragged_net(seed)
  for edit strands in sample.strands { strands = max(strands - 1, 0) }
  for mouse in 0..grid.knot_count {
    board = Board { net: sample, strength: 0, mouse }
    expect position(Game.new(board, 2)).cut_text(" before dawn.").1 == warning_by_spreading(board)
  }
}

test "a turn shows the board as it is, and how far the lion is from escaping" (
  seed: u32,
  mouse: grid.Knot,
  strength: u8,
) {
  board = Board { net: ragged_net(seed), strength, mouse }
  strands = cheapest_cut_by_columns(board.net).with_noun("strand", "strands")
  expect position(Game.new(board, 1)) == """
    {picture.of_board(board)}

    The weakest seam has {strands}, and the lion's strength is {strength}.
    The mouse is at {knot_name(mouse)}, with 1 turn left before dawn.{warning_by_spreading(board)}
    """
}

test "the seam command and both endings draw and list the weakest seam" (seed: u32) {
  board = Board { net: ragged_net(seed), strength: 0, mouse: knot("d3") }
  weakest = seam.weakest(board.net)
  for (text, style) in [
    (weakest_seam(board), SeamStyle.taut),
    (ending(board, :held, :mouse), SeamStyle.taut),
    (ending(board, :escaped, :mouse), SeamStyle.torn),
  ] {
    expect text.starts_with(picture.of_seam(board, weakest.cut, style))
    expect text.contains("): {cord_list(board, weakest)}.")
  }
}

test "a bite says what's left of the cord" {
  expect report(:mouse, :gnaw(knot("d3"), cord("c3-d3")), sample_board(6))
    == "The mouse, at d3, gnaws c3-d3 down to 2."
  expect report(:mouse, :gnaw(knot("d3"), cord("d3-e3")), sample_board(6))
    == "The mouse, at d3, gnaws right through d3-e3."
}

test "the help fits an 80-column terminal" {
  expect help(each(Side.all)).lines().all(line => line.size < 80)
}
