fn board_for(seed: u64) -> Board {
  var rng = random.new(seed)
  new_board(edit rng)
}

test "a net has four stakes and three strands to spare, and the mouse starts on the lion" (
  seed: u64,
) {
  board = board_for(seed)
  expect board.net.roles.count(role => role == :stake) == 4
  expect board.net.roles.count(role => role == :lion) == 3
  expect board.net.roles[board.mouse] == :lion
  expect seam.weakest(board.net).strands == board.strength + 3
}

test "the seed decides the net" {
  expect board_for(1) == board_for(1)
  expect board_for(1).net != board_for(2).net
}
