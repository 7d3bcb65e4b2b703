import ./samples { woven }

test "a net has four stakes and three strands to spare, and the mouse starts on the lion" (
  seed: u64,
) {
  board = woven(seed)
  expect board.net.roles.count(role => role == :stake) == 4
  expect board.net.roles.count(role => role == :lion) == 3
  expect board.net.roles[board.mouse] == :lion
  expect seam.weakest(board.net).strands == board.strength + 3
}

test "the seed decides the net" {
  expect woven(1) == woven(1)
  expect woven(1).net != woven(2).net
}
