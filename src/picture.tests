import ./samples { cord, even_net, knot, ragged_net }
import ./seam

fn sample_board() -> Board {
  var board = Board { net: even_net(4), strength: 9, mouse: knot("g5") }
  for name in ["c2-d2", "d1-d2", "c3-d3", "d3-d4"] { board.net.strands[cord(name)] = 1 }
  board.net.strands[cord("d2-e2")] = 0
  board
}

test "any board can be drawn, with or without its seam" (board: Board, style: SeamStyle) {
  expect of_board(board).contains("<:3~")
  expect of_seam(board, seam.weakest(board.net).cut, style).lines().size == 18
}

test "each cord shows its strands, and is marked exactly if it's in the seam" (
  seed: u32,
  spot: Knot,
) {
  board = Board { net: ragged_net(seed), strength: 0, mouse: spot }
  weakest = seam.weakest(board.net)
  lines = of_seam(board, weakest.cut, :torn).lines().map(line => line.pad_end(60))
  var marked_strands = 0
  for drawn, strands in board.net.strands {
    (first, second) = (grid.ends(drawn).first, grid.ends(drawn).second)
    x = 5 + 4 * (first / 5 + second / 5)
    y = 1 + 2 * (first % 5 + second % 5)
    expect lines[y][x..x + 1].to_int() == if strands > 0 { strands } else { none }

    mark = if second == first + 1 { lines[y - 1][x] } else { lines[y][x - 1] }
    expect (mark == 'x') == (strands > 0 and weakest.cut[first] != weakest.cut[second])
    if mark == 'x' { marked_strands += strands }
  }

  expect marked_strands == weakest.strands
}

test "a knot is shaded exactly if it goes with the lion" (cut: Cut) {
  board = Board { net: even_net(2), strength: 0, mouse: knot("d3") }
  lines = of_seam(board, cut, :taut).lines().map(line => line.pad_end(60))
  for spot, is_with_lion in cut {
    // This looks just above the knot and to its left, or on the other side at the net's edge.
    x = if spot < 5 { 7 } else { 3 + 8 * (spot / 5) }
    y = if spot % 5 == 0 { 2 } else { 4 * (spot % 5) }
    expect (lines[y][x] == '.') == is_with_lion
  }
}

test "the net shows its strands, holes, stakes, lion and mouse" {
  expect of_board(sample_board()) == """
         a       b       c       d       e       f       g
     1   #---4---o---4---o---4---o---4---o---4---o---4---#
         |       |       |       |       |       |       |
         4       4       4       1       4       4       4
         |       |       |       |       |       |       |
     2   o---4---o---4---o---1---o       o---4---o---4---o
         |       |       |       |       |       |       |
         4       4       4       4       4       4       4
         |       |       |       |       |       |       |
     3   o---4---o---4---o---1---L---4---o---4---o---4---o
         |       |       |       |       |       |       |
         4       4       4       1       4       4       4
         |       |       |       |       |       |       |
     4   o---4---o---4---o---4---o---4---o---4---o---4---o
         |       |       |       |       |       |       |
         4       4       4       4       4       4       4
         |       |       |       |       |       |       | <:3~
     5   #---4---o---4---o---4---o---4---o---4---o---4--(#)
    """
}

test "a seam is drawn around the shaded part that goes with the lion" {
  board = sample_board()
  expect of_seam(board, seam.weakest(board.net).cut, :taut) == """
         a       b       c       d       e       f       g
     1   #---4---o---4---o---4---o---4---o---4---o---4---#
         |       |       |       H       |       |       |
         4       4       4   . . 1 . .   4       4       4
         |       |       |   . . H . .   |       |       |
     2   o---4---o---4---o===1===o . .   o---4---o---4---o
         |       |       |   . . | . .   |       |       |
         4       4       4   . . 4 . .   4       4       4
         |       |       |   . . | . .   |       |       |
     3   o---4---o---4---o===1===L===4===o---4---o---4---o
         |       |       |   . . H . .   |       |       |
         4       4       4   . . 1 . .   4       4       4
         |       |       |       H       |       |       |
     4   o---4---o---4---o---4---o---4---o---4---o---4---o
         |       |       |       |       |       |       |
         4       4       4       4       4       4       4
         |       |       |       |       |       |       | <:3~
     5   #---4---o---4---o---4---o---4---o---4---o---4--(#)
    """
}
