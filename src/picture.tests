import ./samples { cord, even_net, knot }
import ./seam

fn sample_board() -> Board {
  var board = Board { net: even_net(4), strength: 9, mouse: knot("g5") }
  for name in ["c2-d2", "d1-d2", "c3-d3", "d3-d4"] { board.net.strands[cord(name)] = 1 }
  board.net.strands[cord("d2-e2")] = 0
  board
}

test "any board can be drawn, with or without its seam" (board: Board, style: SeamStyle) {
  expect of_board(board).contains("<:3~")
  expect of_seam(board, seam.weakest(board.net).cut, style).lines().size == 18
}

test "the net shows its strands, holes, stakes, lion and mouse" {
  expect of_board(sample_board()) == """
         a       b       c       d       e       f       g
     1   #---4---o---4---o---4---o---4---o---4---o---4---#
         |       |       |       |       |       |       |
         4       4       4       1       4       4       4
         |       |       |       |       |       |       |
     2   o---4---o---4---o---1---o       o---4---o---4---o
         |       |       |       |       |       |       |
         4       4       4       4       4       4       4
         |       |       |       |       |       |       |
     3   o---4---o---4---o---1---L---4---o---4---o---4---o
         |       |       |       |       |       |       |
         4       4       4       1       4       4       4
         |       |       |       |       |       |       |
     4   o---4---o---4---o---4---o---4---o---4---o---4---o
         |       |       |       |       |       |       |
         4       4       4       4       4       4       4
         |       |       |       |       |       |       | <:3~
     5   #---4---o---4---o---4---o---4---o---4---o---4--(#)
    """
}

test "a seam is drawn around the shaded part that goes with the lion" {
  board = sample_board()
  expect of_seam(board, seam.weakest(board.net).cut, :taut) == """
         a       b       c       d       e       f       g
     1   #---4---o---4---o---4---o---4---o---4---o---4---#
         |       |       |       H       |       |       |
         4       4       4   . . 1 . .   4       4       4
         |       |       |   . . H . .   |       |       |
     2   o---4---o---4---o===1===o . .   o---4---o---4---o
         |       |       |   . . | . .   |       |       |
         4       4       4   . . 4 . .   4       4       4
         |       |       |   . . | . .   |       |       |
     3   o---4---o---4---o===1===L===4===o---4---o---4---o
         |       |       |   . . H . .   |       |       |
         4       4       4   . . 1 . .   4       4       4
         |       |       |       H       |       |       |
     4   o---4---o---4---o---4---o---4---o---4---o---4---o
         |       |       |       |       |       |       |
         4       4       4       4       4       4       4
         |       |       |       |       |       |       | <:3~
     5   #---4---o---4---o---4---o---4---o---4---o---4--(#)
    """
}
