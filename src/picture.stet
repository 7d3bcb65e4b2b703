// Draws the net in plain text.
import ./board { Board }
import ./grid { Cord, Knot, columns, cord_count, knot_count, rows }
import ./net { Cut, Role }

// How the cords of a seam are drawn.
pub table SeamStyle | across: u8 | down: u8 {
  taut              | '='        | 'H'
  torn              | 'x'        | 'x'
}

const mouse = "<:3~"

// These are in characters.
const left_margin = 5
const column_gap = 8
const row_gap = 4
const last_x = left_margin + (columns - 1) * column_gap
const last_y = 1 + (rows - 1) * row_gap
const width = last_x + 2 + mouse.size

type Canvas { lines: List<List<u8>> }

pub fn of_board(board: Board) -> Text {
  var canvas = Canvas.new()
  for cord in 0..cord_count { canvas.draw_cord(cord, board.net.strands[cord], '-', '|') }
  canvas.draw_knots(board)
  canvas.text()
}

// The part of the net that goes with the lion is shaded, and the seam runs along its edge.
pub fn of_seam(board: Board, cut: Cut, style: SeamStyle) -> Text {
  var canvas = Canvas.new()
  for knot, is_with_lion in cut {
    if is_with_lion { canvas.shade_around(knot) }
  }

  for cord in 0..cord_count {
    (across, down) = if net.severs(cut, cord) { (style.across, style.down) } else { ('-', '|') }
    canvas.draw_cord(cord, board.net.strands[cord], across, down)
  }

  canvas.draw_knots(board)
  canvas.text()
}

table symbol(role: Role) -> Str {
  :plain => "o"
  :lion  => "L"
  :stake => "#"
}

fn position(knot: Knot) -> (Int, Int) {
  (left_margin + knot / rows * column_gap, 1 + knot % rows * row_gap)
}

fn Canvas.new() -> Canvas {
  var canvas = Canvas { lines: List.filled(last_y + 1, List.filled(width, u8(' '))) }
  for column in 0..columns {
    canvas.write(position(grid.knot_at(column, 0)).0, 0, "{grid.column_name(column)}")
  }

  for row in 0..rows {
    canvas.write(1, position(grid.knot_at(0, row)).1, "{row + 1}")
  }

  canvas
}

fn Canvas.write(edit self, x: Int, y: Int, text: Str) {
  for offset, byte in text.bytes { @lines[y][x + offset] = byte }
}

fn Canvas.shade_around(edit self, knot: Knot) {
  (knot_x, knot_y) = position(knot)
  for y in max(knot_y - row_gap / 2, 1)..=min(knot_y + row_gap / 2, last_y) {
    for x in max(knot_x - column_gap / 2, left_margin)..=min(knot_x + column_gap / 2, last_x) by 2 {
      @write(x, y, ".")
    }
  }
}

fn Canvas.draw_cord(edit self, cord: Cord, strands: Int, across: u8, down: u8) {
  if strands == 0 { return }
  (left, top) = position(grid.ends(cord).first)
  (right, bottom) = position(grid.ends(cord).second)
  for x in left + 1..right { @lines[top][x] = across }
  for y in top + 1..bottom { @lines[y][left] = down }
  @write((left + right) / 2, (top + bottom) / 2, "{strands}")
}

fn Canvas.draw_knots(edit self, board: Board) {
  for knot in 0..knot_count {
    (x, y) = position(knot)
    @write(x, y, symbol(board.net.roles[knot]))
    if knot == board.mouse {
      @write(x - 1, y, "(")
      @write(x + 1, y, ")")
      @write(x + 2, if y == last_y { y - 1 } else { y + 1 }, mouse)
    }
  }
}

fn Canvas.text(self) -> Text { @lines.map(line => line.trim_end().utf8_lossy()).join("\n") }
