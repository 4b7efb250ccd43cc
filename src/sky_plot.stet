// The sky as on a map: north is up, east is right, the rim is the horizon and the middle is
// overhead.
import extra/tui { Frame, Style }
import ./angle { Direction, degree, full_turn, right_angle }
import ./board { Board }
import ./outlook { Mark, mark_between }
import ./pass_detail { style_of, symbol }

// A long pass is drawn with about this many of its seconds, which is more than the plot has dots.
const most_points = 2000

const muted = Style { dim: true }

const compass = [("N", 0), ("E", 90), ("S", 180), ("W", 270)]

// A braille character is two dots wide and four tall. These are the dots' bits, by row and column.
const dot_bits: [[u32; 2]; 4] = [[1, 8], [2, 16], [4, 32], [64, 128]]

// Those dots are about square, so a plot this wide is round.
pub fn columns_for(rows: Size) -> Size { rows * 2 + 1 }

pub fn draw(edit frame: Frame, board: Board) {
  if frame.rows == 0 or frame.columns == 0 { return }

  horizon =
    List.filled_by(full_turn / degree, at => Direction { bearing: at * degree, elevation: 0 })
  draw_dots(edit frame, horizon.map(direction => (direction, muted)))
  put(edit frame, Direction { bearing: 0, elevation: right_angle }, "+", muted)
  if board.selected() is some(position) { draw_pass(edit frame, board, position) }
  for (letter, bearing) in compass {
    put(edit frame, Direction { bearing: bearing * degree, elevation: 0 }, letter, Style {})
  }

  for position in board.listed() {
    direction = board.pass(position).direction_at(board.now) else continue
    put(edit frame, direction, "*", Style { color: :yellow, bold: true })
  }

  put(edit frame, board.planned_pose().direction(), "○", Style { color: :cyan, bold: true })
  if board.report() is some(report) {
    color: tui.Color = if board.feed_health() == :live { :cyan } else { :red }
    put(edit frame, report.pose().direction(), "●", Style { color, bold: true })
  }
}

fn draw_pass(edit frame: Frame, board: Board, position: Size) {
  (pass, timeline) = (board.pass(position), board.timeline(position))
  var dots = List<(Direction, Style)>()
  for at in 0..pass.path.size by pass.path.size.ceil_div(most_points) {
    mark = mark_between(timeline, pass.rises + at, pass.rises + at + 1)
    dots.push((pass.path[at], if mark is some(known) { style_of(known) } else { muted }))
  }

  draw_dots(edit frame, dots)
  put(edit frame, pass.path[0], "^", Style {})
  for stretch in timeline {
    if stretch.mark is not :too_fast { continue }
    middle = pass.path[(stretch.start + stretch.end) / 2 - pass.rises]
    put(edit frame, middle, symbol(Mark.too_fast), style_of(Mark.too_fast))
  }
}

// Replaces each cell that has any of the dots. It takes the style of the last.
fn draw_dots(edit frame: Frame, dots: [(Direction, Style)]) {
  var cells = Map<(Int, Int), (u32, Style)>()
  for (direction, style) in dots {
    (x, y) = dot_at(frame, direction)
    edit cell = cells.get_or_insert((x / 2, y / 4), (0, style))
    cell = (cell.0 | dot_bits[y % 4][x % 2], style)
  }

  for (column, row), (bits, style) in cells {
    braille = Char.of(0x2800 + bits) else panic("braille has a character for any eight dots")
    frame.put(column, row, "{braille}", style)
  }
}

fn put(edit frame: Frame, direction: Direction, text: Str, style: Style) {
  (x, y) = dot_at(frame, direction)
  frame.put(x / 2, y / 4, text, style)
}

// A direction that's below the horizon is drawn on the rim.
fn dot_at(frame: Frame, direction: Direction) -> (Int, Int) {
  (width, height) = (frame.columns * 2, frame.rows * 4)
  radius = F64(min(width, height) - 1) / 2.0
  distance = radius * F64(right_angle - max(direction.elevation, 0)) / F64(right_angle)
  bearing = angle.to_radians(direction.bearing)
  x = F64(width) / 2.0 + distance * bearing.sin()
  y = F64(height) / 2.0 - distance * bearing.cos()
  (x.to_int_clamped(0, width - 1), y.to_int_clamped(0, height - 1))
}
