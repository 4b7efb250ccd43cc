// The large countdown, what the dish has to do now, and how much cable it has left.
import extra/term_ui as ui
import extra/tui { Frame, Style }
import ./angle { Angle }
import ./board { Board }
import ./clock_text { span, time_of_day }
import ./dish { Dish, Rotation }
import ./outlook { Countdown }
import ./pointing { Stop }

const muted = Style { dim: true }
const warning_style = Style { color: :red, bold: true }

const countdown_rows = 3
const countdown_gap = 3

// Plan, Dish and Cable.
pub const field_rows = 3

table large_glyph(char: Char) -> [Str; 3] {
  '0'  => ["┏━┓", "┃ ┃", "┗━┛"]
  '1'  => [" ┓ ", " ┃ ", " ┻ "]
  '2'  => ["╺━┓", "┏━┛", "┗━╸"]
  '3'  => ["╺━┓", " ━┫", "╺━┛"]
  '4'  => ["╻ ╻", "┗━┫", "  ╹"]
  '5'  => ["┏━╸", "┗━┓", "╺━┛"]
  '6'  => ["┏━╸", "┣━┓", "┗━┛"]
  '7'  => ["╺━┓", "  ┃", "  ╹"]
  '8'  => ["┏━┓", "┣━┫", "┗━┛"]
  '9'  => ["┏━┓", "┗━┫", "╺━┛"]
  ':'  => ["   ", " : ", "   "]
  'd'  => [" ", " ", "d"]
  else => [" ", " ", " "]
}

fn large_row(digits: Str, row: Size) -> Text {
  digits.char_list().map(char => large_glyph(char)[row]).join("")
}

// Returns the width at which the countdown and each warning fit without wrapping.
pub fn columns_for(board: Board) -> Int {
  var columns = 0
  if board.countdown() is some(next) {
    (event, _) = heading(next.has_begun, board.is_unconfirmed())
    columns = large_row(span(next.until - board.now), 0).char_count() + countdown_gap + event.size
  }

  for warning in warnings(board) { columns = max(columns, tui.display_width(warning)) }
  columns
}

// Returns the height of the countdown and the warnings. A row is kept for a warning, so that the
// list doesn't move when one comes.
pub fn least_rows(board: Board, columns: Size) -> Int {
  countdown_rows + max(warnings(board).sum(text => tui.wrap([tui.Run { text }], columns).size), 1)
}

pub fn show(board: Board, has_fields: Bool) {
  ui.column(width: :fill, () => {
    ui.spacer()
    countdown(board)
    ui.spacer()
    if has_fields { fields(board) }
    ui.text(warnings(board).join("\n"), style: warning_style)
    ui.spacer()
  })
}

pub fn show_warnings(board: Board) {
  for warning in warnings(board) { ui.text(warning, style: warning_style) }
}

fn fields(board: Board) {
  field("Plan", instruction(board))
  field("Dish", whereabouts(board))
  rotation = board.report()?.rotation else board.planned_pose().rotation
  ui.row(() => {
    ui.label("Cable", style: muted, width: :fixed(7))
    ui.canvas(height: :fixed(1), (edit frame) => draw_cable(edit frame, board.dish(), rotation))
  })
}

fn aim(rotation: Angle, elevation: Angle) -> Text {
  "{angle.format(rotation)}, {angle.format(elevation)} up"
}

fn whereabouts(board: Board) -> Text {
  if board.report() is some(report) {
    return "{aim(report.rotation, report.elevation)}, reported at {time_of_day(report.time)}"
  }

  pose = board.planned_pose()
  "{aim(pose.rotation, pose.elevation)}, if it follows the plan"
}

fn warnings(board: Board) -> List<Text> {
  var found = List<Text>()
  if alarm(board) is some(text) { found.push(text) }
  if board.have_reports_jumped() { found.push("Reports jump at north: try --bearings") }

  pointing = board.pointing else return found
  if pointing.is_header_alone() and board.reason_to_stop() is some(reason) {
    found.push(stop_warning(reason))
  }

  if pointing.failure() is some(reason) { found.push("Can't write the table: {reason}") }
  found
}

table stop_warning(reason: Stop) -> Str {
  :by_operator => "Stopped: press g to go"
  :by_reports  => "Stopped until the reports can be trusted"
}

fn alarm(board: Board) -> Text? {
  match try board.feed_health() {
    :live => if board.is_off_plan() {
      "Off plan: planned again from the dish's report"
    } else {
      none
    }
    :turns_guessed => if board.is_off_plan() {
      "Off plan, and the cables' winding is a guess"
    } else {
      "Check the cables: their winding is a guess"
    }
    :silent => "The dish hasn't reported yet"
    :unreadable(reason) => "Bad report: {reason}"
    :stale(seconds) => "No report for {span(seconds)}: the plan is unchecked"
    :ahead_of_clock(seconds) => "Reports are {span(seconds)} ahead of the clock"
    :past_limits => "The dish reports that it's past its limits"
  }
}

fn field(name: Str, value: Str) {
  ui.row(() => {
    ui.label(name, style: muted, width: :fixed(7))
    ui.label(value, width: :fill)
  })
}

table heading(has_begun: Bool, is_unconfirmed: Bool) -> (Str, tui.Color) {
  false | _     => ("contact begins at", :cyan)
  true  | false => ("in contact until", :green)
  true  | true  => ("unconfirmed until", :yellow)
}

// Counts down to the end of the contact that's under way, or else to the start of the next.
fn countdown(board: Board) {
  Countdown { pass, has_begun, until } =
    board.countdown() else return ui.label("No contact is planned.", style: Style { bold: true })

  (event, color) = heading(has_begun, board.is_unconfirmed())
  style = Style { color, bold: true }
  digits = span(until - board.now)
  ui.row(gap: countdown_gap, () => {
    ui.column(width: :fit, () => {
      for row in 0..countdown_rows { ui.label(large_row(digits, row), style: style) }
    })

    ui.column(width: :fill, () => {
      ui.label(board.pass(pass).satellite, style: style)
      ui.label(event)
      ui.label(time_of_day(until))
    })
  })
}

fn instruction(board: Board) -> Text {
  leg = board.legs_ahead().first() else return "Hold still"
  if leg.start > board.now { return "Hold still for {span(leg.start - board.now)}" }

  verb = match leg.activity {
    :contact => "Track"
    :slew(:turning) => "Turn"
    :slew(:unwinding) => "Unwind"
    :slew(:catching_up) => "Catch up"
  }

  "{verb} to {aim(leg.to.rotation, leg.to.elevation)}, {span(leg.end - board.now)} to go"
}

// Draws the range of rotation, with a mark for the dish.
fn draw_cable(edit frame: Frame, dish: Dish, rotation: Rotation) {
  (low, high) = ("{angle.format(dish.min_rotation)} ├", "┤ {angle.format(dish.max_rotation)}")
  cells = frame.columns - low.char_count() - high.char_count()
  if cells < 1 { return }

  frame.put(0, 0, "{low}{"─".repeat(cells)}{high}", muted)
  range = dish.max_rotation - dish.min_rotation
  cell = if range == 0 { 0 } else { (rotation - dish.min_rotation) * cells / range }
  frame.put(low.char_count() + cell.clamp(0, cells - 1), 0, "●", Style { color: :cyan, bold: true })
}
