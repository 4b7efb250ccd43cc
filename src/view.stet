// The screen's layout, and what each key does.
import extra/term_ui as ui
import extra/tui { Style }
import ./board { Board }
import ./clock_text
import ./pass_detail
import ./pass_table
import ./rehearsal { Rehearsal }
import ./sky_plot
import ./status_panel

const notice_time = 6s

pub data App {
  board: Board,
  // This is none if the board runs on the real clock.
  rehearsal: Rehearsal? = none,
  // This takes the place of the help for a few seconds.
  notice: Text = "",
}

// This runs again after every key or timer, so it changes the board only inside a handler.
pub fn show(edit app: App) {
  header(app)
  body(edit app.board)

  if ui.is_pressed(:char('s'), help: "skip") { app.board.toggle_skip() }
  if ui.is_pressed(:char('+'), help: "raise") or ui.is_pressed(:char('=')) { app.board.raise() }
  if ui.is_pressed(:char('-'), help: "lower") { app.board.lower() }
  if edit app.rehearsal is some(rehearsal) and ui.is_pressed(:char('f'), help: "fast-forward") {
    rehearsal.change_pace()
  }

  winding_keys(edit app)
  if ui.is_pressed(:char('q'), help: "quit") { ui.quit() }
  ui.row(padding: (1, 0), () => {
    if app.notice.is_empty() { return ui.key_help() }
    ui.text(app.notice, style: Style { color: :yellow, bold: true }, width: :fill)
    if ui.after(app.notice, notice_time) { app.notice.clear() }
  })
}

fn winding_keys(edit app: App) {
  if app.board.controller is :gives_bearings(_) {
    if ui.is_pressed(:char('w'), help: "winding") and check_report(edit app) {
      app.board.next_winding()
    }

    if ui.is_pressed(:char('c'), help: "confirm") and check_report(edit app) {
      app.board.confirm_winding()
    }
  } else if app.board.have_reports_jumped() and ui.is_pressed(:char('c'), help: "clear") {
    app.board.dismiss_jump()
  }
}

// Returns whether there's a report to go by, and tells the operator if there isn't.
fn check_report(edit app: App) -> Bool {
  is_fresh = app.board.has_fresh_report()
  app.notice = if is_fresh { "" } else { "Nothing changed: no readable report within 5 seconds" }
  is_fresh
}

fn body(edit board: Board) {
  ui.with_size((columns, rows) => {
    // An odd number of rows puts the zenith in the middle of one.
    sky_rows = min(rows / 2, columns / 6).clamp(9, 19) | 1
    ui.row(height: :fixed(sky_rows), gap: 1, padding: (1, 0), () => {
      ui.canvas(
        width: :fixed(sky_plot.columns_for(sky_rows)),
        (edit frame) => sky_plot.draw(edit frame, board),
      )
      status_panel.show(board)
    })

    ui.column(height: :fill, padding: (1, 0), () => pass_table.show(edit board, columns))
    ui.separator()
    if board.selected() is some(position) { pass_detail.show(board, position) }
  })
}

fn header(app: App) {
  board = app.board
  ui.row(gap: 2, padding: (1, 0), style: Style { reverse: true }, () => {
    contact = clock_text.span(board.route.value.total_contact(board.now))
    ui.label("Expected contact {contact}", style: Style { bold: true })
    ui.spacer()
    if app.rehearsal is some(rehearsal) { ui.label("REHEARSAL at {rehearsal.pace.factor}×") }
    ui.label(clock_text.date_and_time(board.now))
  })
}
