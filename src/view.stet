// The screen's layout, and what each key does.
import extra/term_ui as ui
import extra/tui { Style }
import ./board { Board }
import ./clock_text
import ./job { Job }
import ./pass { Change }
import ./pass_detail
import ./pass_table
import ./rehearsal { Rehearsal }
import ./shown_list { ShownList }
import ./sky_plot
import ./status_panel

const notice_time = 6s
const notice_style = Style { color: :yellow, bold: true }
const no_report_notice = "Nothing changed: no readable report within 5 seconds"

const min_columns = 60
const min_rows = 14

// The blank columns at each side of the screen, and beside the sky plot.
const margin = 1

const header_rows = 1

// The list's headings, and the selected pass.
const least_list_rows = 2

// The selected pass's strip, with its separator, title and legend.
const detail_rows = 4

pub data App {
  board: Board,
  // This is none if the board runs on the real clock.
  rehearsal: Rehearsal? = none,
  // This takes the place of the help for a few seconds.
  notice: Text = "",
  // Planning holds up the screen, so these wait until "Planning…" has been drawn.
  jobs: List<Job> = [],
  wants_reload: Bool = false,
  shown_list: ShownList = ShownList.new(),
}

fn App.on_screen(self) -> read Board { @shown_list.older_board() else @board }

// The position is in the list that's on the screen.
fn App.select(edit self, position: Size) {
  if edit @shown_list.older_board() is some(older) {
    older.select(position)
    @board.select_same_as(older.pass(position))
  } else {
    @board.select(position)
  }
}

// This runs again after every key or timer, so it changes the board only inside a handler.
pub fn show(edit app: App) {
  if not app.jobs.is_empty() and is_drawn("jobs") {
    for job in replace(edit app.jobs, []) { carry_out(edit app, job) }
  }

  keys(edit app)
  ui.with_size((columns, rows) => {
    if columns < min_columns or rows < min_rows { return too_small(edit app) }

    header(app)
    status_rows = status_panel.least_rows(app.on_screen(), columns - 2 * margin)
    body(edit app, status_rows)

    // A long notice mustn't crowd out the countdown, the warnings or the selected pass.
    spare_rows = rows - header_rows - status_rows - least_list_rows
    ui.row(height: :at_most(max(spare_rows, 0)), padding: (margin, 0), () => footer(edit app))
  })
}

// Returns true once the frame that first calls this has been drawn. It isn't `ui.after`, which
// wouldn't fire again for a key that came before the next frame.
pub fn is_drawn(name: Str) -> Bool { ui.every(name, 1ms) }

// Keys that are typed ahead arrive with no frame between them, and have to keep their order.
fn request(edit app: App, job: Job) {
  if app.jobs.is_empty() and not job.plans_again(app.board) { return carry_out(edit app, job) }
  app.jobs.push(job)
}

fn carry_out(edit app: App, job: Job) {
  if job.needs_report() {
    app.notice = if app.board.has_fresh_report() { "" } else { no_report_notice }
  }

  job.run(edit app.board)
}

fn request_for_selected(edit app: App, change: Change) {
  position = app.on_screen().selected() else return
  request(edit app, :choose(change, Frozen.of(app.on_screen().pass(position))))
}

fn keys(edit app: App) {
  if ui.is_pressed(:char('s'), help: "skip") { request_for_selected(edit app, :toggle_skip) }

  if ui.is_pressed(:char('+'), help: "raise") or ui.is_pressed(:char('=')) {
    request_for_selected(edit app, :raise)
  }

  if ui.is_pressed(:char('-'), help: "lower") { request_for_selected(edit app, :lower) }

  if edit app.rehearsal is some(rehearsal) and ui.is_pressed(:char('f'), help: "fast-forward") {
    rehearsal.change_pace()
  }

  if app.board.pointing is not none {
    if ui.is_pressed(:char('x'), help: "stop") { request(edit app, :stop) }
    if ui.is_pressed(:char('g'), help: "go") { request(edit app, :go) }
  }

  winding_keys(edit app)
  if ui.is_pressed(:char('q'), help: "quit") { ui.quit() }
}

fn winding_keys(edit app: App) {
  if app.board.controller is :gives_bearings(_) {
    if ui.is_pressed(:char('w'), help: "winding") { request(edit app, :next_winding) }
    if ui.is_pressed(:char('c'), help: "confirm") { request(edit app, :confirm_winding) }
  } else if app.board.have_reports_jumped() and ui.is_pressed(:char('c'), help: "clear") {
    request(edit app, :dismiss_jump)
  }
}

fn too_small(edit app: App) {
  status_panel.show_warnings(app.on_screen())
  ui.column(height: :fill, () => {
    ui.text("The terminal is too small (under {min_columns}×{min_rows})")
    ui.row(height: :fill, () => footer(edit app))
  })

  // The list takes no room, but it still takes the keys that select a pass.
  ui.column(height: :fixed(0), () => pass_list(edit app, 0))
}

fn pass_list(edit app: App, width: Size) {
  if pass_table.show(app.on_screen(), width) is some(position) { app.select(position) }
}

// The sky plot is the first to give way, then the strip, and then the panel's fields.
fn body(edit app: App, status_rows: Int) {
  board = copy app.on_screen()
  ui.with_size((columns, rows) => {
    spare_rows = rows - status_rows - least_list_rows
    has_fields = spare_rows >= status_panel.field_rows
    panel_rows = status_rows + if has_fields { status_panel.field_rows } else { 0 }

    // An odd number of rows puts the zenith in the middle of one.
    sky_rows = min(rows / 2, columns / 6).clamp(9, 19) | 1
    sky_columns = sky_plot.columns_for(sky_rows)
    has_sky = rows >= max(sky_rows, panel_rows) + least_list_rows + detail_rows
      and columns >= sky_columns + status_panel.columns_for(board) + 3 * margin

    top_rows = if has_sky { max(sky_rows, panel_rows) } else { panel_rows }
    ui.row(height: :fixed(top_rows), gap: margin, padding: (margin, 0), () => {
      if has_sky {
        ui.canvas(width: :fixed(sky_columns), (edit frame) => sky_plot.draw(edit frame, board))
      }

      status_panel.show(board, has_fields)
    })

    ui.column(height: :fill, padding: (margin, 0), () => pass_list(edit app, columns))
    if spare_rows >= status_panel.field_rows + detail_rows {
      ui.separator()
      if board.selected() is some(position) { pass_detail.show(board, position) }
    }
  })
}

fn footer(edit app: App) {
  if app.wants_reload or not app.jobs.is_empty() or app.shown_list.awaits_keys() {
    return ui.label("Planning…", style: notice_style)
  }

  if app.notice.is_empty() { return ui.key_help() }
  ui.text(app.notice, style: notice_style, width: :fill)
  if ui.after(app.notice, notice_time) { app.notice.clear() }
}

fn header(app: App) {
  board = app.on_screen()
  ui.row(gap: 2, padding: (margin, 0), style: Style { reverse: true }, () => {
    contact = clock_text.span(board.plan.route.value.total_contact(board.now))
    ui.label("Expected contact {contact}", style: Style { bold: true })
    ui.spacer()
    if app.rehearsal is some(rehearsal) { ui.label("REHEARSAL at {rehearsal.pace.factor}×") }
    ui.label(clock_text.date_and_time(board.now))
  })
}
