// passboard FILE...
//
// Shows a board that counts down to the satellite passes in the files, until the operator quits.
import cli
import file_details
import io
import screen_io { ScreenIo }
import system
import tasks
import terminal
import extra/term_ui as ui
import ./backlog { Backlog, BacklogState }
import ./board { Board }
import ./feed { Controller }
import ./options { Options }
import ./pass { Pass, Second }
import ./pointing_table
import ./predictions
import ./rehearsal { Rehearsal }
import ./table_file { InUse, TableFile }
import ./terminal_link { Link }
import ./timing { FineTime }
import ./type_ahead { TypeAhead, TypeAheadState }
import ./view { App }

// How long the program has to finish after a signal such as SIGTERM.
const time_to_stop = 5s

// The dish can't be stopped until "Planning…" ends, which is worth waiting for while it has rows.
const time_to_stop_dish = 1s * pointing_table.seconds_ahead

const tick = 100ms

// The file of reports may be a log that grows for ever, so only its end is read.
const tail_bytes = 4096

// How often to try for a table that starts in the second in which it's written.
const tries_to_keep_up = 3

// How often to try stopping the dish on the way out, a second apart.
const tries_to_stop = 3

type LoadFailure { message: Text }

fn load(files: [cli.File], read_text: fn(Path) -> Text fails io.Error) -> List<Pass> {
  var sources = List<predictions.Source>()
  for file in files {
    text = read_text(file.path()) catch e { fail LoadFailure { message: e.unquoted() } }
    sources.push(predictions.Source { name: file.text(), text })
  }

  predictions.read(sources) catch problem { fail LoadFailure { message: problem.describe() } }
}

// If the files can't be read, the board carries on with the passes that it has.
fn reload(edit app: App, files: [cli.File]) {
  app.wants_reload = false
  passes = load(files, path => read_plain_text(path)) catch e {
    app.notice = "Not reloaded: {e.message}"
    return
  }

  app.notice = "Loaded {passes.size.with_noun("pass", "passes")}"
  app.board.reload(passes)
}

// Refuses a pipe or a serial port, since waiting on one would freeze the countdown.
fn open_plain_file(path: Path) -> io.File {
  file = io.open(path)
  if file.stat().kind is not :file { fail file.error(:not_file) }
  file
}

fn read_plain_text(path: Path) -> Text {
  open_plain_file(path).read_all().into_text() else fail io.error(path, :not_utf8)
}

fn read_tail(path: Path) -> List<u8> {
  file = open_plain_file(path)
  var tail = List.filled(tail_bytes, u8(0))
  size = file.read_at(max(file.size() - tail_bytes, 0), edit tail)
  tail.truncate(size)
  tail
}

// Brings the board up to date with the clock and the dish.
fn poll(edit app: App, reports: cli.File?, elapsed: Duration) {
  if edit app.rehearsal is some(rehearsal) { rehearsal.run_until(elapsed) }
  advance(edit app.board, current_time(app.rehearsal))

  file = reports else return
  tail = read_tail(file.path()) catch e { return app.board.note_feed_trouble(e.unquoted()) }
  app.board.receive(tail)
}

fn current_time(rehearsal: Rehearsal?) -> Moment { rehearsal?.now else Clock.now() }

fn advance(edit board: Board, now: Moment) {
  fine = FineTime { into_second: now.ms().floor_mod(1000), uptime: Clock.monotonic_micros() / 1000 }
  board.advance_to(now.seconds(), fine)
}

type Refusal { message: Text }

// Writes the header alone, unless that would overwrite something else, or another board's table.
fn begin_table(named: cli.File, reports: cli.File) -> TableFile {
  path = named.path()

  // A path that can't be followed is reported later, when it's used.
  is_reports = are_one_file(path, reports.path()) catch _ { false }
  if is_reports {
    fail Refusal { message: "{named.text()} is the file of reports" }
  }

  if not is_table_or_nothing(path) {
    fail Refusal { message: "{named.text()} holds something other than an earlier table" }
  }

  file = TableFile.acquire(path) catch InUse(_) {
    fail Refusal { message: "{named.text()}: another board is using it" }
  }

  file.save(pointing_table.header)
  file
}

// Neither has to exist yet, and either may be a link to where the other will be.
fn are_one_file(first: Path, second: Path) -> Bool {
  if io.stat(first) is not none or io.stat(second) is not none {
    return io.is_same_file(first, second)
  }

  io.is_within(file_details.resolve_link(first), file_details.resolve_link(second))
}

fn is_table_or_nothing(path: Path) -> Bool {
  if io.stat(path)?.kind == :folder { fail io.error(path, :is_folder) }
  file = open_plain_file(path) catch io.Error { reason: :missing, .. } { return true }
  if file.size() == 0 { return true }

  // A file that was named by mistake may be huge.
  start = file.read_exact(0, pointing_table.header.size) else return false
  start == pointing_table.header.bytes
    and file.read_all().into_text() is some(text)
    and pointing_table.is_table(text)
}

fn write_table(edit board: Board, file: TableFile) {
  // Planning takes time, and a table that began in an earlier second would make the dish jump.
  for _ in 0..tries_to_keep_up {
    advance(edit board, Clock.now())
    text = board.table_text()
    if board.reason_to_stop() is none and Clock.now().seconds() != board.now { continue }

    file.save(text) catch e { return board.note_write("{e.reason}") }
    return board.note_write(none)
  }

  board.note_write("planning can't keep up with the clock")
}

// Stops the dish, and frees the table for the next board. Returns why the dish couldn't be stopped,
// if it couldn't.
fn end_table(take file: TableFile) -> Text? {
  var failure: Text? = none
  for _ in 0..tries_to_stop {
    if failure is not none { _ = tasks.sleep(1s) }
    file.save(pointing_table.header) catch e {
      failure = e.unquoted()
      continue
    }

    return none
  }

  failure
}

// The view, with the handlers that need the clock or the files.
fn run_view(edit app: App, given: Options, held_table: TableFile?) {
  app.shown_list.check_terminal()
  before = copy app.board

  // A table doesn't wait for the next tick, but it does need the time and the latest report.
  is_poll_due = ui.every("tick", tick) or (app.board.is_table_due() and view.is_drawn("table"))
  if is_poll_due {
    poll(edit app, given.reports, ui.elapsed())
    if held_table is some(file) and app.board.is_table_due() { write_table(edit app.board, file) }
  }

  if ui.is_pressed(:char('r'), help: "reload") { app.wants_reload = true }
  view.show(edit app)

  // Jobs go first, so that the reload carries their choices over.
  is_reload_due = app.wants_reload and app.jobs.is_empty() and view.is_drawn("reload")
  if is_reload_due { reload(edit app, given.files) }

  // This comes after all that plans, since keys may have been typed meanwhile.
  if is_reload_due {
    app.shown_list.note_reload(before)
  } else if is_poll_due {
    app.shown_list.note_poll(before, app.board)
  }
}

// Takes over the terminal, runs the view until it ends, and then puts the terminal back.
fn run_on_screen(edit app: App, given: Options, take held_table: TableFile?) -> u8 {
  // While the board is up, it only writes the table, and reads files that won't keep it waiting.
  claim never uses files except [
    open_plain_file,
    io.File.size,
    io.File.read_at,
    io.File.read_all,
    TableFile.save,
  ]

  var failure: Text? = none
  grace = if given.pointing is none { time_to_stop } else { time_to_stop_dish }
  (ending, received) = terminal.full_screen(grace, screen => {
    with Backlog = BacklogState.new(), TypeAhead = TypeAheadState.new() {
      ended = with ScreenIo = screen.io() {
        with ScreenIo = Link { screen } {
          ui.run(edit app, (edit draft, edit provider) => with ui.View = edit provider {
            run_view(edit draft, given, held_table)
          })
        }
      }

      // This comes first, since putting the terminal back can wait or fail.
      failure = tasks.uncanceled(time_to_stop, () => end_table(try held_table.take()))
      terminal_link.finish()
      ended
    }
  })

  // If a signal stopped the program, it exits by that signal once main has returned.
  if received is some(signal) { Signals.exit_with_signal(signal) }
  if failure is some(reason) {
    return io.report(1, "passboard: the dish wasn't stopped: {system.unquoted_line(reason)}")
  }

  match ending {
    :quit => 0
    :interrupted => 130  // as a shell reports Ctrl-C
  }
}

pub fn main() -> u8 {
  given = cli.read<Options>("passboard") catch e { return cli.report(e) }
  dish = given.dish() catch e { return cli.report(cli.invalid("passboard", e.message)) }
  from = given.starting_pose(dish) catch e {
    return cli.report(cli.invalid("passboard", e.message))
  }

  passes = load(given.files, path => io.read_text(path)) catch e {
    return io.report(1, "passboard: {system.unquoted_line(e.message)}")
  }

  first_rise = if passes.first() is some(first) {
    Moment.from_seconds(first.rises)
  } else {
    Clock.now()
  }

  rehearsal: Rehearsal? = if given.rehearse { Rehearsal.new(first_rise) } else { none }
  controller: Controller = if given.bearings {
    :gives_bearings(from.rotation)
  } else {
    :counts_turns
  }

  board = Board.new(
    dish,
    passes,
    from,
    current_time(rehearsal).seconds(),
    controller,
    given.table_decimals(),
  )
  var app = App { board, rehearsal }, held_table: TableFile? = none
  if given.pointing is some(named) and given.reports is some(reports) {
    held_table = begin_table(named, reports) catch e {
      reason = match e {
        Refusal(refusal) => refusal.message
        io.Error(error) => error.unquoted()
      }

      return io.report(1, "passboard: can't write the table: {system.unquoted_line(reason)}")
    }

    app.board.start_pointing()
  }

  poll(edit app, given.reports, 0s)
  run_on_screen(edit app, given, held_table) catch e {
    io.report(1, "passboard: can't use the terminal: {e}")
  }
}
