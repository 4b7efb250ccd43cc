// passboard FILE...
//
// Shows a board that counts down to the satellite passes in the files, until the operator quits.
import cli
import io
import screen_io { ScreenIo }
import system
import terminal
import extra/term_ui as ui
import ./board { Board }
import ./feed { Controller }
import ./options { Options }
import ./pass { Pass, Second }
import ./predictions
import ./rehearsal { Rehearsal }
import ./view { App }

// How long the program has to finish after a signal such as SIGTERM.
const time_to_stop = 5s

const tick = 100ms

// The file of reports may be a log that grows for ever, so only its end is read.
const tail_bytes = 4096

type LoadFailure { message: Text }

fn load(files: [cli.File], read_text: fn(Path) -> Text fails io.Error) -> List<Pass> {
  var sources = List<predictions.Source>()
  for file in files {
    text = read_text(file.path()) catch e { fail LoadFailure { message: e.unquoted() } }
    sources.push(predictions.Source { name: file.text(), text })
  }

  predictions.read(sources) catch problem { fail LoadFailure { message: problem.describe() } }
}

// If the files can't be read, the board carries on with the passes that it has.
fn reload(edit app: App, files: [cli.File]) {
  app.wants_reload = false
  passes = load(files, path => read_plain_text(path)) catch e {
    app.notice = "Not reloaded: {e.message}"
    return
  }

  app.notice = "Loaded {passes.size.with_noun("pass", "passes")}"
  app.board.reload(passes)
}

// Refuses a pipe or a serial port, since waiting on one would freeze the countdown.
fn open_plain_file(path: Path) -> io.File {
  file = io.open(path)
  if file.stat().kind is not :file { fail file.error(:not_file) }
  file
}

fn read_plain_text(path: Path) -> Text {
  open_plain_file(path).read_all().into_text() else fail io.error(path, :not_utf8)
}

fn read_tail(path: Path) -> List<u8> {
  file = open_plain_file(path)
  var tail = List.filled(tail_bytes, u8(0))
  size = file.read_at(max(file.size() - tail_bytes, 0), edit tail)
  tail.truncate(size)
  tail
}

// Brings the board up to date with the clock and the dish.
fn poll(edit app: App, reports: cli.File?, elapsed: Duration) {
  if edit app.rehearsal is some(rehearsal) { rehearsal.run_until(elapsed) }
  app.board.advance_to(current_second(app.rehearsal))

  file = reports else return
  tail = read_tail(file.path()) catch e { return app.board.note_feed_trouble(e.unquoted()) }
  app.board.receive(tail)
}

fn current_second(rehearsal: Rehearsal?) -> Second { (rehearsal?.now else Clock.now()).seconds() }

// Takes over the terminal, runs the view until it ends, and then puts the terminal back.
fn run_on_screen(edit app: App, given: Options) -> ui.Ending {
  // While the board is up, it only reads files that won't keep it waiting.
  claim never uses files except [open_plain_file, io.File.size, io.File.read_at, io.File.read_all]

  (ending, received) = terminal.full_screen(time_to_stop, screen => with ScreenIo = screen.io() {
    ui.run(edit app, (edit draft, edit provider) => with ui.View = edit provider {
      if ui.every("tick", tick) { poll(edit draft, given.reports, ui.elapsed()) }
      if ui.is_pressed(:char('r'), help: "reload") { draft.wants_reload = true }
      view.show(edit draft)

      // Jobs go first, since they name passes by their place in the old list.
      if draft.wants_reload and draft.jobs.is_empty() and view.is_drawn("reload") {
        reload(edit draft, given.files)
      }
    })
  })

  // If a signal stopped the program, it exits by that signal once main has returned.
  if received is some(signal) { Signals.exit_with_signal(signal) }
  ending
}

fn main() -> u8 {
  given = cli.read<Options>("passboard") catch e { return cli.report(e) }
  dish = given.dish() catch e { return cli.report(cli.invalid("passboard", e.message)) }
  from = given.starting_pose(dish) catch e {
    return cli.report(cli.invalid("passboard", e.message))
  }

  passes = load(given.files, path => io.read_text(path)) catch e {
    return io.report(1, "passboard: {system.unquoted_line(e.message)}")
  }

  first_rise = if passes.first() is some(first) {
    Moment.from_seconds(first.rises)
  } else {
    Clock.now()
  }

  rehearsal: Rehearsal? = if given.rehearse { Rehearsal.new(first_rise) } else { none }
  controller: Controller = if given.bearings {
    :gives_bearings(from.rotation)
  } else {
    :counts_turns
  }

  board = Board.new(dish, passes, from, current_second(rehearsal), controller)
  var app = App { board, rehearsal }
  poll(edit app, given.reports, 0s)
  ending = run_on_screen(edit app, given) catch e {
    return io.report(1, "passboard: can't use the terminal: {e}")
  }

  match ending {
    :quit => 0
    :interrupted => 130  // as a shell reports Ctrl-C
  }
}
