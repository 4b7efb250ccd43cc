// passboard FILE...
//
// Shows a board that counts down to the satellite passes in the files, until the operator quits.
import cli
import io
import screen_io { ScreenIo }
import system
import tasks
import terminal
import extra/term_ui as ui
import ./backlog { Backlog, BacklogState }
import ./board { Board }
import ./feed { Controller }
import ./inputs { current_time, load, open_plain_file, poll, reload }
import ./options { Options }
import ./pointing_table
import ./rehearsal { Rehearsal }
import ./table_file { Refusal, TableFile }
import ./terminal_link { Link }
import ./type_ahead { TypeAhead, TypeAheadState }
import ./view { App }

// How long the program has to finish after a signal such as SIGTERM.
const time_to_stop = 5s

// The dish can't be stopped until "Planning…" ends, which is worth waiting for while it has rows.
const time_to_stop_dish = 1s * pointing_table.seconds_ahead

const tick = 100ms

// The view, with the handlers that need the clock or the files.
fn run_view(edit app: App, given: Options, held_table: TableFile?) {
  app.shown_list.check_terminal()
  before = copy app.board

  // A table doesn't wait for the next tick, but it does need the time and the latest report.
  is_poll_due = ui.every("tick", tick) or (app.board.is_table_due() and view.is_drawn("table"))
  if is_poll_due {
    poll(edit app, given.reports, ui.elapsed())
    if held_table is some(file) and app.board.is_table_due() { file.write(edit app.board) }
  }

  if ui.is_pressed(:char('r'), help: "reload") { app.wants_reload = true }
  view.show(edit app)

  // Jobs go first, so that the reload carries their choices over.
  is_reload_due = app.wants_reload and app.jobs.is_empty() and view.is_drawn("reload")
  if is_reload_due { reload(edit app, given.files) }

  // This comes after all that plans, since keys may have been typed meanwhile.
  if is_reload_due {
    app.shown_list.note_reload(before)
  } else if is_poll_due {
    app.shown_list.note_poll(before, app.board)
  }
}

// Takes over the terminal, runs the view until it ends, and then puts the terminal back.
fn run_on_screen(edit app: App, given: Options, take held_table: TableFile?) -> u8 {
  // While the board is up, it only writes the table, and reads files that won't keep it waiting.
  claim never uses files except [
    open_plain_file,
    io.File.size,
    io.File.read_at,
    io.File.read_all,
    TableFile.save,
  ]

  var failure: Text? = none
  grace = if given.pointing is none { time_to_stop } else { time_to_stop_dish }
  (ending, received) = terminal.full_screen(grace, screen => {
    with Backlog = BacklogState.new(), TypeAhead = TypeAheadState.new() {
      ended = with ScreenIo = screen.io() {
        with ScreenIo = Link { screen } {
          ui.run(edit app, (edit draft, edit provider) => with ui.View = edit provider {
            run_view(edit draft, given, held_table)
          })
        }
      }

      // This comes first, since putting the terminal back can wait or fail.
      failure = tasks.uncanceled(time_to_stop, () => (try held_table.take()).end())
      terminal_link.finish()
      ended
    }
  })

  // If a signal stopped the program, it exits by that signal once main has returned.
  if received is some(signal) { Signals.exit_with_signal(signal) }
  if failure is some(reason) {
    return io.report(1, "passboard: the dish wasn't stopped: {system.unquoted_line(reason)}")
  }

  match ending {
    :quit => 0
    :interrupted => 130  // as a shell reports Ctrl-C
  }
}

pub fn main() -> u8 {
  given = cli.read<Options>("passboard") catch e { return cli.report(e) }
  dish = given.dish() catch e { return cli.report(cli.invalid("passboard", e.message)) }
  from = given.starting_pose(dish) catch e {
    return cli.report(cli.invalid("passboard", e.message))
  }

  passes = load(given.files, path => io.read_text(path)) catch e {
    return io.report(1, "passboard: {system.unquoted_line(e.message)}")
  }

  first_rise = if passes.first() is some(first) {
    Moment.from_seconds(first.rises)
  } else {
    Clock.now()
  }

  rehearsal: Rehearsal? = if given.rehearse { Rehearsal.new(first_rise) } else { none }
  controller: Controller = if given.bearings {
    :gives_bearings(from.rotation)
  } else {
    :counts_turns
  }

  board = Board.new(
    dish,
    passes,
    from,
    current_time(rehearsal).seconds(),
    controller,
    given.table_decimals(),
  )
  var app = App { board, rehearsal }, held_table: TableFile? = none
  if given.pointing is some(named) and given.reports is some(reports) {
    held_table = TableFile.begin(named, reports) catch e {
      reason = match e {
        Refusal(refusal) => refusal.message
        io.Error(error) => error.unquoted()
      }

      return io.report(1, "passboard: can't write the table: {system.unquoted_line(reason)}")
    }

    app.board.start_pointing()
  }

  poll(edit app, given.reports, 0s)
  run_on_screen(edit app, given, held_table) catch e {
    io.report(1, "passboard: can't use the terminal: {e}")
  }
}
