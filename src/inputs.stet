// Brings the predictions, the reports and the time to the board.
import cli
import io
import ./board { Board }
import ./pass { Pass }
import ./predictions
import ./rehearsal { Rehearsal }
import ./timing { FineTime }
import ./view { App }

// The file of reports may be a log that grows for ever, so only its end is read.
const tail_bytes = 4096

pub data LoadFailure { message: Text }

pub fn load(files: [cli.File], read_text: fn(Path) -> Text fails io.Error) -> List<Pass> {
  var sources = List<predictions.Source>()
  for file in files {
    text = read_text(file.path()) catch e { fail LoadFailure { message: e.unquoted() } }
    sources.push(predictions.Source { name: file.text(), text })
  }

  predictions.read(sources) catch problem { fail LoadFailure { message: problem.describe() } }
}

// If the files can't be read, the board carries on with the passes that it has.
pub fn reload(edit app: App, files: [cli.File]) {
  app.wants_reload = false
  passes = load(files, path => read_plain_text(path)) catch e {
    app.notice = "Not reloaded: {e.message}"
    return
  }

  app.notice = "Loaded {passes.size.with_noun("pass", "passes")}"
  app.board.reload(passes)
}

// Refuses a pipe or a serial port, since waiting on one would freeze the countdown.
pub fn open_plain_file(path: Path) -> io.File {
  file = io.open(path)
  if file.stat().kind is not :file { fail file.error(:not_file) }
  file
}

fn read_plain_text(path: Path) -> Text {
  open_plain_file(path).read_all().into_text() else fail io.error(path, :not_utf8)
}

fn read_tail(path: Path) -> List<u8> {
  file = open_plain_file(path)
  var tail = List.filled(tail_bytes, u8(0))
  size = file.read_at(max(file.size() - tail_bytes, 0), edit tail)
  tail.truncate(size)
  tail
}

// Brings the board up to date with the clock and the dish.
pub fn poll(edit app: App, reports: cli.File?, elapsed: Duration) {
  if edit app.rehearsal is some(rehearsal) { rehearsal.run_until(elapsed) }
  advance(edit app.board, current_time(app.rehearsal))

  file = reports else return
  tail = read_tail(file.path()) catch e { return app.board.note_feed_trouble(e.unquoted()) }
  app.board.receive(tail)
}

pub fn current_time(rehearsal: Rehearsal?) -> Moment { rehearsal?.now else Clock.now() }

pub fn advance(edit board: Board, now: Moment) {
  fine = FineTime { into_second: now.ms().floor_mod(1000), uptime: Clock.monotonic_micros() / 1000 }
  board.advance_to(now.seconds(), fine)
}
