// The file that the dish's controller follows, which only one board at a time may write. Nothing
// else in the program writes a file.
import cli
import file_details
import io
import tasks
import ./board { Board }
import ./inputs
import ./pointing_table

// How often to try for a table that starts in the second in which it's written.
const tries_to_keep_up = 3

// How often to try stopping the dish on the way out, a second apart.
const tries_to_stop = 3

// The right to write the table. It ends when this is dropped, or the process dies.
pub unique type TableFile { path: Path, lock: io.File }

pub data Refusal { message: Text }

// Writes the header alone, unless that would overwrite something else, or another board's table.
pub fn TableFile.begin(named: cli.File, reports: cli.File) -> TableFile {
  path = named.path()

  // A path that can't be followed is reported later, when it's used.
  is_reports = are_one_file(path, reports.path()) catch _ { false }
  if is_reports {
    fail Refusal { message: "{named.text()} is the file of reports" }
  }

  if not is_table_or_nothing(path) {
    fail Refusal { message: "{named.text()} holds something other than an earlier table" }
  }

  file = TableFile { path, lock: lock_table(named) }
  file.save(pointing_table.header)
  file
}

// Neither has to exist yet, and either may be a link to where the other will be.
fn are_one_file(first: Path, second: Path) -> Bool {
  if io.stat(first) is not none or io.stat(second) is not none {
    return io.is_same_file(first, second)
  }

  io.is_within(file_details.resolve_link(first), file_details.resolve_link(second))
}

fn is_table_or_nothing(path: Path) -> Bool {
  if io.stat(path)?.kind == :folder { fail io.error(path, :is_folder) }
  file = inputs.open_plain_file(path) catch io.Error { reason: :missing, .. } { return true }
  if file.size() == 0 { return true }

  // A file that was named by mistake may be huge.
  start = file.read_exact(0, pointing_table.header.size) else return false
  start == pointing_table.header.bytes
    and file.read_all().into_text() is some(text)
    and pointing_table.is_table(text)
}

// Each save puts a new file in the table's place, so the lock is on a file beside it. That's never
// removed, since a board that had just opened it would then lock a file that the next can't see.
fn lock_table(named: cli.File) -> io.File {
  lock = open_lock_file("{file_details.resolve_link(named.path())}.lock")
  lock.lock(0s) catch e {
    if e.reason is :busy {
      fail Refusal { message: "{named.text()}: another board is using it" }
    }

    // A disk that has no locks can still hold a table.
    if e.reason is not :unsupported { fail e }
  }

  lock
}

fn open_lock_file(path: Path) -> io.File {
  file = io.create_new(path, replacing: none) catch io.Error { reason: :exists, .. } {
    return io.open_to_write(path, create: false)
  }

  // The next board may be another user's. A disk that has no modes doesn't need this.
  file_details.set_metadata(file, mode: 0o666) catch e {
    if e.reason is not :denied | :unsupported { fail e }
  }

  file
}

// Writes what the board has for the controller now, and tells the board how that went.
pub fn TableFile.write(self, edit board: Board) {
  // Planning takes time, and a table that began in an earlier second would make the dish jump.
  for _ in 0..tries_to_keep_up {
    inputs.advance(edit board, Clock.now())
    text = board.table_text()
    if board.reason_to_stop() is none and Clock.now().seconds() != board.now { continue }

    @save(text) catch e { return board.note_write("{e.reason}") }
    return board.note_write(none)
  }

  board.note_write("planning can't keep up with the clock")
}

// Stops the dish, and frees the table for the next board. Returns why the dish couldn't be stopped,
// if it couldn't.
pub fn TableFile.end(take self) -> Text? {
  var failure: Text? = none
  for _ in 0..tries_to_stop {
    if failure is not none { _ = tasks.sleep(1s) }
    @save(pointing_table.header) catch e {
      failure = e.unquoted()
      continue
    }

    return none
  }

  failure
}

// Readers get the old table or the new. It isn't synced, since a slow disk would then hold up the
// clock, and make the table take over late.
pub fn TableFile.save(self, text: Str) { io.save(@path, text, durable: false) }
