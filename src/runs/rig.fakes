// Runs the real main on a fake terminal and disk. Time is simulated, so waiting takes no time.
import clock { FakeClock }
import sockets { FakeSignals }
import system { FakeDisk, FakeEnv, FakeLog, FakeStdin, FakeStdout }
import tasks
import time
import unix { FakeTerminal }
import extra/tui
import ../helpers { lines_of, report_line, row_for, untimed_rows }
import ../main as program
import ./stalling_terminal { Flow, StallingStdout, Valve }

with Clock = FakeClock.new(),
  Env = FakeEnv { vars: Map(), arguments: ["sky.csv"] },
  Fs, Disk, FileInfo, FileControl = FakeDisk.new(),
  Log = FakeLog.new(),
  Signals = FakeSignals.new(),
  Stdin = FakeStdin { input: [], stays_open: true },
  Stdout, Console = FakeStdout.new(),
  Terminal = FakeTerminal.new(),
  Valve = Flow {}

pub const header_alone = "time,rotation,elevation,action,satellite\n"
pub const down = "\x1b[B"

// Returns a five-minute pass that rises this long from now, and crosses north.
pub fn rows(satellite: Str, delay: Duration) -> Text {
  rises = Clock.now().round_down(1s) + delay
  "{satellite},{time.format(rises)},340,0\n{satellite},{time.format(rises + 5m)},20,0\n"
}

pub fn predict(rows_text: Str) {
  Fs.files["sky.csv"] = concat(["satellite,time,azimuth,elevation\n", rows_text])
}

pub fn predict_after(wait: Duration, rows_text: Str) {
  _ = tasks.sleep(wait)
  predict(rows_text)
}

// Returns a row for each second of a pass of A that's 10° up, and turns from 100° at this rate.
pub fn turning_rows(delay: Duration, seconds: Size, rate: F64) -> Text {
  rises = Clock.now().round_down(1s) + delay
  List.filled_by(seconds + 1, at => "A,{rises + 1s * at},{100.0 + rate * F64(at)},10\n").join("")
}

// Pass A is rising now, and turns from 100° to 220° in ten minutes. The dish is on it.
pub fn begin_slow_pass() {
  rises = Clock.now().round_down(1s)
  predict(List.filled_by(21, at => "A,{rises + 30s * at},{100 + 6 * at},10\n").join(""))
  Fs.files["dish.log"] = concat([report_line(rises.seconds(), 100.0, 10.0)])
}

fn run_main() -> u8 {
  with Stdout = StallingStdout {} { program.main() }
}

// Presses q after this long, and returns what the screen showed just before.
pub fn last_screen(after: Duration) -> Text {
  run_as_written()  // If the q were lost, the program would rightly keep running.
  Stdin.after(after, "q")
  expect run_main() == 0 and Terminal.mode is :normal
  screen_now()
}

pub fn complains(exit_code: u8, message: Str) -> Bool {
  run_as_written()
  program.main() == exit_code and Log.lines.any(line => line.contains(message))
}

// Runs the board with a table while `meanwhile` runs, which has to end it.
pub fn run_pointing(meanwhile: concurrent fn()) -> u8 {
  run_as_written()
  if not Fs.files.has("sky.csv") { predict(rows("A", 2m)) }
  Env.arguments.extend(["--reports", "dish.log", "--pointing", "dish.csv"])
  var exit_code = u8(0)
  _ = tasks.all(
    () => { exit_code = run_main() },
    () => {
      _ = tasks.sleep(1050ms)
      meanwhile()
    },
  )
  exit_code
}

// Returns just after the board has read the keys, which the fake doesn't deliver at once.
pub fn press(keys: Str) {
  Stdin.after(0s, keys)
  while not Stdin.scheduled.is_empty() { _ = tasks.sleep(1ms) }
  _ = tasks.sleep(50ms)
}

pub fn screen_now() -> Text {
  var pane = tui.Pane.new(80, 24, 0)
  _ = pane.push(Stdout.out.cut_bytes("\x1b[?1049l").0)
  lines_of(pane.frame(0)).join("\n")
}

// Returns what the list has under Priority for this satellite, or none if it isn't listed.
pub fn priority_shown(screen: Str, satellite: Str) -> Text? {
  row = try screen.lines()
    .first_where(line => line.starts_with("{satellite} ") and line.contains("°"))
  ["skipped", "high", "urgent"].first_where(word => row.contains(word)) else ""
}

pub fn table_now() -> Text { Fs.files["dish.csv"].utf8_lossy() }

pub fn waits_at(aim: Str) -> Bool { untimed_rows(table_now()) == List.filled(601, "{aim},wait,") }

pub fn report(rotation: Int) -> Text { "{time.format(Clock.now())} {rotation} 12.5\n" }

// Adds a fresh report and some bad lines in one write, and waits for the board to read them.
pub fn add_report(rotation: F64, elevation: F64, errors: Size = 0) {
  line = report_line(Clock.now().seconds(), rotation, elevation)
  Fs.files.get_or_insert("dish.log", []).extend(line + "error 7\n".repeat(errors))
  _ = tasks.sleep(100ms)
}

// Reports from where the table has the dish, or else from 180°, and waits for the board to read it.
pub fn report_from_table() {
  now = Clock.now().seconds()
  (rotation, elevation) = row_for(table_now(), now) else (180.0, 0.0)
  Fs.files["dish.log"] = concat([report_line(now, rotation, elevation)])
  _ = tasks.sleep(100ms)
}

pub fn follow_table(seconds: Int) {
  for _ in 0..seconds {
    _ = tasks.sleep(900ms)
    report_from_table()
  }
}
