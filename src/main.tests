// Starting the program, its options and its endings. Other whole runs are in runs/, by subject.
import sim
import tasks
import extra/tui
import ./dish { Dish }
import ./helpers { pose, report_line, untimed_rows }
import ./runs/rig {
  begin_slow_pass, complains, follow_table, header_alone, last_screen, predict, press, report,
  report_from_table, rows, run_pointing, screen_now, table_now, turning_rows,
}

with rig

test "the countdown follows the clock, and q puts the terminal back" {
  predict(rows("NOAA 19", 10m))
  expect last_screen(20500ms).contains("9:40 0.0° 340.0° 5:00")
}

test "the options describe the dish" {
  predict(rows("NOAA 19", 10m))
  Env.arguments.extend(["--min-rotation", "-180", "--max-rotation", "180", "--turn-speed", "0.5"])
  expect last_screen(500ms).contains("-20.0° 5:00")
}

test "a pass that turns past a limit is followed that far, and the rest is out of reach" {
  predict(turning_rows(10m, 50, 1.0))
  Env.arguments.extend(["--rehearse", "--min-rotation", "0", "--max-rotation", "120"])
  screen = last_screen(500ms)
  expect screen.contains("100.0° 0:20 cable, limit")
  expect screen.contains("█ contact 0:20") and screen.contains("out of reach 0:30")
}

test "a rehearsal begins just before the first pass, and f speeds it up" {
  predict(rows("NOAA 19", each(-48h, 48h)))
  Env.arguments.push("--rehearse")
  Stdin.after(10050ms, "f")
  screen = last_screen(20050ms)
  expect screen.contains("REHEARSAL at 10×") and screen.contains("Expected contact 4:40")
}

test "a rehearsal can't be mixed with the real dish" {
  Env.arguments.extend(["--rehearse", "--reports", "dish.log"])
  expect complains(2, "a rehearsal can't use")
}

test "an impossible dish is refused" {
  (option, value) = each(
    ("--min-rotation", "451"),
    ("--max-rotation", "1e30"),
    ("--max-elevation", "-1"),
    ("--min-elevation", "91"),
    ("--turn-speed", "0"),
    ("--tilt-speed", "180"),
    ("--start-rotation", "500"),
  )
  Env.arguments.extend([Text(option), Text(value)])
  expect complains(2, option)
}

test "a missing file is named" { expect complains(1, "sky.csv: no such file") }

test "a bad row is named" {
  predict("A,noon,0,0\n")
  expect complains(1, "sky.csv, line 2: the time must look like")
}

test "Ctrl-C isn't a success" {
  run_as_written()
  predict("")
  Stdin.after(1s, "\x03")
  expect main() == 130
}

test "the terminal is put back after SIGTERM" {
  run_as_written()  // If the signal were lost, the program would rightly keep running.
  predict("")
  Signals.after(1s, :term)
  _ = main()
  expect Terminal.mode is :normal and Signals.exit_signal == :term
}

test "it says so if there's no terminal" {
  predict("")
  Terminal.attached = false
  expect complains(1, "can't use the terminal")
}

const alarms: List<Text> = ["No report for", "ahead of the clock"]

// The output is cut down to the last screen, or reading it each second would be slow.
fn is_doubted() -> Bool {
  var pane = tui.Pane.new(80, 24, 0)
  _ = pane.push(Stdout.out)
  Stdout.out = pane.snapshot(0)

  screen = screen_now()
  alarms.any(alarm => screen.contains(alarm)) and not screen.contains("in contact until")
}

test "a silent dish is stopped on time and stays so, though the clock is set back" {
  set_time_limit(120s)
  set_back = each(3s, 20s, 60s)
  begin_slow_pass()
  expect 0 == run_pointing(() => {
    follow_table(4)
    Clock.jump_after(2s, 0s - set_back)
    for silence in 1..=152 {
      _ = tasks.sleep(1s)
      if silence <= 29 { expect table_now() != header_alone }
      if silence >= 32 { expect table_now() == header_alone and is_doubted() }
    }

    report_from_table()
    expect untimed_rows(table_now()).size == 601
    press("q")
  })
}

test "a report that's stamped a minute ahead doesn't start the dish when its time comes" {
  start = Clock.now().seconds()
  begin_slow_pass()
  expect 0 == run_pointing(() => {
    follow_table(3)
    Fs.files["dish.log"].extend(report_line(start + 63, 100.6, 10.0))
    _ = tasks.sleep(100ms)
    for now in 4..120 {
      expect is_doubted() and (table_now() == header_alone) == (now >= 34)
      _ = tasks.sleep(1s)
    }

    report_from_table()
    expect untimed_rows(table_now()).size == 601
    press("q")
  })
}

// These are in tenths of a second.
type Span = Int where 0 <= it <= 400
type Shift = Int where -700 <= it <= 700

type Happening =
  | wait(Span)
  | hold_clock_still(Span)
  | move_clock(Shift)
  | report(stamped_ahead: Shift)
  | report_then_move_clock(unread_for: Span, by: Shift)
  | garble
  | reload

type Happenings = List<Happening> where it.size <= 8

// Follows a board through a run, knowing what time it really is.
data Watch {
  app: App,
  reports: Int = 0,
  // When the last report that was on time was made.
  heard_at: MonotonicTime = MonotonicTime.distant_past(),
}

fn move_clock(tenths: Int) { Clock.ms += 100 * tenths }

// With no new report, the dish is stopped on time, and no doubt or stop ever ends.
fn Watch.look(edit self) {
  before = copy @app.board
  @poll()
  if before.reason_to_stop() is not none or Clock.monotonic() - @heard_at >= 31s {
    expect @app.board.reason_to_stop() is not none
  }

  if not before.has_fresh_report() {
    expect not @app.board.has_fresh_report() and @app.board.is_unconfirmed()
  }
}

fn Watch.poll(edit self) {
  given = cli.read<Options>("passboard") catch _ { panic("the options are good") }
  poll(edit @app, given.reports, 0s)
}

fn Watch.report(edit self, stamped_ahead: Shift, unread_for: Span = 0, move_by: Shift = 0) {
  stamp = (Clock.now() + 100ms * stamped_ahead).round_down(1s)
  made = Clock.monotonic() + (stamp - Clock.now())
  @reports += 1
  Fs.files["dish.log"].extend(report_line(stamp.seconds(), 180.0, F64(@reports)))
  _ = tasks.sleep(100ms * unread_for)
  move_clock(move_by)
  @poll()

  is_on_time =
    (Clock.now().seconds() - stamp.seconds()).abs() <= 5 and Clock.monotonic() - made < 6s
  expect @app.board.has_fresh_report() == is_on_time
  if is_on_time {
    expect @app.board.reason_to_stop() is none
    @heard_at = min(made, Clock.monotonic())
  }
}

fn Watch.apply(edit self, happening: Happening) {
  match happening {
    :wait(span) | :hold_clock_still(span) => for _ in 0..span by 3 {
      _ = tasks.sleep(300ms)
      if happening is :hold_clock_still(_) { move_clock(-3) }
      @look()
    }
    :move_clock(tenths) => move_clock(tenths)
    :report(stamped_ahead) => @report(stamped_ahead)
    :report_then_move_clock(unread_for, tenths) => @report(0, unread_for, tenths)
    :garble => Fs.files["dish.log"].extend("error 7\n")
    :reload => @app.board.reload([])
  }

  @look()
}

fn watch_through(happenings: [Happening]) {
  run_as_written()
  sim.set_max_delay(0ms)  // The watch has to read the clocks in the same instant as the board.
  Env.arguments.extend(["--reports", "dish.log"])
  Fs.files["dish.log"] = []
  var board = Board.new(Dish {}, [], pose(180, 0), Clock.now().seconds())
  board.start_pointing()

  var watch = Watch { app: App { board } }
  for happening in [Happening.report(0)] + happenings + [Happening.wait(400)] {
    watch.apply(happening)
  }
}

test "whatever the clock does, only a new report is trusted, and for no more than 30 real seconds" (
  happenings: Happenings,
) {
  watch_through(happenings)
}

test "a report loses no part of a second if the clock is set back just before it's read" {
  watch_through([:move_clock(21), :report_then_move_clock(0, -1)])
}
