// Starting the program, its options and its endings. Other whole runs are in runs/, by subject.
import sim
import tasks
import unix { SignalKind }
import extra/tui
import ./clock_text
import ./dish { Dish }
import ./helpers { pose, report_line, untimed_rows }
import ./runs/rig {
  begin_slow_pass, complains, down, follow_table, header_alone, last_screen, predict, predict_after,
  press, priority_shown, report, report_from_table, rows, run_pointing, screen_now, table_now,
  turning_rows,
}
import ./runs/stalling_terminal { Valve }

with rig

test "the countdown follows the clock, and q puts the terminal back" {
  predict(rows("NOAA 19", 10m))
  expect last_screen(20500ms).contains("9:40 0.0° 340.0° 5:00")
}

test "the options describe the dish" {
  predict(rows("NOAA 19", 10m))
  Env.arguments.extend(["--min-rotation", "-180", "--max-rotation", "180", "--turn-speed", "0.5"])
  expect last_screen(500ms).contains("-20.0° 5:00")
}

test "a pass that turns past a limit is followed that far, and the rest is out of reach" {
  predict(turning_rows(10m, 50, 1.0))
  Env.arguments.extend(["--rehearse", "--min-rotation", "0", "--max-rotation", "120"])
  screen = last_screen(500ms)
  expect screen.contains("100.0° 0:20 cable, limit")
  expect screen.contains("█ contact 0:20") and screen.contains("out of reach 0:30")
}

// Skips the only pass, replaces the file's rows and presses r.
fn screen_after_reloading(newer_rows: Str, wait: Duration) -> Text {
  predict(rows("NOAA 19", 10m))
  Stdin.after(1s, "s")
  Stdin.after(3s, "r")
  tasks.all(() => last_screen(3s + wait), () => predict_after(2s, newer_rows)).0
}

test "r loads newer predictions, and a skipped pass stays skipped" {
  screen = screen_after_reloading(rows("NOAA 19", 11m) + rows("ISS", 30m), 1s)
  expect screen.contains("Loaded 2 passes") and screen.contains("0:00 skipped")
  expect screen.contains("Expected contact 5:00")
}

test "a reload that fails says why for a while, and keeps the passes" {
  wait = each(1s, 10s)
  screen = screen_after_reloading("A,noon,0,0\n", wait)
  expect screen.contains("Not reloaded: sky.csv, line 2") == (wait == 1s)
  expect screen.contains("NOAA 19")
}

test "s shows Planning… first, and that's gone once the pass shows as skipped" {
  predict(rows("NOAA 19", 10m))
  Stdin.after(1s, "s")
  screen = last_screen(1100ms)
  expect screen.contains("skipped") and not screen.contains("Planning…")
  expect Stdout.out.cut_bytes("skipped").0.contains("Planning…")
}

test "of all the keys, just those that plan again show Planning…" {
  key = Char(u8(each(32..127)))
  predict(rows("NOAA 19", 10m))
  Env.arguments.extend(["--reports", "dish.log", "--bearings"])

  // The first has room to lower the priority, and another winding.
  (bearing, first_keys, planning_keys) = each((40, "+", "s+=-rw"), (180, " ", "s+=r"))
  Fs.files["dish.log"] = concat([report(bearing)])
  Stdin.after(10ms, first_keys)
  Stdin.after(40ms, "{key}")
  expect not last_screen(90ms).contains("Planning…")

  shown = Stdout.out.utf8_lossy().count("Planning…") - first_keys.count("+")
  expect shown == planning_keys.count("{key}")
}

test "a rehearsal begins just before the first pass, and f speeds it up" {
  predict(rows("NOAA 19", each(-48h, 48h)))
  Env.arguments.push("--rehearse")
  Stdin.after(10050ms, "f")
  screen = last_screen(20050ms)
  expect screen.contains("REHEARSAL at 10×") and screen.contains("Expected contact 4:40")
}

test "a rehearsal can't be mixed with the real dish" {
  Env.arguments.extend(["--rehearse", "--reports", "dish.log"])
  expect complains(2, "a rehearsal can't use")
}

test "an impossible dish is refused" {
  (option, value) = each(
    ("--min-rotation", "451"),
    ("--max-rotation", "1e30"),
    ("--max-elevation", "-1"),
    ("--min-elevation", "91"),
    ("--turn-speed", "0"),
    ("--tilt-speed", "180"),
    ("--start-rotation", "500"),
  )
  Env.arguments.extend([Text(option), Text(value)])
  expect complains(2, option)
}

test "a missing file is named" { expect complains(1, "sky.csv: no such file") }

test "a bad row is named" {
  predict("A,noon,0,0\n")
  expect complains(1, "sky.csv, line 2: the time must look like")
}

test "Ctrl-C isn't a success" {
  run_as_written()
  predict("")
  Stdin.after(1s, "\x03")
  expect main() == 130
}

test "the terminal is put back after SIGTERM" {
  run_as_written()  // If the signal were lost, the program would rightly keep running.
  predict("")
  Signals.after(1s, :term)
  _ = main()
  expect Terminal.mode is :normal and Signals.exit_signal == :term
}

test "it says so if there's no terminal" {
  predict("")
  Terminal.attached = false
  expect complains(1, "can't use the terminal")
}

table WayToStop | key: Str? | signal: SignalKind? {
  stop          | "x"       | none
  quit          | "q"       | none
  control_c     | "\x03"    | none
  terminate     | none      | :term
  interrupt     | none      | :int
  hang_up       | none      | :hup
  abort         | none      | :quit
}

// What else can happen during a stall.
type Fidget = wait | skip | reload | redraw | suspend | resume | resize | take_more(u8)
type Fidgets = List<Fidget> where it.size <= 4
type Room = Size where it <= 3000

fn Fidget.carry_out(self) {
  match self {
    :wait => {}
    :skip => Stdin.after(0s, "s")
    :reload => Stdin.after(0s, "r")
    :redraw => Stdin.after(0s, "\x0c")
    :suspend => {
      Valve.set_room(0)
      Stdin.after(0s, "\x1a")
    }
    :resume => Signals.after(0s, :cont)
    :resize => Signals.after(0s, :winch)
    :take_more(room) => Valve.set_room(room)
  }

  follow_table(1)
}

test "wherever the terminal stalls, any stop is written within a second, and the screen recovers" (
  room: Room,
  fidgets: Fidgets,
  way: WayToStop,
) {
  begin_slow_pass()

  // It comes after the fidgets. The fake wouldn't wake a task that was already waiting for it.
  if way.signal is some(signal) { Signals.after(1051ms + 1s * fidgets.size, signal) }
  exit_code = run_pointing(() => {
    Valve.set_room(room)
    for fidget in fidgets { fidget.carry_out() }
    expect table_now() != header_alone

    if way.key is some(key) { Stdin.after(0s, key) }
    for _ in 0..6 {
      follow_table(1)
      expect table_now() == header_alone
    }

    Valve.set_room(none)
    if way is not :stop { return }

    _ = tasks.sleep(200ms)
    recovered = screen_now()
    expect recovered.contains("Stopped: press g to go")
    expect recovered.contains(clock_text.date_and_time(Clock.now().seconds()))

    // Ctrl-L draws the whole screen afresh.
    Stdout.out.clear()
    press("\x0c")
    expect screen_now() == recovered
    press("q")
  })

  expect Terminal.mode is :normal and Signals.exit_signal == way.signal
  expect exit_code == if way is :stop | :quit { 0 } else { 130 }
}

// Returns a pass that stands at 100° and 10° up, between these times from now.
fn standing_rows(satellite: Str, from: Duration, to: Duration) -> Text {
  rises = Clock.now().round_down(1s) + from
  minutes = (to - from).seconds() / 60
  List.filled_by(minutes + 1, at => "{satellite},{rises + 1m * at},100,10\n").join("")
}

test "a reload that drops the selected pass selects the first, and forgets the skip" {
  (a, b, c) =
    (standing_rows("A", 10m, 11m), standing_rows("B", 20m, 21m), standing_rows("C", 30m, 31m))
  predict(a + b + c)
  expect 0 == run_pointing(() => {
    press(down + "s")
    expect priority_shown(screen_now(), "B") == "skipped"

    predict(a + c)
    press("r")
    expect screen_now().contains("Loaded 2 passes")
    press("+")
    expect priority_shown(screen_now(), "A") == "high"

    predict(a + b + c)
    press("r")
    for (satellite, priority) in [("A", "high"), ("B", ""), ("C", "")] {
      expect priority_shown(screen_now(), satellite) == priority
    }

    press("q")
  })
}

test "a key for a pass that a reload has joined to another acts on what the whole took over" {
  predict(standing_rows("A", 10m, 11m) + standing_rows("A", 25m, 26m))
  joined = standing_rows("A", 10m, 26m)
  expect 0 == run_pointing(() => {
    press("+s" + down)
    Valve.set_room(0)
    predict_after(3s, joined)
    press("r")
    _ = tasks.sleep(1s)
    press("s")
    Valve.set_room(none)
    _ = tasks.sleep(200ms)
    expect screen_now().contains("16:00 high") and not screen_now().contains("skipped")
    press("q")
  })
}

// Planning takes no time here, so a key that's typed during it is one that comes as it ends.
test "a key that's typed during a reload goes to the pass that was selected, if that's kept" {
  (a, c) = (rows("A", 0s), rows("C", 30m))
  (key, is_kept) = (each("s", "+"), each(false, true))
  newer = a + c + if is_kept { rows("D", 15m) + rows("B", 20m + 10s) } else { "" }
  predict(a + rows("B", 20m) + c)
  Stdin.after(1s, down)
  Stdin.after(3010ms, "r")
  Stdin.after(3011ms, key)
  (screen, _) = tasks.all(() => last_screen(4s), () => predict_after(2s, newer))

  for other in ["A", "C"] { expect priority_shown(screen, other) == "" }
  if is_kept {
    expect priority_shown(screen, "B") == if key == "s" { "skipped" } else { "high" }
    expect priority_shown(screen, "D") == ""
  }
}

test "a key that's typed while the selected pass sets during Planning… does nothing" {
  predict(rows("A", 3s - 5m) + rows("B", 20m))
  if each(false, true) {
    Env.arguments.extend(["--reports", "dish.log", "--pointing", "dish.csv"])
  }

  Stdin.after(2999ms, "+")
  Stdin.after(3s, "s")
  expect priority_shown(last_screen(4s), "B") == ""
}

type Fate = kept | dropped | moved_later | has_new_pass_before
type ListKey = up | down | skip | raise | lower
type ListKeys = List<ListKey> where it.size <= 6

// Returns what three passes show under Priority after these keys, if the list stays as it is.
fn priorities_after(keys: [ListKey]) -> List<Text> {
  var row = 0, levels = [0; 3], is_skipped = [false; 3]
  for key in keys {
    match key {
      :up => row = max(row - 1, 0)
      :down => row = min(row + 1, 2)
      :skip => is_skipped[row] = not is_skipped[row]
      :raise => (levels[row], is_skipped[row]) = (min(levels[row] + 1, 2), false)
      :lower => levels[row] = max(levels[row] - 1, 0)
    }
  }

  List.filled_by(
    3,
    at => Text(if is_skipped[at] { "skipped" } else { ["", "high", "urgent"][levels[at]] }),
  )
}

// The list changes after 3 seconds. The keys come just then, or later in a stall that hides it.
test "however the list changes, keys that were typed before that showed go by the old one" (
  keys: ListKeys,
  fates: [Fate; 3]?,
  does_first_set: Bool,
) {
  rises = [if does_first_set { 3s - 5m } else { 0s }, 20m, 40m]
  var older = "", newer = ""
  for at, delay in rises {
    older.add(rows("P{at}", delay))
    newer.add(match fates.map(all => all[at]) else :kept {
      :kept => rows("P{at}", delay)
      :dropped => ""
      :moved_later => rows("P{at}", delay + 25m)
      :has_new_pass_before => rows("N{at}", 20m * at - 4m) + rows("P{at}", delay - 1s)
    })
  }

  predict(older)
  if fates is not none { Stdin.after(2999ms, "r") }
  stall_from = each<Duration?>(none, 1500ms, 2500ms)
  typed = keys.map(key => Text(["\x1b[A", down, "s", "+", "-"][Int(key)])).join("")
  if not typed.is_empty() {
    Stdin.after(if stall_from is none { 3s } else { 3550ms }, typed)
  }

  (screen, _) = tasks.all(
    () => last_screen(5s),
    () => {
      predict_after(stall_from else 1s, newer)
      if stall_from is not none { Valve.set_room(0) }
      _ = tasks.sleep(2200ms)
      Valve.set_room(none)
    },
  )

  for at, wanted in priorities_after(keys) {
    expected: Text? = match fates.map(all => all[at]) else :kept {
      :kept | :has_new_pass_before => if at == 0 and does_first_set { none } else { wanted }
      :dropped => none
      :moved_later => ""
    }

    expect priority_shown(screen, "P{at}") == expected
    expect priority_shown(screen, "N{at}") is none | some("")
  }
}

test "once the new list shows, keys go by that" {
  predict(rows("A", 3s - 5m) + rows("B", 20m))
  (typed_ahead, shown_by) = each((false, 3020ms), (true, 3120ms))
  if typed_ahead { Stdin.after(3s, "+") }
  Stdin.after(shown_by, "s")
  expect priority_shown(last_screen(4s), "B") == "skipped"
}

test "a terminal that's too slow ever to catch up still gets the new list" {
  predict(rows("A", 3s - 5m) + rows("B", 20m))
  Stdin.after(20s, "s")
  (screen, _) = tasks.all(
    () => last_screen(22s),
    () => {
      for _ in 0..210 {
        Valve.set_room(100)
        _ = tasks.sleep(100ms)
      }

      Valve.set_room(none)
    },
  )
  expect priority_shown(screen, "B") == "skipped"
}

const alarms: List<Text> = ["No report for", "ahead of the clock"]

// The output is cut down to the last screen, or reading it each second would be slow.
fn is_doubted() -> Bool {
  var pane = tui.Pane.new(80, 24, 0)
  _ = pane.push(Stdout.out)
  Stdout.out = pane.snapshot(0)

  screen = screen_now()
  alarms.any(alarm => screen.contains(alarm)) and not screen.contains("in contact until")
}

test "a silent dish is stopped on time and stays so, though the clock is set back" {
  set_time_limit(120s)
  set_back = each(3s, 20s, 60s)
  begin_slow_pass()
  expect 0 == run_pointing(() => {
    follow_table(4)
    Clock.jump_after(2s, 0s - set_back)
    for silence in 1..=152 {
      _ = tasks.sleep(1s)
      if silence <= 29 { expect table_now() != header_alone }
      if silence >= 32 { expect table_now() == header_alone and is_doubted() }
    }

    report_from_table()
    expect untimed_rows(table_now()).size == 601
    press("q")
  })
}

test "a report that's stamped a minute ahead doesn't start the dish when its time comes" {
  start = Clock.now().seconds()
  begin_slow_pass()
  expect 0 == run_pointing(() => {
    follow_table(3)
    Fs.files["dish.log"].extend(report_line(start + 63, 100.6, 10.0))
    _ = tasks.sleep(100ms)
    for now in 4..120 {
      expect is_doubted() and (table_now() == header_alone) == (now >= 34)
      _ = tasks.sleep(1s)
    }

    report_from_table()
    expect untimed_rows(table_now()).size == 601
    press("q")
  })
}

// These are in tenths of a second.
type Span = Int where 0 <= it <= 400
type Shift = Int where -700 <= it <= 700

type Happening =
  | wait(Span)
  | hold_clock_still(Span)
  | move_clock(Shift)
  | report(stamped_ahead: Shift)
  | report_then_move_clock(unread_for: Span, by: Shift)
  | garble
  | reload

type Happenings = List<Happening> where it.size <= 8

// Follows a board through a run, knowing what time it really is.
data Watch {
  app: App,
  reports: Int = 0,
  // When the last report that was on time was made.
  heard_at: MonotonicTime = MonotonicTime.distant_past(),
}

fn move_clock(tenths: Int) { Clock.ms += 100 * tenths }

// With no new report, the dish is stopped on time, and no doubt or stop ever ends.
fn Watch.look(edit self) {
  before = copy @app.board
  @poll()
  if before.reason_to_stop() is not none or Clock.monotonic() - @heard_at >= 31s {
    expect @app.board.reason_to_stop() is not none
  }

  if not before.has_fresh_report() {
    expect not @app.board.has_fresh_report() and @app.board.is_unconfirmed()
  }
}

fn Watch.poll(edit self) {
  given = cli.read<Options>("passboard") catch _ { panic("the options are good") }
  poll(edit @app, given.reports, 0s)
}

fn Watch.report(edit self, stamped_ahead: Shift, unread_for: Span = 0, move_by: Shift = 0) {
  stamp = (Clock.now() + 100ms * stamped_ahead).round_down(1s)
  made = Clock.monotonic() + (stamp - Clock.now())
  @reports += 1
  Fs.files["dish.log"].extend(report_line(stamp.seconds(), 180.0, F64(@reports)))
  _ = tasks.sleep(100ms * unread_for)
  move_clock(move_by)
  @poll()

  is_on_time =
    (Clock.now().seconds() - stamp.seconds()).abs() <= 5 and Clock.monotonic() - made < 6s
  expect @app.board.has_fresh_report() == is_on_time
  if is_on_time {
    expect @app.board.reason_to_stop() is none
    @heard_at = min(made, Clock.monotonic())
  }
}

fn Watch.apply(edit self, happening: Happening) {
  match happening {
    :wait(span) | :hold_clock_still(span) => for _ in 0..span by 3 {
      _ = tasks.sleep(300ms)
      if happening is :hold_clock_still(_) { move_clock(-3) }
      @look()
    }
    :move_clock(tenths) => move_clock(tenths)
    :report(stamped_ahead) => @report(stamped_ahead)
    :report_then_move_clock(unread_for, tenths) => @report(0, unread_for, tenths)
    :garble => Fs.files["dish.log"].extend("error 7\n")
    :reload => @app.board.reload([])
  }

  @look()
}

fn watch_through(happenings: [Happening]) {
  run_as_written()
  sim.set_max_delay(0ms)  // The watch has to read the clocks in the same instant as the board.
  Env.arguments.extend(["--reports", "dish.log"])
  Fs.files["dish.log"] = []
  var board = Board.new(Dish {}, [], pose(180, 0), Clock.now().seconds())
  board.start_pointing()

  var watch = Watch { app: App { board } }
  for happening in [Happening.report(0)] + happenings + [Happening.wait(400)] {
    watch.apply(happening)
  }
}

test "whatever the clock does, only a new report is trusted, and for no more than 30 real seconds" (
  happenings: Happenings,
) {
  watch_through(happenings)
}

test "a report loses no part of a second if the clock is set back just before it's read" {
  watch_through([:move_clock(21), :report_then_move_clock(0, -1)])
}

test "keys that are still waiting when a stall ends go by the list from before it" {
  sim.set_max_delay(0ms)  // A real read doesn't wait if there are keys.
  predict(rows("A", 3s - 5m) + rows("B", 20m))

  // Ctrl-L finds that the terminal is back, and the paste puts the + off until the next read.
  Stdin.after(5016ms, "\x0c\x1b[200~{"z".repeat(4083)}\x1b[201~+")
  (screen, _) = tasks.all(
    () => last_screen(6s),
    () => {
      _ = tasks.sleep(500ms)
      Valve.set_room(0)
      _ = tasks.sleep(4515ms)
      Valve.set_room(none)
    },
  )
  expect priority_shown(screen, "A") is none and priority_shown(screen, "B") == ""
}
