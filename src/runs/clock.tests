// Whole runs: a clock that's set back, and a report that's ahead of it.
import tasks
import extra/tui
import ../helpers { report_line, untimed_rows }
import ./rig {
  begin_slow_pass, follow_table, header_alone, press, report_from_table, run_pointing, screen_now,
  table_now,
}

with rig

const alarms: List<Text> = ["No report for", "ahead of the clock"]

// Cuts the output down to the screen that it has drawn, or reading that each second would be slow.
fn drop_earlier_frames() {
  var pane = tui.Pane.new(80, 24, 0)
  _ = pane.push(Stdout.out)
  Stdout.out = pane.snapshot(0)
}

fn is_doubted() -> Bool {
  screen = screen_now()
  alarms.any(alarm => screen.contains(alarm)) and not screen.contains("in contact until")
}

test "a silent dish is stopped on time and stays so, though the clock is set back" {
  set_time_limit(120s)
  set_back = each(3s, 20s, 60s)
  begin_slow_pass()
  expect 0 == run_pointing(() => {
    follow_table(4)
    Clock.jump_after(2s, 0s - set_back)
    for silence in 1..=152 {
      _ = tasks.sleep(1s)
      drop_earlier_frames()
      if silence <= 29 { expect table_now() != header_alone }
      if silence >= 32 { expect table_now() == header_alone and is_doubted() }
    }

    report_from_table()
    expect untimed_rows(table_now()).size == 601
    press("q")
  })
}

test "a report that's stamped a minute ahead doesn't start the dish when its time comes" {
  start = Clock.now().seconds()
  begin_slow_pass()
  expect 0 == run_pointing(() => {
    follow_table(3)
    Fs.files["dish.log"].extend(report_line(start + 63, 100.6, 10.0))
    _ = tasks.sleep(100ms)
    for now in 4..120 {
      drop_earlier_frames()
      expect is_doubted() and (table_now() == header_alone) == (now >= 34)
      _ = tasks.sleep(1s)
    }

    report_from_table()
    expect untimed_rows(table_now()).size == 601
    press("q")
  })
}
