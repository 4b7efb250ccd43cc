// Whole runs: what the dish's reports do to the screen and to the table.
import tasks
import ../dish { Dish }
import ../helpers { report_line, row_for }
import ./rig {
  add_report, follow_table, header_alone, last_screen, predict, press, report, report_from_table,
  rows, run_pointing, screen_now, table_now, waits_at,
}

with rig

test "the board follows the end of a long log of reports as it grows" {
  predict(rows("NOAA 19", 10m))
  Env.arguments.extend(["--reports", "dish.log"])
  Fs.files["dish.log"] = concat([report(300).repeat(500)])
  var screen = ""
  _ = tasks.all(
    () => { screen = last_screen(21s) },
    () => {
      _ = tasks.sleep(20s)
      Fs.files["dish.log"] = concat([report(300).repeat(500), report(-70)])
    },
  )
  expect screen.contains("Dish -70.0°, 12.5° up, reported at") and screen.contains("Off plan")
  expect screen.contains("-20.0° 5:00")
}

test "the operator is told when the reports can't be trusted" {
  predict("")
  Env.arguments.extend(["--reports", "dish.log"])
  (contents, alarm) = each<(Text?, Str)>(
    (none, "Bad report: dish.log: no such file"),
    ("", "The dish hasn't reported yet"),
    ("hello\n", "Bad report: expected TIME ROTATION ELEVATION"),
    (report(10), "No report for 0:30"),
    (report(500), "past its limits"),
    ("9999-01-01T00:00:00Z 0 0\n", "ahead of the clock"),
  )
  if contents is some(text) { Fs.files["dish.log"] = concat([text]) }
  expect last_screen(30500ms).contains(alarm)
}

test "reports in a folder that doesn't exist yet only keep the dish stopped" {
  predict(rows("A", 2m))
  Env.arguments.extend(["--reports", "later/dish.log", "--pointing", "dish.csv"])
  expect last_screen(1s).contains("Stopped until") and table_now() == header_alone
}

test "a controller that's a second behind its table isn't held back" {
  expect 0 == run_pointing(() => {
    report_from_table()
    first = table_now()
    for _ in 0..12 {
      _ = tasks.sleep(900ms)
      now = Clock.now().seconds()
      (rotation, elevation) = row_for(first, now - 1) else panic("a table lasts ten minutes")
      Fs.files["dish.log"] = concat([report_line(now, rotation, elevation)])
      _ = tasks.sleep(100ms)
      expect row_for(table_now(), now) == row_for(first, now)
      expect not screen_now().contains("Off plan")
    }

    press("q")
  })
}

test "a dish that's over 1° below its limit stays stopped after g, until it reports from nearer" {
  predict("")
  Env.arguments.extend(["--min-elevation", "5"])
  expect 0 == run_pointing(() => {
    add_report(180.0, 3.9)
    press("g")
    expect screen_now().contains("past its limits") and table_now() == header_alone

    add_report(180.0, 4.0)
    screen = screen_now()
    for warning in ["past its limits", "Stopped", "Off plan"] {
      expect not screen.contains(warning)
    }

    expect screen.contains("Dish 180.0°, 4.0° up") and waits_at("180.000,5.000")
    press("q")
  })
}

test "a report past the limits stops the dish, though a garbled line arrives with it" {
  expect 0 == run_pointing(() => {
    follow_table(1)
    expect table_now() != header_alone

    Fs.files["dish.log"] = concat([report(460), "error 7\n"])
    _ = tasks.sleep(100ms)
    expect table_now() == header_alone and screen_now().contains("Bad report")
    press("q")
  })
}

test "a report past the limits is found behind up to 4 KB of errors, and else silence stops it" {
  (errors, shown, stopped_from) = each((500, "460.0°", 2), (512, "180.0°", 31))
  predict("")
  expect 0 == run_pointing(() => {
    add_report(180.0, 10.0)
    _ = tasks.sleep(1s)
    add_report(460.0, 10.0, errors)
    expect screen_now().contains("Bad report") and screen_now().contains("Dish {shown}")

    for second in 2..=31 {
      _ = tasks.sleep(1s)
      expect (table_now() == header_alone) == (second >= stopped_from)
    }

    press("q")
  })
}

test "with a table, a report is planned from though a bad line arrives with it" {
  predict("")
  expect 0 == run_pointing(() => {
    add_report(180.0, 10.0)
    _ = tasks.sleep(1s)
    add_report(200.0, 10.0, errors: 1)
    expect screen_now().contains("Bad report") and screen_now().contains("Dish 200.0°")
    expect waits_at("200.000,10.000")
    press("q")
  })
}

test "without a table, a report is passed over if a bad line arrives with it" {
  predict("")
  Env.arguments.extend(["--reports", "dish.log"])
  (screen, _) = tasks.all(
    () => last_screen(2s),
    () => {
      add_report(180.0, 10.0)
      _ = tasks.sleep(1s)
      add_report(200.0, 10.0, errors: 1)
    },
  )
  expect screen.contains("Bad report") and screen.contains("Dish 180.0°")
}

test "with --bearings, the first report takes the winding nearest --start-rotation, as a guess" {
  predict(rows("NOAA 19", 10m))
  Env.arguments.extend(["--reports", "dish.log", "--bearings", "--start-rotation", "400"])
  Fs.files["dish.log"] = concat([report(40)])
  screen = last_screen(500ms)
  expect screen.contains("Dish 400.0°") and screen.contains("their winding is a guess")
}

test "w and c refuse a bearing that was stamped ahead, even once its time has come" {
  predict("")
  Env.arguments.push("--bearings")
  key = each("w", "c")
  expect 0 == run_pointing(() => {
    Fs.files["dish.log"] = concat([report_line(Clock.now().seconds() + 10, 40.0, 10.0)])
    _ = tasks.sleep(10s)
    press(key)
    expect screen_now().contains("Nothing changed: no readable report within 5 seconds")
    expect screen_now().contains("Dish 40.0°") and table_now() == header_alone

    _ = tasks.sleep(1s)
    add_report(40.0, 10.0)
    expect table_now() == header_alone

    press("c")
    expect waits_at("40.000,10.000")
    press("q")
  })
}
