// Whole runs: reloads, and which pass a key goes to.
import sim
import tasks
import ./rig {
  down, last_screen, predict, predict_after, press, priority_shown, report, rows, run_pointing,
  screen_now,
}
import ./stalling_terminal { Valve }

with rig

test "s shows Planning… first, and that's gone once the pass shows as skipped" {
  predict(rows("NOAA 19", 10m))
  Stdin.after(1s, "s")
  screen = last_screen(1100ms)
  expect screen.contains("skipped") and not screen.contains("Planning…")
  expect Stdout.out.cut_bytes("skipped").0.contains("Planning…")
}

test "of all the keys, just those that plan again show Planning…" {
  key = Char(u8(each(32..127)))
  predict(rows("NOAA 19", 10m))
  Env.arguments.extend(["--reports", "dish.log", "--bearings"])

  // The first has room to lower the priority, and another winding.
  (bearing, first_keys, planning_keys) = each((40, "+", "s+=-rw"), (180, " ", "s+=r"))
  Fs.files["dish.log"] = concat([report(bearing)])
  Stdin.after(10ms, first_keys)
  Stdin.after(40ms, "{key}")
  expect not last_screen(90ms).contains("Planning…")

  shown = Stdout.out.utf8_lossy().count("Planning…") - first_keys.count("+")
  expect shown == planning_keys.count("{key}")
}

// Skips the only pass, replaces the file's rows and presses r.
fn screen_after_reloading(newer_rows: Str, wait: Duration) -> Text {
  predict(rows("NOAA 19", 10m))
  Stdin.after(1s, "s")
  Stdin.after(3s, "r")
  tasks.all(() => last_screen(3s + wait), () => predict_after(2s, newer_rows)).0
}

test "r loads newer predictions, and a skipped pass stays skipped" {
  screen = screen_after_reloading(rows("NOAA 19", 11m) + rows("ISS", 30m), 1s)
  expect screen.contains("Loaded 2 passes") and screen.contains("0:00 skipped")
  expect screen.contains("Expected contact 5:00")
}

test "a reload that fails says why for a while, and keeps the passes" {
  wait = each(1s, 10s)
  screen = screen_after_reloading("A,noon,0,0\n", wait)
  expect screen.contains("Not reloaded: sky.csv, line 2") == (wait == 1s)
  expect screen.contains("NOAA 19")
}

// Returns a pass that stands at 100° and 10° up, between these times from now.
fn standing_rows(satellite: Str, from: Duration, to: Duration) -> Text {
  rises = Clock.now().round_down(1s) + from
  minutes = (to - from).seconds() / 60
  List.filled_by(minutes + 1, at => "{satellite},{rises + 1m * at},100,10\n").join("")
}

test "a reload that drops the selected pass selects the first, and forgets the skip" {
  (a, b, c) =
    (standing_rows("A", 10m, 11m), standing_rows("B", 20m, 21m), standing_rows("C", 30m, 31m))
  predict(a + b + c)
  expect 0 == run_pointing(() => {
    press(down + "s")
    expect priority_shown(screen_now(), "B") == "skipped"

    predict(a + c)
    press("r")
    expect screen_now().contains("Loaded 2 passes")
    press("+")
    expect priority_shown(screen_now(), "A") == "high"

    predict(a + b + c)
    press("r")
    for (satellite, priority) in [("A", "high"), ("B", ""), ("C", "")] {
      expect priority_shown(screen_now(), satellite) == priority
    }

    press("q")
  })
}

// Planning takes no time here, so a key that's typed during it is one that comes as it ends.
test "a key that's typed during a reload goes to the pass that was selected, if that's kept" {
  (a, c) = (rows("A", 0s), rows("C", 30m))
  (key, is_kept) = (each("s", "+"), each(false, true))
  newer = a + c + if is_kept { rows("D", 15m) + rows("B", 20m + 10s) } else { "" }
  predict(a + rows("B", 20m) + c)
  Stdin.after(1s, down)
  Stdin.after(3010ms, "r")
  Stdin.after(3011ms, key)
  (screen, _) = tasks.all(() => last_screen(4s), () => predict_after(2s, newer))

  for other in ["A", "C"] { expect priority_shown(screen, other) == "" }
  if is_kept {
    expect priority_shown(screen, "B") == if key == "s" { "skipped" } else { "high" }
    expect priority_shown(screen, "D") == ""
  }
}

test "a key that's typed while the selected pass sets during Planning… does nothing" {
  predict(rows("A", 3s - 5m) + rows("B", 20m))
  if each(false, true) {
    Env.arguments.extend(["--reports", "dish.log", "--pointing", "dish.csv"])
  }

  Stdin.after(2999ms, "+")
  Stdin.after(3s, "s")
  expect priority_shown(last_screen(4s), "B") == ""
}

test "once the new list shows, keys go by that" {
  predict(rows("A", 3s - 5m) + rows("B", 20m))
  (typed_ahead, shown_by) = each((false, 3020ms), (true, 3120ms))
  if typed_ahead { Stdin.after(3s, "+") }
  Stdin.after(shown_by, "s")
  expect priority_shown(last_screen(4s), "B") == "skipped"
}

test "a key for a pass that a reload has joined to another acts on what the whole took over" {
  predict(standing_rows("A", 10m, 11m) + standing_rows("A", 25m, 26m))
  joined = standing_rows("A", 10m, 26m)
  expect 0 == run_pointing(() => {
    press("+s" + down)
    Valve.set_room(0)
    predict_after(3s, joined)
    press("r")
    _ = tasks.sleep(1s)
    press("s")
    Valve.set_room(none)
    _ = tasks.sleep(200ms)
    expect screen_now().contains("16:00 high") and not screen_now().contains("skipped")
    press("q")
  })
}

test "a terminal that's too slow ever to catch up still gets the new list" {
  predict(rows("A", 3s - 5m) + rows("B", 20m))
  Stdin.after(20s, "s")
  (screen, _) = tasks.all(
    () => last_screen(22s),
    () => {
      for _ in 0..210 {
        Valve.set_room(100)
        _ = tasks.sleep(100ms)
      }

      Valve.set_room(none)
    },
  )
  expect priority_shown(screen, "B") == "skipped"
}

test "keys that are still waiting when a stall ends go by the list from before it" {
  sim.set_max_delay(0ms)  // A real read doesn't wait if there are keys.
  predict(rows("A", 3s - 5m) + rows("B", 20m))

  // Ctrl-L finds that the terminal is back, and the paste puts the + off until the next read.
  Stdin.after(5016ms, "\x0c\x1b[200~{"z".repeat(4083)}\x1b[201~+")
  (screen, _) = tasks.all(
    () => last_screen(6s),
    () => {
      _ = tasks.sleep(500ms)
      Valve.set_room(0)
      _ = tasks.sleep(4515ms)
      Valve.set_room(none)
    },
  )
  expect priority_shown(screen, "A") is none and priority_shown(screen, "B") == ""
}
