// Starting the program, its options and its endings. Other whole runs are in runs/, by subject.
import ./runs/rig { complains, last_screen, predict, rows, turning_rows }

with rig

test "the countdown follows the clock, and q puts the terminal back" {
  predict(rows("NOAA 19", 10m))
  expect last_screen(20500ms).contains("9:40 0.0° 340.0° 5:00")
}

test "the options describe the dish" {
  predict(rows("NOAA 19", 10m))
  Env.arguments.extend(["--min-rotation", "-180", "--max-rotation", "180", "--turn-speed", "0.5"])
  expect last_screen(500ms).contains("-20.0° 5:00")
}

test "a pass that turns past a limit is followed that far, and the rest is out of reach" {
  predict(turning_rows(10m, 50, 1.0))
  Env.arguments.extend(["--rehearse", "--min-rotation", "0", "--max-rotation", "120"])
  screen = last_screen(500ms)
  expect screen.contains("100.0° 0:20 cable, limit")
  expect screen.contains("█ contact 0:20") and screen.contains("out of reach 0:30")
}

test "a rehearsal begins just before the first pass, and f speeds it up" {
  predict(rows("NOAA 19", each(-48h, 48h)))
  Env.arguments.push("--rehearse")
  Stdin.after(10050ms, "f")
  screen = last_screen(20050ms)
  expect screen.contains("REHEARSAL at 10×") and screen.contains("Expected contact 4:40")
}

test "a rehearsal can't be mixed with the real dish" {
  Env.arguments.extend(["--rehearse", "--reports", "dish.log"])
  expect complains(2, "a rehearsal can't use")
}

test "an impossible dish is refused" {
  (option, value) = each(
    ("--min-rotation", "451"),
    ("--max-rotation", "1e30"),
    ("--max-elevation", "-1"),
    ("--min-elevation", "91"),
    ("--turn-speed", "0"),
    ("--tilt-speed", "180"),
    ("--start-rotation", "500"),
  )
  Env.arguments.extend([Text(option), Text(value)])
  expect complains(2, option)
}

test "a missing file is named" { expect complains(1, "sky.csv: no such file") }

test "a bad row is named" {
  predict("A,noon,0,0\n")
  expect complains(1, "sky.csv, line 2: the time must look like")
}

test "Ctrl-C isn't a success" {
  run_as_written()
  predict("")
  Stdin.after(1s, "\x03")
  expect main() == 130
}

test "the terminal is put back after SIGTERM" {
  run_as_written()  // If the signal were lost, the program would rightly keep running.
  predict("")
  Signals.after(1s, :term)
  _ = main()
  expect Terminal.mode is :normal and Signals.exit_signal == :term
}

test "it says so if there's no terminal" {
  predict("")
  Terminal.attached = false
  expect complains(1, "can't use the terminal")
}
