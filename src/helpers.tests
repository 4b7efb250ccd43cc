// Shorthand for the tests, in whole degrees.
import time
import extra/tui
import ./angle { Direction, bearing_of, degree }
import ./board { Board }
import ./dish { Pose }
import ./pass { Change, Pass }
import ./predictions

pub fn pose(rotation: Int, elevation: Int) -> Pose {
  Pose { rotation: rotation * degree, elevation: elevation * degree }
}

pub fn sky(bearing: Int, elevation: Int) -> Direction {
  Direction { bearing: bearing_of(bearing * degree), elevation: elevation * degree }
}

// A pass at 10° of elevation, whose bearing changes by `rate` degrees each second.
pub fn steady_pass(satellite: Str, rises: Int, seconds: Int, bearing: Int, rate: Int) -> Pass {
  Pass { satellite, rises, path: List.filled_by(seconds + 1, at => sky(bearing + rate * at, 10)) }
}

// Its rows are this many seconds apart, and each is an azimuth and an elevation.
pub fn pass_through(satellite: Str, rises: Int, rows: [(F64, F64)], apart: Int = 30) -> Pass {
  var text = "satellite,time,azimuth,elevation\n"
  for at, (azimuth, elevation) in rows {
    text.add("\"{satellite}\",{Moment.from_seconds(rises + apart * at)},{azimuth},{elevation}\n")
  }

  passes = predictions.read([predictions.Source { name: "", text }]) catch _ { panic("bad rows") }
  passes[0]
}

pub fn level_pass(satellite: Str, rises: Int, azimuths: [Int], elevation: Int = 10) -> Pass {
  pass_through(satellite, rises, azimuths.map(azimuth => (F64(azimuth), F64(elevation))))
}

// Does what a key would, to the selected pass.
pub fn change_selected(edit board: Board, change: Change) {
  position = board.selected() else return
  board.choose(change, board.pass(position))
}

// A line of the file of reports.
pub fn report_line(second: Int, rotation: F64, elevation: F64) -> Text {
  "{time.format(Moment.from_seconds(second))} {rotation} {elevation}\n"
}

// Returns the rows of the controller's table, each without its time.
pub fn untimed_rows(text: Str) -> List<Text> {
  text.lines()[1..].map(line => Text(line.cut(',').1 else panic("a row has several cells")))
}

// Returns the rotation and the elevation that the controller's table has for this second.
pub fn row_for(text: Str, second: Int) -> (F64, F64)? {
  stamp = time.format(Moment.from_seconds(second)).replace(".000", "")
  (rotation, rest) = (try text.cut_text("\n{stamp},").1).cut(',')
  (try rotation.to_float(), try (try rest).cut(',').0.to_float())
}

// Returns the screen's lines, with single spaces between their words.
pub fn lines_of(frame: tui.Frame) -> List<Text> {
  frame.text().lines().map(line => line.words().list().join(" "))
}
