// Shorthand for the tests, in whole degrees.
import time
import ./angle { Direction, bearing_of, degree }
import ./dish { Pose }
import ./pass { Pass }

pub fn pose(rotation: Int, elevation: Int) -> Pose {
  Pose { rotation: rotation * degree, elevation: elevation * degree }
}

pub fn sky(bearing: Int, elevation: Int) -> Direction {
  Direction { bearing: bearing_of(bearing * degree), elevation: elevation * degree }
}

// A pass at 10° of elevation, whose bearing changes by `rate` degrees each second.
pub fn steady_pass(satellite: Str, rises: Int, seconds: Int, bearing: Int, rate: Int) -> Pass {
  Pass { satellite, rises, path: List.filled_by(seconds + 1, at => sky(bearing + rate * at, 10)) }
}

// A line of the file of reports.
pub fn report_line(second: Int, rotation: F64, elevation: F64) -> Text {
  "{time.format(Moment.from_seconds(second))} {rotation} {elevation}\n"
}
