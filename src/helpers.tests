// Shorthand for the tests, in whole degrees.
import ./angle { Direction, bearing_of, degree }
import ./dish { Pose }

pub fn pose(rotation: Int, elevation: Int) -> Pose {
  Pose { rotation: rotation * degree, elevation: elevation * degree }
}

pub fn sky(bearing: Int, elevation: Int) -> Direction {
  Direction { bearing: bearing_of(bearing * degree), elevation: elevation * degree }
}
