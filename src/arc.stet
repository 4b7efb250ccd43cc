// The shortest line across the sky between two directions.
//
// Predictions are filled in along it. Blending their bearings instead would spread the sudden swing
// of an overhead pass over the whole gap, and hide the stretch that's too fast to follow.
import ./angle { Direction, bearing_of }

// Anything shorter than this is rounding error.
const negligible = 1e-9

data Vector { east: F64, north: F64, up: F64 }

fn unit_vector(direction: Direction) -> Vector {
  bearing = angle.to_radians(direction.bearing)
  elevation = angle.to_radians(direction.elevation)
  Vector {
    east: elevation.cos() * bearing.sin(),
    north: elevation.cos() * bearing.cos(),
    up: elevation.sin(),
  }
}

// Returns the angle between two directions, in radians.
fn separation(from: Direction, to: Direction) -> F64 {
  (a, b) = (unit_vector(from), unit_vector(to))
  (a.east * b.east + a.north * b.north + a.up * b.up).clamp(-1.0, 1.0).acos()
}

// Between opposite directions, one way across the sky is as short as another.
pub fn is_ambiguous(from: Direction, to: Direction) -> Bool {
  separation(from, to).to_degrees() > 179.0
}

// Returns the direction that is `fraction` of the way along the arc, which mustn't be ambiguous.
pub fn between(from: Direction, to: Direction, fraction: F64) -> Direction {
  length = separation(from, to)
  if fraction == 0.0 or length < negligible { return from }

  (a, b) = (unit_vector(from), unit_vector(to))
  (a_share, b_share) = (((1.0 - fraction) * length).sin(), (fraction * length).sin())
  east = a_share * a.east + b_share * b.east
  north = a_share * a.north + b_share * b.north
  up = a_share * a.up + b_share * b.up
  level = east.hypot(north)

  // Straight overhead has no bearing of its own.
  bearing = if level < negligible * length { from.bearing } else { from_radians(east.atan2(north)) }
  Direction { bearing: bearing_of(bearing), elevation: from_radians(up.atan2(level)) }
}

fn from_radians(radians: F64) -> angle.Angle {
  angle.from_degrees(radians.to_degrees()) else panic("atan2 returns at most half a turn")
}
