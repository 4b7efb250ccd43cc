// One report of the dish's direction, and how near it has to be to a route or to the limits.
import ./angle { Angle, degree, half_turn, right_angle }
import ./dish { Dish, Pose, Rotation }
import ./pass { Second }
import ./route { Route }

// How far a reported angle may be from the true one.
pub const tolerance = 1 * degree

// A sensor can read a little past the zenith, so this is wider than an Elevation.
pub type Tilt = Angle where -half_turn <= it <= half_turn

pub data Report { time: Second, rotation: Rotation, elevation: Tilt }

pub fn Report.pose(self) -> Pose {
  Pose { rotation: @rotation, elevation: @elevation.clamp(-right_angle, right_angle) }
}

// Returns whether the report is on the route during the second that begins at `time`. One that was
// made before the route starts only has to leave the dish time to get to its origin.
pub fn Report.agrees_with(self, route: Route, time: Second) -> Bool {
  claim result == is_on_route(self, route, time)

  (from, to) = (route.pose_at(time), route.pose_at(time + 1))
  early = max(route.start - time, 0)
  is_near(@rotation, from.rotation, to.rotation, route.dish.turn_speed * early)
    and is_near(@elevation, from.elevation, to.elevation, route.dish.tilt_speed * early)
}

pub spec fn is_on_route(report: Report, route: Route, time: Second) -> Bool {
  from = route.pose_at(time)
  to = route.pose_at(min(time + 1, Int.max_value()))
  early = max(route.start - time, 0)
  outside_by(report.rotation, from.rotation, to.rotation) <= degree + route.dish.turn_speed * early
    and outside_by(report.elevation, from.elevation, to.elevation)
      <= degree + route.dish.tilt_speed * early
}

pub spec fn is_possible(report: Report, dish: Dish) -> Bool {
  outside_by(report.rotation, dish.min_rotation, dish.max_rotation) <= degree
    and outside_by(report.elevation, dish.min_elevation, dish.max_elevation) <= degree
}

spec fn outside_by(value: Int, a: Int, b: Int) -> Int { max(min(a, b) - value, value - max(a, b)) }

fn is_near(value: Angle, a: Angle, b: Angle, slack: Angle = 0) -> Bool {
  min(a, b) - tolerance - slack <= value <= max(a, b) + tolerance + slack
}

// Returns whether each axis is within 1° of the range that these poses cover.
pub fn Report.is_in_range_of(self, poses: [Pose]) -> Bool {
  poses.any(a => poses.any(b => is_near(@rotation, a.rotation, b.rotation)))
    and poses.any(a => poses.any(b => is_near(@elevation, a.elevation, b.elevation)))
}

pub fn Report.is_within_limits(self, dish: Dish) -> Bool {
  is_near(@rotation, dish.min_rotation, dish.max_rotation)
    and is_near(@elevation, dish.min_elevation, dish.max_elevation)
}
