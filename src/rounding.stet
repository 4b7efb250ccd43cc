// Fits the plan to a controller that takes fewer decimals.
//
// Only the table's rows are rounded. Each plan starts from the last one's exact angles, and reports
// are judged against those, so rounding can't build up.
import ./angle { Angle, Decimals, last_place, round, round_down }
import ./dish { Dish, Pose }

// Returns whether any angle from `low` to `high` can be written with this many decimals.
pub fn has_angle_within(low: Angle, high: Angle, decimals: Decimals) -> Bool {
  low <= round_down(high, decimals)
}

// Returns the nearest angle that has this many decimals and isn't past a limit.
fn round_within(angle: Angle, low: Angle, high: Angle, decimals: Decimals) -> Angle {
  require has_angle_within(low, high, decimals)

  round(angle, decimals).clamp(-round_down(-low, decimals), round_down(high, decimals))
}

pub fn rounded(pose: Pose, dish: Dish, decimals: Decimals) -> Pose {
  Pose {
    rotation: round_within(pose.rotation, dish.min_rotation, dish.max_rotation, decimals),
    elevation: round_within(pose.elevation, dish.min_elevation, dish.max_elevation, decimals),
  }
}

// Returns the dish to plan for. Rows step by whole places, so a plan at 2.5° a second would have
// whole degrees step by 3, which is too fast.
pub fn slowed(dish: Dish, decimals: Decimals) -> Dish {
  require min(dish.turn_speed, dish.tilt_speed) >= last_place(decimals)

  Dish {
    ..dish,
    turn_speed: round_down(dish.turn_speed, decimals),
    tilt_speed: round_down(dish.tilt_speed, decimals),
  }
}
