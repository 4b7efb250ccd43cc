// Fits the plan to a controller that takes fewer decimals.
//
// Only the table's rows are rounded. Each plan starts from the last one's exact angles, and reports
// are judged against those, so rounding can't build up.
import ./angle { Angle, Decimals, last_place, round, round_down }
import ./dish { Dish, Pose, is_within_limits, is_within_speed }

spec fn place_of(decimals: Decimals) -> Int { [1000, 100, 10, 1][decimals] }

// It's the nearest number with these decimals, or the higher on a tie. If that's past a limit, it's
// the one on the other side of the angle.
spec fn is_nearest(written: Int, angle: Int, low: Int, high: Int, decimals: Decimals) -> Bool {
  place = place_of(decimals)
  written % place == 0
    and low <= written <= high
    and (written - angle).abs() < place
    and (2 * (written - angle) <= place or written - place < low)
    and (2 * (angle - written) < place or written + place > high)
}

pub spec fn is_rounded_from(written: Pose, pose: Pose, dish: Dish, decimals: Decimals) -> Bool {
  is_nearest(written.rotation, pose.rotation, dish.min_rotation, dish.max_rotation, decimals)
    and is_nearest(
      written.elevation, pose.elevation, dish.min_elevation, dish.max_elevation, decimals,
    )
}

pub spec fn moves_by_whole_places(dish: Dish, decimals: Decimals) -> Bool {
  dish.turn_speed % place_of(decimals) == 0 and dish.tilt_speed % place_of(decimals) == 0
}

// It has the same limits, is never faster, and is no slower than it has to be.
pub spec fn is_slowed_from(slow: Dish, real: Dish, decimals: Decimals) -> Bool {
  moves_by_whole_places(slow, decimals)
    and slow == Dish { ..real, turn_speed: slow.turn_speed, tilt_speed: slow.tilt_speed }
    and 0 <= real.turn_speed - slow.turn_speed < place_of(decimals)
    and 0 <= real.tilt_speed - slow.tilt_speed < place_of(decimals)
}

// Returns whether any angle from `low` to `high` can be written with this many decimals.
pub fn has_angle_within(low: Angle, high: Angle, decimals: Decimals) -> Bool {
  low <= round_down(high, decimals)
}

// Returns the nearest angle that has this many decimals and isn't past a limit.
fn round_within(angle: Angle, low: Angle, high: Angle, decimals: Decimals) -> Angle {
  require has_angle_within(low, high, decimals)
  claim if low <= angle <= high { is_nearest(result, angle, low, high, decimals) }

  round(angle, decimals).clamp(-round_down(-low, decimals), round_down(high, decimals))
}

pub fn rounded(pose: Pose, dish: Dish, decimals: Decimals) -> Pose {
  claim if is_within_limits(dish, pose) { is_rounded_from(result, pose, dish, decimals) }

  Pose {
    rotation: round_within(pose.rotation, dish.min_rotation, dish.max_rotation, decimals),
    elevation: round_within(pose.elevation, dish.min_elevation, dish.max_elevation, decimals),
  }
}

// Returns the dish to plan for. Rows step by whole places, so a plan at 2.5° a second would have
// whole degrees step by 3, which is too fast.
pub fn slowed(dish: Dish, decimals: Decimals) -> Dish {
  require min(dish.turn_speed, dish.tilt_speed) >= last_place(decimals)
  claim is_slowed_from(result, dish, decimals)

  Dish {
    ..dish,
    turn_speed: round_down(dish.turn_speed, decimals),
    tilt_speed: round_down(dish.tilt_speed, decimals),
  }
}

pub proof fn rounding_keeps_speed(
  dish: Dish,
  decimals: Decimals,
  planned: (Pose, Pose),
  written: (Pose, Pose),
) {
  require moves_by_whole_places(dish, decimals) and is_within_speed(dish, planned.0, planned.1, 1)
  require is_rounded_from(written.0, planned.0, dish, decimals)
  require is_rounded_from(written.1, planned.1, dish, decimals)
  claim is_within_speed(dish, written.0, written.1, 1) by { cases decimals }
}
