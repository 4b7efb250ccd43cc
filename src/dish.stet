// What the dish can do: how far it turns and tilts, and how fast.
import ./angle { Angle, Direction, Elevation, bearing_of, degree, full_turn, half_turn, short_turn }

pub const rotation_bound = 10 * full_turn

// How far the dish has turned clockwise from north, counting whole turns. At 10° and 370° it faces
// the same way, but its cables are wound differently.
pub type Rotation = Angle where -rotation_bound <= it <= rotation_bound

// An angle per second. At half a turn a second, the short way round would be ambiguous.
pub type Speed = Angle where 0 < it < half_turn

pub data Pose { rotation: Rotation, elevation: Elevation }

pub fn Pose.direction(self) -> Direction {
  claim (@rotation - result.bearing) % full_turn == 0 and result.elevation == @elevation

  Direction { bearing: bearing_of(@rotation), elevation: @elevation }
}

// The two axes move at the same time, each at up to its own speed.
pub data Dish {
  min_rotation: Rotation = -90 * degree,
  max_rotation: Rotation = 450 * degree,
  min_elevation: Elevation = 0,
  max_elevation: Elevation = 90 * degree,
  turn_speed: Speed = 3 * degree,
  tilt_speed: Speed = 3 * degree,
} where min_rotation <= max_rotation, min_elevation <= max_elevation

pub spec fn is_within_limits(dish: Dish, pose: Pose) -> Bool {
  dish.min_rotation <= pose.rotation <= dish.max_rotation
    and dish.min_elevation <= pose.elevation <= dish.max_elevation
}

pub spec fn is_within_speed(dish: Dish, from: Pose, to: Pose, seconds: Int) -> Bool {
  (to.rotation - from.rotation).abs() <= dish.turn_speed * seconds
    and (to.elevation - from.elevation).abs() <= dish.tilt_speed * seconds
}

pub spec fn points_at(pose: Pose, target: Direction) -> Bool {
  (pose.rotation - target.bearing) % full_turn == 0 and pose.elevation == target.elevation
}

// Returns the pose itself if it's within the limits, and otherwise the closest one that is.
pub fn Dish.nearest_allowed(self, pose: Pose) -> Pose {
  claim is_within_limits(self, result)
  claim (result == pose) == is_within_limits(self, pose)

  Pose {
    rotation: pose.rotation.clamp(@min_rotation, @max_rotation),
    elevation: pose.elevation.clamp(@min_elevation, @max_elevation),
  }
}

// Returns where the dish is after one second of heading for `goal` at full speed.
pub fn Dish.step_toward(self, from: Pose, goal: Pose) -> Pose {
  claim is_within_speed(self, from, result, 1)
  claim if is_within_limits(self, from) { is_within_limits(self, result) }
  claim if is_within_limits(self, goal) and is_within_speed(self, from, goal, 1) { result == goal }

  allowed = @nearest_allowed(goal)
  turn = (allowed.rotation - from.rotation).clamp(-@turn_speed, @turn_speed)
  tilt = (allowed.elevation - from.elevation).clamp(-@tilt_speed, @tilt_speed)
  Pose { rotation: from.rotation + turn, elevation: from.elevation + tilt }
}

pub fn Dish.seconds_between(self, from: Pose, to: Pose) -> Int {
  claim is_within_speed(self, from, to, result) and not is_within_speed(self, from, to, result - 1)

  turning = (to.rotation - from.rotation).abs().ceil_div(@turn_speed)
  tilting = (to.elevation - from.elevation).abs().ceil_div(@tilt_speed)
  max(turning, tilting)
}

// Returns every pose that points at the target: one for each way that the cables can be wound.
pub fn Dish.poses_for(self, target: Direction) -> List<Pose> {
  claim every pose in result { is_within_limits(self, pose) and points_at(pose, target) }
  claim every pose: Pose {
    if is_within_limits(self, pose) and points_at(pose, target) { not result.is_empty() }
  }

  var poses = List<Pose>()
  if not (@min_elevation <= target.elevation <= @max_elevation) { return poses }

  var rotation = @min_rotation + bearing_of(target.bearing - @min_rotation)
  while rotation <= @max_rotation {
    poses.push(Pose { rotation, elevation: target.elevation })
    rotation += full_turn
  }

  poses
}

// Returns whether a satellite that moves this far in one second outruns the dish.
pub fn Dish.is_too_fast(self, from: Direction, to: Direction) -> Bool {
  // It's too fast only if no move would keep up, however the cables are wound.
  claim every start: Pose {
    every end: Pose {
      if points_at(start, from) and points_at(end, to) and is_within_speed(self, start, end, 1) {
        not result
      }
    }
  }

  // Otherwise, both axes can keep up, going across north if that's shorter.
  spec apart = (to.bearing - from.bearing).abs()
  claim result
    or (min(apart, full_turn - apart) <= @turn_speed
      and (to.elevation - from.elevation).abs() <= @tilt_speed)

  short_turn(from.bearing, to.bearing).abs() > @turn_speed
    or (to.elevation - from.elevation).abs() > @tilt_speed
}

// Returns the pose that points at `target` one second from now, or none if a limit or the dish's
// speed is in the way.
pub fn Dish.follow(self, from: Pose, target: Direction) -> Pose? {
  claim every to: Pose {
    (result == to)
      == (points_at(to, target)
        and is_within_limits(self, to)
        and is_within_speed(self, from, to, 1))
  }

  if @is_too_fast(from.direction(), target) { return none }
  turn = short_turn(bearing_of(from.rotation), target.bearing)
  to = Pose { rotation: try Rotation.of(from.rotation + turn), elevation: target.elevation }
  if @nearest_allowed(to) == to { to } else { none }
}

// Returns how much of the path has to go by before the rest, as one continuous turn, fits the
// rotation limits on some winding.
pub fn Dish.seconds_short_of_cable(self, path: [Direction]) -> Size {
  require not path.is_empty()

  // Working back, these bound the windings from which the rest fits.
  var later = path[path.size - 1].bearing
  var lowest = @min_rotation + bearing_of(later - @min_rotation)
  var highest = @max_rotation - bearing_of(@max_rotation - later)
  for at, direction in reverse path {
    // These differ for exactly half a turn, as at the zenith, which can go either way.
    lowest += short_turn(later, direction.bearing)
    highest -= short_turn(direction.bearing, later)
    if lowest < @min_rotation { lowest += full_turn }
    if highest > @max_rotation { highest -= full_turn }
    if lowest > highest { return at + 1 }
    later = direction.bearing
  }

  0
}
