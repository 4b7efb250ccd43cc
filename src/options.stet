// The command line.
import cli
import ./angle { Decimals, Elevation }
import ./dish { Dish, Pose, Rotation, Speed }
import ./rounding { has_angle_within }

// Counts down to satellite passes, and plans how the dish must turn to follow them. Angles are in
// degrees, and rotations count whole turns clockwise from north.
pub data Options {
  files: Files,               // CSV with the columns satellite, time, azimuth and elevation
  reports: cli.File?,         // a file whose last line is the dish's TIME ROTATION ELEVATION
  pointing: cli.File?,        // keep a table of directions here, for the dish's controller
  decimals: Decimals?,        // round that table's angles to N decimals, 3 by default
  bearings: Bool,             // the reports give compass bearings, so count the turns here
  rehearse: Bool,             // start the clock just before the first pass
  min_rotation: F64 = -90.0,  // where the cables stop it, counterclockwise
  max_rotation: F64 = 450.0,  // where the cables stop it, clockwise
  min_elevation: F64 = 0.0,   // how low it tilts
  max_elevation: F64 = 90.0,  // how high it tilts
  turn_speed: F64 = 3.0,      // degrees of rotation a second
  tilt_speed: F64 = 3.0,      // degrees of elevation a second
  start_rotation: F64?,       // where it is until it reports (default: midway between its limits)
}
  where not (rehearse and reports is not none), "a rehearsal can't use the real dish's --reports",
    pointing is none or reports is not none, "--pointing needs --reports",
    decimals is none or pointing is not none, "--decimals needs --pointing"

type Files = List<cli.File> where it.size > 0

pub Options is cli.Cli { files as "FILE" }

pub data BadOption { message: LogLine }

pub fn Options.dish(self) -> Dish {
  min_rotation = rotation("--min-rotation", @min_rotation)
  max_rotation = rotation("--max-rotation", @max_rotation)
  if min_rotation > max_rotation {
    fail BadOption { message: "--min-rotation is above --max-rotation" }
  }

  min_elevation = elevation("--min-elevation", @min_elevation)
  max_elevation = elevation("--max-elevation", @max_elevation)
  if min_elevation > max_elevation {
    fail BadOption { message: "--min-elevation is above --max-elevation" }
  }

  turn_speed = speed("--turn-speed", @turn_speed)
  tilt_speed = speed("--tilt-speed", @tilt_speed)
  dish = Dish { min_rotation, max_rotation, min_elevation, max_elevation, turn_speed, tilt_speed }
  check_decimals(dish, @table_decimals())
  dish
}

pub fn Options.table_decimals(self) -> Decimals { @decimals else angle.all_decimals }

// Fails if every row would be past a limit, or every step of an axis too fast.
fn check_decimals(dish: Dish, decimals: Decimals) {
  if not has_angle_within(dish.min_rotation, dish.max_rotation, decimals) {
    fail BadOption { message: "--decimals leaves no angle from --min-rotation to --max-rotation" }
  }

  if not has_angle_within(dish.min_elevation, dish.max_elevation, decimals) {
    fail BadOption { message: "--decimals leaves no angle from --min-elevation to --max-elevation" }
  }

  if dish.turn_speed < angle.last_place(decimals) {
    fail BadOption { message: "--decimals leaves no step that's small enough for --turn-speed" }
  }

  if dish.tilt_speed < angle.last_place(decimals) {
    fail BadOption { message: "--decimals leaves no step that's small enough for --tilt-speed" }
  }
}

pub fn Options.starting_pose(self, dish: Dish) -> Pose {
  midway = (dish.min_rotation + dish.max_rotation) / 2
  start = if @start_rotation is some(degrees) {
    rotation("--start-rotation", degrees)
  } else {
    midway
  }

  pose = Pose { rotation: start, elevation: dish.min_elevation }
  if dish.nearest_allowed(pose) != pose {
    fail BadOption { message: "--start-rotation is outside the dish's limits" }
  }

  pose
}

fn rotation(name: LogLine, degrees: F64) -> Rotation {
  if angle.from_degrees(degrees) is some(given) and Rotation.of(given) is some(valid) {
    return valid
  }

  fail BadOption { message: "{name} must be from -3600 to 3600" }
}

fn elevation(name: LogLine, degrees: F64) -> Elevation {
  if angle.from_degrees(degrees) is some(given) and Elevation.of(given) is some(valid) {
    return valid
  }

  fail BadOption { message: "{name} must be from -90 to 90" }
}

fn speed(name: LogLine, degrees: F64) -> Speed {
  if angle.from_degrees(degrees) is some(given) and Speed.of(given) is some(valid) { return valid }
  fail BadOption { message: "{name} must be at least 0.001 and below 180" }
}
