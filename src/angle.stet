// Angles, and directions in the sky.

// An angle in thousandths of a degree. Whole numbers keep the plan's arithmetic exact.
pub type Angle = Int

pub const degree = 1000
pub const right_angle = 90 * degree
pub const half_turn = 180 * degree
pub const full_turn = 360 * degree

// A compass direction, clockwise from north.
pub type Bearing = Angle where 0 <= it < full_turn

// The angle above the horizon.
pub type Elevation = Angle where -right_angle <= it <= right_angle

pub data Direction { bearing: Bearing, elevation: Elevation }

// Returns where the dish faces after it has turned this far from north.
pub fn bearing_of(rotation: Angle) -> Bearing { rotation.floor_mod(full_turn) }

// Returns the smaller of the two turns between these bearings. Clockwise is positive.
pub fn short_turn(from: Bearing, to: Bearing) -> Angle {
  claim (from + result - to) % full_turn == 0
  claim -half_turn <= result < half_turn

  (to - from + half_turn).floor_mod(full_turn) - half_turn
}

// Returns none for a number that is too large to be an angle, or is NaN.
pub fn from_degrees(degrees: F64) -> Angle? { (degrees * F64(degree)).round().to_int() }

pub fn parse(degrees: Str) -> Angle? { from_degrees(try degrees.to_float()) }

pub fn to_radians(angle: Angle) -> F64 { (F64(angle) / F64(degree)).to_radians() }

// Shows an angle to the nearest tenth of a degree.
pub fn format(angle: Angle) -> Text {
  tenths = (angle.abs() + degree / 20) / (degree / 10)
  sign = if angle < 0 and tenths > 0 { "-" } else { "" }
  "{sign}{tenths / 10}.{tenths % 10}°"
}

// How many digits an angle has after the point.
pub type Decimals = Int where 0 <= it <= 3

// With this many, rounding changes nothing.
pub const all_decimals: Decimals = 3

pub table last_place(decimals: Decimals) -> Angle {
  0 => 1000
  1 => 100
  2 => 10
  3 => 1
}

pub fn round_down(angle: Angle, decimals: Decimals) -> Angle {
  angle - angle.floor_mod(last_place(decimals))
}

// A tie goes to the higher angle, below zero too.
pub fn round(angle: Angle, decimals: Decimals) -> Angle {
  round_down(angle + last_place(decimals) / 2, decimals)
}

// Shows an angle that has been rounded to this many decimals, with no degree sign.
pub fn format_exactly(angle: Angle, decimals: Decimals = all_decimals) -> Text {
  require angle % last_place(decimals) == 0

  sign = if angle < 0 { "-" } else { "" }
  (whole, fraction) = (angle.abs() / degree, angle.abs() % degree / last_place(decimals))
  if decimals == 0 { "{sign}{whole}" } else { "{sign}{whole}.{fraction.zero_pad(decimals)}" }
}

test "crossing north is a small turn in either direction" {
  expect short_turn(359 * degree, 1 * degree) == 2 * degree
  expect short_turn(1 * degree, 359 * degree) == -2 * degree
}

test "rotations a full turn apart face the same way" {
  expect bearing_of(each(-10, 350, 710) * degree) == 350 * degree
}

test "degrees are read to the nearest thousandth" {
  expect parse("12.3456") == 12_346 and parse("-90") == -right_angle
  expect parse(each("", "north", "NaN", "inf", "1e300")) is none
}

test "degrees are shown to the nearest tenth" {
  expect format(372_450) == "372.5°" and format(-500) == "-0.5°" and format(-20) == "0.0°"
}

test "three decimals lose nothing" (thousandths: i32) {
  expect parse(format_exactly(thousandths)) == Int(thousandths)
  expect format_exactly(-50) == "-0.050" and format_exactly(359_999) == "359.999"
}

test "a tie rounds to the higher angle, and zero has no minus sign" {
  (angle, shown) = each<(Angle, Str)>(
    (-5, "0 0.0 0.00 -0.005"),
    (-50, "0 0.0 -0.05 -0.050"),
    (-500, "0 -0.5 -0.50 -0.500"),
    (-556, "-1 -0.6 -0.56 -0.556"),
    (9_995, "10 10.0 10.00 9.995"),
  )
  expect List.filled_by(4, n => format_exactly(round(angle, n), n)).join(" ") == shown
}
