import ./helpers { sky }

test "an arc across north takes the short way" {
  expect between(sky(350, 0), sky(10, 0), 0.25) == sky(355, 0)
  expect between(sky(350, 0), sky(10, 0), 0.75) == sky(5, 0)
}

test "an overhead pass climbs to the zenith, and its bearing flips there" {
  expect between(sky(10, 70), sky(190, 70), 0.25) == sky(10, 80)
  expect between(sky(10, 70), sky(190, 70), 0.5) == sky(10, 90)
  expect between(sky(10, 70), sky(190, 70), 0.75) == sky(190, 80)
}

test "a satellite that stands still stays put" {
  expect between(sky(123, 45), sky(123, 45), 0.5) == sky(123, 45)
}

test "only opposite directions are ambiguous" {
  expect is_ambiguous(sky(0, 0), sky(180, 0)) and not is_ambiguous(sky(0, 5), sky(180, 5))
}

test "a point on the arc divides it in proportion" (from: Direction, to: Direction, share: u8) {
  if is_ambiguous(from, to) { return }
  (fraction, length) = (F64(share) / 255.0, separation(from, to))
  point = between(from, to, fraction)
  expect (separation(from, point) - fraction * length).to_degrees().abs() < 0.002
  expect (separation(point, to) - (1.0 - fraction) * length).to_degrees().abs() < 0.002
}
