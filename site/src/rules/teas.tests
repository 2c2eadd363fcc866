const acetone = Point { dispersion: 470, polar: 320, hydrogen: 210 }

test "Teas fractions have to add up to 100, give or take a table's rounding" {
  expect from_fractions(470, 320, 210) == acetone
  expect from_fractions(470, 320, 200) is not none
  expect from_fractions(470, 320, 220) is not none
  expect from_fractions(470, 320, 199) is none
  expect from_fractions(470, 320, 221) is none
  expect from_fractions(1100, -100, 0) is none
}

test "Hansen parameters become shares of their total" {
  expect from_hansen(155, 104, 70) == Point { dispersion: 471, polar: 316, hydrogen: 213 }
  expect from_hansen(0, 0, 0) is none
}

test "any Hansen parameters but three zeros have a place" (d: Tenths, p: Tenths, h: Tenths) {
  expect (from_hansen(d, p, h) is none) == (d + p + h == 0)
}

test "moving 3 points from one value to another is a distance of 3" {
  moved = Point { dispersion: 440, polar: 350, hydrogen: 210 }
  expect acetone.distance_to(moved) == 3.0
  expect acetone.is_within(30, moved) and not acetone.is_within(29, moved)
}
