fn disc(x: F64, y: F64, radius: F64) -> Region { Region(Spot { x, y }, radius, radius, 0.0) }

test "a spot's chance is the weight of the regions that cover it" {
  field = Field.covered_by([disc(40.0, 20.0, 15.0), disc(60.0, 20.0, 15.0)], [0.25, 0.75])
  for (x, expected) in [(20.0, 0.0), (35.0, 0.25), (50.0, 1.0), (65.0, 0.75), (80.0, 0.0)] {
    expect field.at(Spot { x, y: 20.0 }).is_near(expected, 1e-9)
  }

  expect field.at(Spot { x: 75.0, y: 20.0 }).is_near(0.375, 0.1)
}

test "a region may run off the grid on both sides" {
  field = Field.covered_by([disc(50.0, 0.0, 70.0)], [1.0])
  expect field.at(Spot { x: 0.0, y: 0.0 }) == 1.0 and field.at(Spot { x: 100.0, y: 0.0 }) == 1.0
  expect field.at(Spot { x: 50.0, y: 80.0 }) == 0.0
}

test "a field is read smoothly between its nodes" {
  slope = Field.of(spot => (spot.x + 2.0 * spot.y) / 300.0)
  expect slope.at(Spot { x: 30.2, y: 14.9 }).is_near(0.2, 1e-9)
}

test "a pull reaches no farther than its radius" {
  var field = Field.of(_ => 0.2)
  field.pull(Spot { x: 50.0, y: 20.0 }, 1.0, 6.0)
  expect field.at(Spot { x: 50.0, y: 20.0 }) == 1.0
  expect field.at(Spot { x: 53.0, y: 20.0 }).is_near(0.6, 1e-9)
  expect field.at(Spot { x: 56.0, y: 20.0 }) == 0.2
}
