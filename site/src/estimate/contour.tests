const middle = Spot { x: 50.0, y: 30.0 }

test "a cone's outline is one circle, traced in order" {
  cone = Field.of(spot => 1.0 - spot.distance_to(middle) / 40.0)
  loops = outlines(cone, 0.75)
  expect loops.size == 1
  circle = loops[0]
  for i, spot in circle {
    expect spot.distance_to(middle).is_near(10.0, 0.1)
    expect spot.distance_to(circle[(i + 1) % circle.size]) < 2.2
  }
}

test "a ring has two outlines, and an empty field has none" {
  ring = Field.of(spot => if 10.0 < spot.distance_to(middle) < 20.0 { 1.0 } else { 0.0 })
  expect outlines(ring, 0.5).size == 2
  expect outlines(Field.of(_ => 0.1), 0.5).is_empty()
}

test "a field that's high everywhere is outlined beyond the triangle" {
  loops = outlines(Field.of(_ => 1.0), 0.5)
  expect loops.size == 1 and loops[0].all(spot => spot.point() is none)
}
