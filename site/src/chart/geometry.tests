fn spots_in(path: Str) -> List<Spot> {
  path.replace("h0", "").split('M').list()[1..].map(dot => {
    [x, y] = dot.words().list().filter_map(it => it.to_float()) else panic("a dot is a pair")
    Spot { x, y }
  })
}

// Every place is within 13 points of fd 50 and fp 20, so that they crowd each other.
test "fine dots never run together, and still show everywhere that a blend lies" (
  offsets: List<(i8, i8)>,
) {
  places = offsets.map(((across, up)) => {
    (dispersion, polar) = (500 + Int(across), 200 + Int(up))
    Point { dispersion, polar, hydrogen: 1000 - dispersion - polar }
  })

  (shown, wanted) = (spots_in(dots(places)), places.map(drawn))

  // The widest that a dot is drawn is 0.57.
  expect shown.all(dot => shown.count(other => other.distance_to(dot) < 1.4) == 1)
  expect shown.all(dot => wanted.any(spot => spot.distance_to(dot) < 0.01))
  expect wanted.all(spot => shown.any(dot => spot.distance_to(dot) < 2.2))
}
