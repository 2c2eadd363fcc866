import ./samples { acetone, clean, ethanol, harmful, inert, isooctane, mix, three_solvents }

const weak = mix([(isooctane, 4), (acetone, 1)])
const middling = mix([(isooctane, 1), (acetone, 1)])
const strong = Blend.neat(ethanol)

test "the mildest success is the least polar blend that lifted cleanly, in any order" {
  shelf = three_solvents()
  expect mildest_success(shelf, [clean(strong), inert(weak), clean(middling)]) == middling
  expect mildest_success(shelf, [clean(middling), clean(strong)]) == middling
  expect mildest_success(shelf, []) is none
}

test "softening the varnish or swelling the paint is no success" {
  softened = Trial { blend: weak, varnish: :softened, paint: :sound }
  swelled = Trial { blend: middling, varnish: :lifted, paint: :swelled }
  expect mildest_success(three_solvents(), [softened, swelled]) is none
  expect damage_by([softened, swelled], middling) == 1
  expect damage_by([softened, swelled], weak) is none
}

test "a success is withdrawn if the same liquid goes worse another time" {
  shelf = three_solvents()
  doubled = mix([(acetone, 2), (isooctane, 2)])
  expect mildest_success(shelf, [clean(middling), harmful(doubled), clean(strong)]) == strong
  expect mildest_success(shelf, [inert(doubled), clean(middling)]) is none
}

test "a success that can't be mixed any more is passed over" {
  var shelf = three_solvents()
  if edit shelf.solvents.get(acetone) is some(bottle) { bottle.is_on_hand = false }
  expect mildest_success(shelf, [clean(middling), clean(strong)]) == strong
}

test "of two equally mild successes, the earlier stands" {
  var shelf = three_solvents()
  shelf.solvents[4] = samples.solvent("Twin", 360, 300, 340)
  expect mildest_success(shelf, [clean(Blend.neat(4)), clean(strong)]) == Blend.neat(4)
}

test "damage is near for four points around it" {
  shelf = three_solvents()
  trials = [clean(weak), harmful(Blend.neat(acetone)), harmful(strong)]
  expect is_near_damage(shelf, trials, Point { dispersion: 510, polar: 280, hydrogen: 210 })
  expect not is_near_damage(shelf, trials, Point { dispersion: 511, polar: 279, hydrogen: 210 })
  expect not is_near_damage(shelf, trials, shelf.place_of(weak))
  expect nearest_damage(shelf, trials, shelf.place_of(weak)) == 1
  expect nearest_damage(shelf, trials, Point { dispersion: 300, polar: 200, hydrogen: 500 }) == 2
  expect nearest_damage(shelf, [clean(weak)], shelf.place_of(weak)) is none
}

test "damage is milder only at a higher fd, and the earlier of two that are as mild is named" {
  var shelf = three_solvents()
  shelf.solvents[4] = samples.solvent("Twin", 360, 300, 340)
  twin = harmful(Blend.neat(4))
  expect milder_damage(shelf, [twin, inert(weak)], strong) is none
  expect milder_damage(shelf, [twin, harmful(middling), harmful(weak), harmful(weak)], strong) == 2
  expect milder_damage(shelf, [], strong) is none
}
