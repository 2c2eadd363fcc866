import ./samples { acetone, ethanol, isooctane, mix, three_solvents }

test "a blend lies at the average of its solvents, by their parts" {
  shelf = three_solvents()
  expect shelf.place_of(mix([(isooctane, 3), (acetone, 2)]))
    == Point { dispersion: 788, polar: 128, hydrogen: 84 }
  expect shelf.place_of(mix([(isooctane, 1), (acetone, 1), (ethanol, 1)]))
    == Point { dispersion: 610, polar: 167, hydrogen: 223 }
}

type Few = Int where 1 <= it <= 4

test "a recipe lies in the same place in any multiple" (a: Few, b: Few, c: Few, times: Few) {
  shelf = three_solvents()
  expect shelf.place_of(mix([(isooctane, a), (acetone, b), (ethanol, c)]))
    == shelf.place_of(mix([(ethanol, c * times), (isooctane, a * times), (acetone, b * times)]))
}

test "three solvents give 3 neat, 31 of each pair and 19 of all three, with none repeated" {
  recipes = three_solvents().recipes()
  expect recipes.size == 3 + 3 * 31 + 19
  expect recipes.all(a => recipes.count(b => a.is_same_as(b)) == 1)
}

test "a solvent that has run out is in no recipe" {
  var shelf = three_solvents()
  if edit shelf.solvents.get(acetone) is some(bottle) { bottle.is_on_hand = false }
  expect shelf.recipes().size == 2 + 31
  expect not shelf.recipes().any(recipe => recipe.uses(acetone))
  expect not shelf.can_mix(Blend.neat(acetone))
}

test "two solvents that won't mix are never in one recipe, whichever of them says so" {
  for (speaker, other) in [(isooctane, ethanol), (ethanol, isooctane)] {
    var shelf = three_solvents()
    if edit shelf.solvents.get(speaker) is some(bottle) { bottle.wont_mix_with = [other] }
    expect shelf.recipes().size == 3 + 2 * 31
    expect not shelf.can_mix(mix([(isooctane, 1), (acetone, 4), (ethanol, 1)]))
  }
}

test "an empty shelf has no recipes" { expect Shelf {}.recipes().is_empty() }

test "past twelve solvents, only pairs are mixed" {
  var shelf = Shelf {}
  for id in 0..12 { shelf.solvents[id] = samples.solvent("Any", 500, 250, 250) }
  expect shelf.recipes().size == 12 + 66 * 31 + 220 * 19
  shelf.solvents[12] = samples.solvent("Any", 500, 250, 250)
  expect shelf.recipes().size == 13 + 78 * 31
}
