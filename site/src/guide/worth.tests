import ../rules/blend { Blend }
import ../rules/samples {
  acetone, clean, ethanol, harmful, inert, isooctane, mix, softened, three_solvents,
}

test "three softenings make a run, which damage starts afresh and a success ends" {
  shelf = three_solvents()
  three =
    [mix([(isooctane, 1), (acetone, 1)]), Blend.neat(acetone), Blend.neat(ethanol)].map(softened)
  other = mix([(acetone, 1), (ethanol, 1)])
  expect softened_run(shelf, three[..2]).is_empty()
  expect softened_run(shelf, three + [inert(other)]).map(it => Int(it.dispersion))
    == [735, 470, 360]
  expect softened_run(shelf, [harmful(other)] + three).size == 3
  expect softened_run(shelf, three + [harmful(other)]).is_empty()
  expect softened_run(shelf, [clean(other)] + three).is_empty()
}

fn at(dispersion: teas.Tenths, polar: teas.Tenths) -> Point {
  Point { dispersion, polar, hydrogen: 1000 - dispersion - polar }
}

test "headway is measured from every trial of the run" {
  run = [at(600, 200), at(700, 100)]
  expect headway(at(560, 200), run) == :stronger
  expect headway(at(561, 200), run) == :beside
  expect headway(at(600, 100), run) == :apart
  expect headway(at(680, 100), run) == :beside
}
