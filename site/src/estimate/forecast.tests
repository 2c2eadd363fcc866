import ../rules/blend { Blend }
import ../rules/samples { acetone, clean, ethanol, harmful, inert, isooctane, mix, three_solvents }

const half_and_half = mix([(isooctane, 1), (acetone, 1)])

fn odds(trials: [Trial], blend: Blend) -> Odds {
  shelf = three_solvents()
  Forecast(shelf, trials).odds_at(shelf.place_of(blend))
}

test "before any trial, isooctane is expected to do nothing and acetone to lift the varnish" {
  (mild, strong) = (odds([], Blend.neat(isooctane)), odds([], Blend.neat(acetone)))
  expect mild.lift < 0.05 and mild.harm < 0.05
  expect strong.lift > 0.6 and 0.25 < strong.harm < 0.55
}

test "each result moves the odds at its own place, and in its own direction" {
  after_clean = odds([clean(half_and_half)], half_and_half)
  expect after_clean.lift > 0.8 and after_clean.harm < 0.05
  expect odds([inert(half_and_half)], half_and_half).lift < 0.05
  expect odds([harmful(half_and_half)], half_and_half).harm > 0.95
}

test "damage raises the risk of the blends around it" {
  neighbor = mix([(isooctane, 2), (acetone, 3)])
  expect odds([], neighbor).harm < 0.3
  expect odds([harmful(half_and_half)], neighbor).harm > 0.7
}

test "paint that stayed under its varnish is less surely safe than paint that was laid bare" {
  neat = Blend.neat(acetone)
  expect odds([inert(neat)], neat).harm > 2.0 * odds([clean(neat)], neat).harm
}

test "damage shows even where no single ellipse could explain it" {
  trials = [
    harmful(Blend.neat(isooctane)),
    clean(mix([(isooctane, 1), (ethanol, 1)])),
    harmful(Blend.neat(ethanol)),
  ]
  expect odds(trials, Blend.neat(isooctane)).harm > 0.9
  expect odds(trials, Blend.neat(ethanol)).harm > 0.9
}

test "hundreds of trials that contradict each other still give real chances" {
  trials = [clean(half_and_half), inert(half_and_half), harmful(half_and_half)].repeat(100)
  result = odds(trials, Blend.neat(acetone))
  expect 0.0 <= result.lift <= 1.0 and 0.0 <= result.harm <= 1.0
}
