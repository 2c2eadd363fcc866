import ../estimate/field { Field }
import ../rules/samples {
  acetone, clean, ethanol, harmful, inert, isooctane, mix, ratio, softened, three_solvents,
}
import ../rules/shelf { Solvent }

// The other colors' ids count from 1, and the chance of moving paint is the same everywhere.
fn offer_among(
  blends: [Blend],
  trials: [Trial],
  harm: F64 = 0.0,
  shelf: Shelf = three_solvents(),
) -> Offer? {
  assessment = Assessment {
    forecast: Forecast { varnish: Field.of(_ => 0.5), paint: Field.of(_ => harm) },
    advice: :test(Blend.neat(isooctane)),
  }

  var recommended = Map<AreaId, Blend>()
  for i, blend in blends { recommended[i + 1] = blend }
  offer_for(shelf, trials, assessment, recommended)
}

test "the mildest is offered, with every color that recommends it in any multiple or order" {
  expect offer_among([ratio(2, 1), ratio(3, 1), mix([(ethanol, 2), (isooctane, 6)])], [])
    == Offer { blend: ratio(3, 1), recommended_on: [2, 3] }
  expect offer_among([], []) is none
}

test "of two that are as mild, the earlier color's is offered" {
  var shelf = three_solvents()
  shelf.solvents[4] = samples.solvent("As mild", 470, 210, 320)
  (first, second) = each((acetone, 4), (4, acetone))
  expect offer_among([Blend.neat(first), Blend.neat(second)], [], shelf: shelf)
    == Offer { blend: Blend.neat(first), recommended_on: [1] }
}

test "an offer needn't be one of the guide's recipes, but it lists each solvent once" {
  expect offer_among([ratio(13, 4)], [])?.blend == ratio(13, 4)
  expect offer_among([mix([(isooctane, 3), (isooctane, 1)])], []) is none
}

test "the limit on risk falls as paint moves, and a first trial gets no exception" {
  damage = [harmful(Blend.neat(acetone)), harmful(Blend.neat(ethanol))]
  (times, limit) = each((0, 0.3), (1, 0.22), (2, 0.1))
  expect offer_among([ratio(3, 1)], damage[..times], harm: limit - 0.001) is not none
  expect offer_among([ratio(3, 1)], damage[..times], harm: limit + 0.001) is none
}

test "it's stronger than all that failed to lift the varnish, and not far stronger than damage" {
  blends = [ratio(3, 1), ratio(2, 1), ratio(1, 1)]
  expect offer_among(blends, [softened(ratio(5, 2))])?.blend == ratio(2, 1)
  expect offer_among(blends, [inert(ratio(2, 1)), softened(ratio(4, 1))])?.blend == ratio(1, 1)
  expect offer_among(blends, [harmful(ratio(4, 1))])?.blend == ratio(2, 1)
  expect offer_among(blends, [harmful(ratio(4, 1)), inert(ratio(2, 1))]) is none
}

test "there's no offer once a blend has worked, unless that can't be mixed any more" {
  var shelf = three_solvents()
  trials = [clean(Blend.neat(acetone))]
  expect offer_among([ratio(3, 1)], trials, shelf: shelf) is none
  shelf.solvents[acetone] = Solvent { ..shelf.solvent(acetone), is_on_hand: false }
  expect offer_among([ratio(3, 1)], trials, shelf: shelf) is not none
}
