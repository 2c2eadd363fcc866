import ./blend { Parts }
import ./samples { acetone, ethanol, isooctane, mix, ratio }

fn poured(blend: Blend, size: JarSize) -> List<Int> {
  amounts_for(blend, size)?.map(it => it.ml) else []
}

test "each solvent gets its share, in the order of the recipe" {
  expect amounts_for(mix([(ethanol, 1), (isooctane, 3), (acetone, 2)]), 60) == [
    Amount { solvent: ethanol, ml: 10 },
    Amount { solvent: isooctane, ml: 30 },
    Amount { solvent: acetone, ml: 20 },
  ]

  expect poured(Blend.neat(acetone), 997) == [997]
}

test "a jar is left short where filling it would make another blend" {
  expect poured(ratio(3, 1), each(5, 6, 7)) == [3, 1]
  expect poured(ratio(3, 1), 8) == [6, 2]
  expect poured(ratio(5, 2), 100) == [70, 28]
  expect poured(ratio(1, 1), 5) == [2, 2]
}

test "there are no amounts if the jar can't hold 1 ml for each part" {
  expect amounts_for(ratio(5, 2), 6) is none and poured(ratio(5, 2), 7) == [5, 2]
  expect amounts_for(ratio(20, 1), 20) is none
}

// Tries every total from the size down, until each solvent's exact share of it is whole.
fn model(parts: [Int], size: Int) -> List<Int> {
  for total in reverse 1..=size {
    if parts.all(it => it * total % parts.sum() == 0) {
      return parts.map(it => it * total / parts.sum())
    }
  }

  []
}

test "no whole ml of the same blend fill the jar more nearly" (
  first: Parts,
  others: List<Parts>,
  size: JarSize,
) {
  parts = [first] + others[..min(others.size, 4)]
  blend = mix(List.filled_by(parts.size, i => (i + 1, parts[i])))
  expect poured(blend.in_lowest_terms(), size) == model(parts.map(it => Int(it)), size)
}
