import ./samples { mix }

test "a blend is the same however it's scaled or ordered" {
  blend = mix([(1, 1), (2, 2)])
  expect blend.is_same_as(mix([(2, 4), (1, 2)]))
  expect Blend.neat(1).is_same_as(mix([(1, 7)]))
}

test "another ratio or another solvent makes another blend" {
  blend = mix([(1, 1), (2, 2)])
  expect not blend.is_same_as(mix([(1, 2), (2, 1)]))
  expect not blend.is_same_as(mix([(1, 1), (3, 2)]))
  expect not blend.is_same_as(mix([(1, 1), (2, 2), (3, 1)]))
}

test "parts can be changed, but a blend can't be emptied or go past its limit" {
  blend = mix([(1, 1), (3, 2)])
  expect blend.with_parts(2, 5) == mix([(1, 1), (2, 5), (3, 2)])
  expect blend.with_parts(3, 0) == Blend.neat(1)
  expect Blend.neat(1).with_parts(1, 0) is none
  expect blend.with_parts(2, -1) is none and blend.with_parts(3, most_parts + 1) is none
}

test "lowest terms divide out all that the parts share" {
  expect mix([(1, 20), (3, 8)]).in_lowest_terms() == mix([(1, 5), (3, 2)])
  expect mix([(1, 6), (2, 4), (3, 3)]).in_lowest_terms() == mix([(1, 6), (2, 4), (3, 3)])
  expect mix([(2, 20)]).in_lowest_terms() == Blend.neat(2)
}
