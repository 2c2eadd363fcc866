import ./samples { mix }

test "a blend is the same however it's scaled or ordered" {
  blend = mix([(1, 1), (2, 2)])
  expect blend.is_same_as(mix([(2, 4), (1, 2)]))
  expect Blend.neat(1).is_same_as(mix([(1, 7)]))
}

test "another ratio or another solvent makes another blend" {
  blend = mix([(1, 1), (2, 2)])
  expect not blend.is_same_as(mix([(1, 2), (2, 1)]))
  expect not blend.is_same_as(mix([(1, 1), (3, 2)]))
  expect not blend.is_same_as(mix([(1, 1), (2, 2), (3, 1)]))
}
