import ./units { liter }

// A wall that's thinner above 2 m, with a pilaster beside it up to 3 m.
const stepped: List<Section> = [
  Section { bottom: 2000, top: 5000, length: 10_000, thickness: 200 },
  Section { bottom: 0, top: 2000, length: 10_000, thickness: 400 },
  Section { bottom: 0, top: 3000, length: 1000, thickness: 1000 },
]

expect height(stepped) == 5000

test "stacked and neighboring sections add up" {
  expect volume_below(stepped, 0) == 0
  expect volume_below(stepped, 2000) == 10_000 * liter
  expect volume_below(stepped, 2500) == 11_500 * liter
  expect volume_below(stepped, 9000) == 17_000 * liter
}

test "a level is rounded up to a millimeter" {
  expect level_of(stepped, 0) == 0
  expect level_of(stepped, 1) == 1
  expect level_of(stepped, 10_000 * liter) == 2000
  expect level_of(stepped, 10_000 * liter + 1) == 2001
  expect level_of(stepped, 17_000 * liter) == 5000
}
