import ./samples { hour, plain_layers }

test "a vibrator loosens each layer that it gets into" {
  for (reach, lowest) in [(0, 3), (1, 2), (1000, 2), (1001, 1), (9000, 0)] {
    expect lowest_reached(plain_layers([0, 0, 0]), reach) == lowest
  }

  expect lowest_reached([], 500) == 0
}

test "a layer that has set doesn't shield the fresh one beneath it" {
  var layers = plain_layers([0, 0, 0])
  layers[1].sets_at = 0
  expect lowest_reached(layers, 9000) == 0
}

test "a seam begins at the second that the lower layer sets" {
  expect find_seams([]).is_empty()
  expect find_seams(plain_layers([0, 4 * hour - 1])).is_empty()
  expect find_seams(plain_layers([0, 4 * hour, 5 * hour, 10 * hour])) == [
    Seam { upper_layer: 1, height: 1000, set_at: 4 * hour, covered_at: 4 * hour },
    Seam { upper_layer: 3, height: 3000, set_at: 9 * hour, covered_at: 10 * hour },
  ]
}
