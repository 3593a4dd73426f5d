import ./samples { hour, plain_job, plain_layers, plain_mix }

fn plain_loads(layers: [Layer], time: Time) -> List<Newtons> {
  tie_loads(plain_job(0, []).ties, [plain_mix], layers, time)
}

expect plain_loads([], 0) == [0, 0, 0, 0]

test "fresh concrete pushes like a liquid" {
  expect plain_loads(plain_layers([0, 0, 0]), 0) == [62_500, 37_500, 12_500, 0]
}

test "each layer stiffens by its own age" {
  layers = plain_layers([0, hour, 2 * hour])
  expect plain_loads(layers, 2 * hour) == [31_250, 28_125, 12_500, 0]
  expect plain_loads(layers, 6 * hour) == [0, 0, 0, 0]
}

test "cold concrete pushes for longer" {
  for (pace, load) in [(500, 10_938), (1000, 9375), (2000, 6250)] {
    expect plain_loads([Layer { ..plain_layers([0])[0], pace }], hour)[0] == load
  }
}

test "a layer that's vibrated again is a liquid, and starts to stiffen afresh" {
  var layers = plain_layers([0, hour, 2 * hour])
  layers[2].lowest_vibrated = 1
  expect plain_loads(layers, 2 * hour) == [31_250, 37_500, 12_500, 0]
  expect plain_loads(layers, 4 * hour) == [0, 18_750, 6250, 0]
}

test "a layer doesn't stiffen while it's being pumped" {
  expect plain_loads([Layer { ..plain_layers([0])[0], ends_at: hour }], hour)[0] == 12_500
}

test "a heavy mix weighs on the layers below it" {
  var layers = plain_layers([0, 0])
  layers[1].mix = 1
  mixes = [plain_mix, Mix { ..plain_mix, unit_weight: 40_000 }]
  expect tie_loads(plain_job(0, []).ties, mixes, layers, 0) == [52_500, 20_000, 0, 0]
}

test "a tie takes just the parts of the layers that are behind its patch" {
  // Half a meter at a mean of 18.75 kPa, and half a meter at half of 31.25 kPa.
  tie = Tie { bottom: 500, top: 1500, width: 600, capacity: 0 }
  expect tie_loads([tie], [plain_mix], plain_layers([0, 2 * hour]), 2 * hour) == [10_313]
}

test "the largest load that the ranges allow doesn't overflow" {
  tie = Tie { bottom: 0, top: 1_000_000, width: 1_000_000, capacity: 0 }
  layers = [Layer { ..plain_layers([0])[0], top: 1_000_000 }]
  expect tie_loads([tie], [Mix { ..plain_mix, unit_weight: 100_000 }], layers, 0)
    == [50_000_000_000_000]
}
