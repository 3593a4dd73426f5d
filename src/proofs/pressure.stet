// Shows that adding up bands gives the load that physics.stet defines.

part of pressure

spec fn stand_for(bands: [Band], mixes: [Mix], layers: [Layer], lowest: Size, time: Int) -> Bool {
  lowest + bands.size <= layers.size and every at, band in bands {
    band.bottom == layers[lowest + at].bottom
      and band.top == layers[lowest + at].top
      and band.unit_weight == physics.unit_weight(mixes, layers[lowest + at])
      and band.weight_above == layers[lowest + at + 1..].sum(upper => physics.weight(mixes, upper))
      and band.share == physics.share_of(mixes, layers, lowest + at, time)
  }
}

spec fn are_stacked(bands: [Band]) -> Bool {
  every at, upper in bands {
    upper.bottom <= upper.top and every below in 0..at { bands[below].top <= upper.bottom }
  }
}

spec fn Band.exact_push(self, tie: Tie) -> Int {
  (low, high) = (max(@bottom, tie.bottom), min(@top, tie.top))
  if high <= low { return 0 }
  (2 * @weight_above + @unit_weight * (2 * @top - low - high)) * (high - low) * @share
}

spec fn total_on(tie: Tie, bands: [Band]) -> Int {
  (bands.sum(band => band.exact_push(tie)) * tie.width).ceil_div(parts_per_newton)
}

proof fn same_load(
  tie: Tie,
  bands: [Band],
  mixes: [Mix],
  layers: [Layer],
  lowest: Size,
  time: Int,
) {
  require bands.size == layers.size - lowest, stand_for(bands, mixes, layers, lowest, time)
  require every each in layers[..lowest] { each.top <= tie.bottom }

  claim total_on(tie, bands) == physics.load(tie, mixes, layers, time)

  spec pushes = range_list(0, layers.size).map(at => physics.push(tie, mixes, layers, at, time))
  prove every at in 0..lowest { pushes[at] == 0 }
  prove pushes[..lowest].sum() == 0

  prove pushes[lowest..] == bands.map(band => band.exact_push(tie))
  prove pushes.sum() == bands.sum(band => band.exact_push(tie))
}

// No millimeter of a band pushes harder than this, which keeps the sums from overflowing.
const most_push = 4 * most_pressure * liquid

proof fn weight_is_limited(mixes: [Mix], layers: [Layer]) {
  require is_stacked(layers)

  claim 0
    <= layers.sum(each => physics.weight(mixes, each))
    <= 100_000 * (layers.last()?.top else 0)

  if layers.size > 0 { weight_is_limited(mixes, layers[..layers.size - 1]) }
}
