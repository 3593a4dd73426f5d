// Defines a tie's load, for claims to refer to. pressure.stet is proved to compute the same.

part proofs/physics

import ./job { Tie }
import ./layer { Layer, is_stacked }
import ./mix { Mix, StiffeningPoint, curve_share, never_softens }

// In newtons, rounded up.
pub spec fn load(tie: Tie, mixes: [Mix], layers: [Layer], time: Int) -> Int {
  opaque

  total = range_list(0, layers.size).sum(at => push(tie, mixes, layers, at, time))
  (total * tie.width).ceil_div(2_000_000_000_000)
}

// One layer's force on each millimeter of a tie's width.
pub spec fn push(tie: Tie, mixes: [Mix], layers: [Layer], at: Int, time: Int) -> Int {
  liquid_push(tie, mixes, layers, at) * share_of(mixes, layers, at, time)
}

// The depth of the layer that's behind the tie, times the sum of the pressures at its two ends.
spec fn liquid_push(tie: Tie, mixes: [Mix], layers: [Layer], at: Int) -> Int {
  own = layers.get(at) else return 0
  (low, high) = (max(own.bottom, tie.bottom), min(own.top, tie.top))
  if high <= low { return 0 }

  above = layers[at + 1..].sum(each => weight(mixes, each))
  at_low = above + unit_weight(mixes, own) * (own.top - low)
  at_high = above + unit_weight(mixes, own) * (own.top - high)
  (at_low + at_high) * (high - low)
}

// The pressure that a layer adds to those below it.
pub spec fn weight(mixes: [Mix], own: Layer) -> Int {
  unit_weight(mixes, own) * (own.top - own.bottom)
}

pub spec fn unit_weight(mixes: [Mix], own: Layer) -> Int { mixes.get(own.mix)?.unit_weight else 0 }

pub spec fn share_of(mixes: [Mix], layers: [Layer], at: Int, time: Int) -> Int {
  own = layers.get(at) else return 0
  its_mix = mixes.get(own.mix) else return 0
  rested = max(0, time - last_vibrated(layers, at))
  curve_share(its_mix.stiffening, rested * own.pace / 1000)
}

// The end of the newest layer whose vibration reached this one.
pub spec fn last_vibrated(layers: [Layer], at: Int) -> Int {
  newest = layers.last() else return 0
  if at == layers.size - 1 or at >= newest.lowest_vibrated { return newest.ends_at }
  last_vibrated(layers[..layers.size - 1], at)
}
