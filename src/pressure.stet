// The pressure of the concrete on the form, and the load that it puts on each tie.
//
// At any height, concrete pushes sideways with a share of the weight above it. That share comes
// from the mix's curve, and falls for as long as the layer is left to rest.

import ./job { Tie }
import ./layer { Layer }
import ./mix { Mix, Share, liquid, normal_pace, share_at }
import ./units { Height, Newtons, Time, UnitWeight }

// A layer as it presses at one moment. `weight_above` is on its top, in millipascals.
type Band { bottom: Height, top: Height, unit_weight: UnitWeight, weight_above: Int, share: Share }

// Forces are added up exactly, and only rounded at the end. Their unit comes from a Share, the sum
// of two pressures in millipascals, and an area in square millimeters.
const parts_per_newton = liquid * 2 * 1000 * 1_000_000

// Returns each tie's load at `time`, rounded up. Every layer counts in full, even if it's still
// being pumped.
pub fn tie_loads(ties: [Tie], mixes: [Mix], layers: [Layer], time: Time) -> List<Newtons> {
  bands = bands_at(mixes, layers, time)
  ties.map(tie => load_on(tie, bands))
}

// Returns the position of the first tie whose load at `time` is more than its capacity.
pub fn first_overloaded(ties: [Tie], mixes: [Mix], layers: [Layer], time: Time) -> Size? {
  bands = bands_at(mixes, layers, time)
  ties.find_where(tie => load_on(tie, bands) > tie.capacity)
}

fn bands_at(mixes: [Mix], layers: [Layer], time: Time) -> List<Band> {
  rest_starts = last_vibrations(layers)
  var weight_above = layers.sum(each => mixes[each.mix].unit_weight * (each.top - each.bottom))
  var bands = List<Band>()
  for at, each in layers {
    unit_weight = mixes[each.mix].unit_weight
    weight_above -= unit_weight * (each.top - each.bottom)
    age = max(0, time - rest_starts[at]) * each.pace / normal_pace
    share = share_at(mixes[each.mix].stiffening, age)
    bands.push(Band { bottom: each.bottom, top: each.top, unit_weight, weight_above, share })
  }

  bands
}

// Returns the time at which the vibrator last leaves each layer.
fn last_vibrations(layers: [Layer]) -> List<Time> {
  var times = List<Time>()
  for at, each in layers {
    for below in each.lowest_vibrated..at { times[below] = each.ends_at }
    times.push(each.ends_at)
  }

  times
}

fn load_on(tie: Tie, bands: [Band]) -> Newtons {
  first = bands.partition_point(band => band.top <= tie.bottom)
  var push: i128 = 0
  for band in bands[first..] {
    if band.bottom >= tie.top { break }
    push += band.push_between(max(band.bottom, tie.bottom), min(band.top, tie.top))
  }

  Int((push * tie.width + parts_per_newton - 1) / parts_per_newton)
}

// Returns the force on each millimeter of width. The pressure is linear within a band, so its mean
// is that of its two ends.
fn Band.push_between(self, low: Height, high: Height) -> i128 {
  at_both_ends = 2 * @weight_above + @unit_weight * (2 * @top - low - high)
  i128(at_both_ends) * (@share * (high - low))
}
