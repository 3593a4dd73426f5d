// The pressure of the concrete on the form, and the load that it puts on each tie.
//
// At any height, concrete pushes sideways with a share of the weight above it. That share comes
// from the mix's curve, and falls for as long as the layer is left to rest.

part proofs/pressure

import ./job { Tie }
import ./layer { Layer, is_stacked }
import ./mix { Mix, Share, gets_older, liquid, normal_pace, share_at }
import ./physics
import ./units { Height, Newtons, Time, UnitWeight }

// In millipascals, at the foot of the tallest form when it's full of the heaviest mix.
const most_pressure = 100_000 * 1_000_000

type Pressure = Int where 0 <= it <= most_pressure

// A layer as it presses at one moment. `weight_above` is on its top.
type Band {
  bottom: Height,
  top: Height,
  unit_weight: UnitWeight,
  weight_above: Pressure,
  share: Share,
}

// Forces are added up exactly, and only rounded at the end. Their unit comes from a Share, the sum
// of two pressures in millipascals, and an area in square millimeters.
const parts_per_newton = liquid * 2 * 1000 * 1_000_000

// They're stacked, each refers only to a mix and to layers that exist, and the curves are in order.
pub spec fn can_weigh(layers: [Layer], mixes: [Mix]) -> Bool {
  is_stacked(layers)
    and (every each in mixes { gets_older(each.stiffening) })
    and every at, each in layers { each.mix < mixes.size and each.lowest_vibrated <= at }
}

// Returns each tie's load at `time`, rounded up. Every layer counts in full, even if it's still
// being pumped.
pub fn tie_loads(ties: [Tie], mixes: [Mix], layers: [Layer], time: Time) -> List<Newtons> {
  proved require can_weigh(layers, mixes)

  claim result.size == ties.size
  claim every at, tie in ties { result[at] == physics.load(tie, mixes, layers, time) }

  bands = bands_at(mixes, layers, 0, time)
  prove every tie in ties {
    total_on(tie, bands) == physics.load(tie, mixes, layers, time)
  } by {
    same_load(tie, bands, mixes, layers, 0, time)
  }

  ties.map(tie => tie_load(tie, bands))
}

// Returns the position of the first tie whose load at `time` is more than its capacity. It only
// weighs the layers from the lowest of these ties up, so it's quick for a few near the surface.
pub fn first_overloaded(ties: [Tie], mixes: [Mix], layers: [Layer], time: Time) -> Size? {
  proved require can_weigh(layers, mixes)

  claim if result is some(at) {
    at < ties.size and physics.load(ties[at], mixes, layers, time) > ties[at].capacity
  } else {
    every tie in ties { physics.load(tie, mixes, layers, time) <= tie.capacity }
  }

  foot = (try ties.min_by(tie => tie.bottom)).bottom
  lowest = layers.partition_point(each => each.top <= foot)
  bands = bands_at(mixes, layers, lowest, time)
  prove every tie in ties {
    total_on(tie, bands) == physics.load(tie, mixes, layers, time)
  } by {
    same_load(tie, bands, mixes, layers, lowest, time)
  }

  ties.find_where(tie => tie_load(tie, bands) > tie.capacity)
}

// Returns a band for each layer from the one at `lowest` up.
fn bands_at(mixes: [Mix], layers: [Layer], lowest: Size, time: Time) -> List<Band> {
  proved require can_weigh(layers, mixes) and lowest <= layers.size

  claim result.size == layers.size - lowest and stand_for(result, mixes, layers, lowest, time)

  rest_starts = last_vibrations(layers, lowest)
  var weight_above = total_weight(mixes, layers[lowest..])
  var bands = List<Band>()
  for at in lowest..layers.size {
    invariant weight_above == layers[at..].sum(upper => physics.weight(mixes, upper))
    invariant bands.size == at - lowest and stand_for(bands, mixes, layers, lowest, time)

    proof weight_is_limited(mixes, layers[at + 1..])
    each = layers[at]
    unit_weight = mixes[each.mix].unit_weight
    weight_above -= unit_weight * (each.top - each.bottom)
    age = max(0, time - rest_starts[at - lowest]) * each.pace / normal_pace
    share = share_at(mixes[each.mix].stiffening, age)
    bands.push(Band { bottom: each.bottom, top: each.top, unit_weight, weight_above, share })
  }

  bands
}

fn total_weight(mixes: [Mix], layers: [Layer]) -> Int {
  proved require is_stacked(layers) and every each in layers { each.mix < mixes.size }

  claim result == layers.sum(each => physics.weight(mixes, each))

  var total = 0
  for at, each in layers {
    invariant total == layers[..at].sum(lower => physics.weight(mixes, lower))

    proof weight_is_limited(mixes, layers[..at + 1])
    total += mixes[each.mix].unit_weight * (each.top - each.bottom)
  }

  total
}

// Returns the time at which the vibrator last leaves each layer, from the one at `lowest` up.
fn last_vibrations(layers: [Layer], lowest: Size) -> List<Time> {
  proved require lowest <= layers.size and every at, each in layers { each.lowest_vibrated <= at }

  claim result.size == layers.size - lowest
  claim every at, time in result { time == physics.last_vibrated(layers, lowest + at) }

  // Going from the newest layer down sets each time once, however far the vibrator reaches.
  var times = List<Time>.filled(layers.size - lowest, 0), pending = times.size
  for at in reverse lowest..layers.size {
    invariant every i in pending..times.size {
      times[i] == physics.last_vibrated(layers, lowest + i)
    }

    invariant every i in lowest..lowest + pending {
      physics.last_vibrated(layers, i) == physics.last_vibrated(layers[..at], i)
    }

    reached = max(0, layers[at].lowest_vibrated - lowest)
    if reached < pending {
      for edit time in times[reached..pending] { time = layers[at].ends_at }
      pending = reached
    }
  }

  times
}

fn tie_load(tie: Tie, bands: [Band]) -> Newtons {
  proved require are_stacked(bands)

  claim result == total_on(tie, bands)

  first = bands.partition_point(band => band.top <= tie.bottom)
  var push: i128 = 0, at = first
  prove bands[..first].sum(band => band.exact_push(tie)) == 0
  while at < bands.size and bands[at].bottom < tie.top {
    invariant 0 <= push <= most_push * (bands.get(at - 1)?.top else 0)

    push += bands[at].push_on(tie)
    at += 1
  }

  prove bands[at..].sum(band => band.exact_push(tie)) == 0
  Int((push * tie.width + parts_per_newton - 1).floor_div(parts_per_newton))
}

// Returns the force on each millimeter of the tie's width. The pressure is linear within a band, so
// its mean is that of its two ends.
fn Band.push_on(self, tie: Tie) -> i128 {
  claim result == @exact_push(tie)
  claim 0 <= result <= most_push * max(0, @top - @bottom)

  (low, high) = (max(@bottom, tie.bottom), min(@top, tie.top))
  if high <= low { return 0 }

  at_both_ends = 2 * @weight_above + @unit_weight * (2 * @top - low - high)
  proof mul_monotonic(at_both_ends, 4 * most_pressure, @share * (high - low))
  i128(at_both_ends) * (@share * (high - low))
}
