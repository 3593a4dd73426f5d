// Layers of concrete, which are always listed from the bottom up, and what happens between them.

import ./mix { Pace }
import ./units { Height, Time, Volume }

// A part of one truckload, as it lies in the form.
pub data Layer {
  // A position in the job's deliveries.
  delivery: Size,
  truck: Int,
  mixed_at: Time,
  // A position in the job's mixes.
  mix: Size,
  pace: Pace,
  sets_at: Time,
  // The volume is exact, and the heights are rounded up.
  volume: Volume,
  bottom: Height,
  top: Height,
  // It's pumped and vibrated between these times.
  starts_at: Time,
  ends_at: Time,
  // The position of the lowest layer that's vibrated with this one, which may be its own.
  lowest_vibrated: Size,
}

// A cold joint, where a layer had set before the next one was started.
pub data Seam { upper_layer: Size, height: Height, set_at: Time, covered_at: Time }

// No layer overlaps one that came before it.
pub spec fn is_stacked(layers: [Layer]) -> Bool {
  every at, upper in layers {
    upper.bottom <= upper.top and every below in 0..at { layers[below].top <= upper.bottom }
  }
}

pub fn surface(layers: [Layer]) -> Height { layers.last()?.top else 0 }

// Returns the position of the lowest layer that's loosened when a new one is started on top of
// these. That's the new layer's own position if the vibrator gets into none of them. A layer that
// has set counts too, since nobody knows a setting time closely enough to trust a tie to it.
pub fn lowest_reached(layers: [Layer], reach: Int) -> Size {
  spec level = layers.last()?.top else 0

  // It goes down until it runs out of reach.
  claim result <= layers.size
  claim every layer in layers[result..] { level - layer.top < reach }
  claim if layers.get(result - 1) is some(layer) { level - layer.top >= reach }

  top = surface(layers)
  untouched = layers.find_last_where(layer => top - layer.top >= reach)
  if untouched is some(at) { at + 1 } else { 0 }
}

pub fn find_seams(layers: [Layer]) -> List<Seam> {
  // A seam is flagged only where the lower layer had already set.
  claim every seam in result {
    1 <= seam.upper_layer < layers.size
      and seam.set_at == layers[seam.upper_layer - 1].sets_at
      and seam.covered_at == layers[seam.upper_layer].starts_at
      and seam.height == layers[seam.upper_layer].bottom
      and seam.set_at <= seam.covered_at
  }

  // No cold joint goes unreported.
  claim every at in 1..layers.size {
    layers[at].starts_at < layers[at - 1].sets_at or any seam in result { seam.upper_layer == at }
  }

  // Each is listed once, from the bottom up.
  claim every at in 1..result.size { result[at - 1].upper_layer < result[at].upper_layer }

  var seams = List<Seam>()
  for upper_layer in 1..layers.size {
    (set_at, covered_at) = (layers[upper_layer - 1].sets_at, layers[upper_layer].starts_at)
    if set_at <= covered_at {
      seams.push(Seam { upper_layer, height: layers[upper_layer].bottom, set_at, covered_at })
    }
  }

  seams
}
