// The greatest load that each tie takes.

part proofs/peak

import ./job { Job, Tie }
import ./layer { Layer }
import ./physics
import ./pressure { tie_loads }
import ./rules { tie_load_at }
import ./schedule { Schedule }
import ./units { Newtons, Time }

// A tie's greatest load, and the first layer whose start brings it. That's none if it's never
// loaded.
pub data Peak { load: Newtons, layer: Size? }

// No second has a greater load, and the first to have this one is the start of the peak's layer.
pub spec fn is_peak(peak: Peak, job: Job, layers: [Layer], tie: Tie) -> Bool {
  opaque

  if any time: Time { tie_load_at(job, layers, tie, time) > peak.load } { return false }

  at = peak.layer else return peak.load == 0
  own = layers.get(at) else return false
  tie_load_at(job, layers, tie, own.starts_at) == peak.load and peak.load > 0 and every time: Time {
    time >= own.starts_at or tie_load_at(job, layers, tie, time) < peak.load
  }
}

// Loads only fall between layers, so each peak comes as a layer starts.
pub fn find_peaks(planned: Schedule) -> List<Peak> {
  claim result.size == planned.job.ties.size
  claim every at, tie in planned.job.ties { is_peak(result[at], planned.job, planned.layers, tie) }

  ties = planned.job.ties
  layers = planned.layers
  var peaks = List.filled(ties.size, Peak { load: 0, layer: none })
  for at, newest in layers {
    invariant every i, peak in peaks { is_peak_of_starts(peak, planned, ties[i], at) }

    for tie, load in tie_loads(ties, planned.job.mixes, layers[..at + 1], newest.starts_at) {
      if load > peaks[tie].load { peaks[tie] = Peak { load, layer: at } }
    }
  }

  prove every at, tie in ties { is_peak(peaks[at], planned.job, layers, tie) } by {
    peaks_come_at_starts(peaks[at], planned, tie)
  }

  peaks
}
