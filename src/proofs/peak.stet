// Shows that the greatest load at the start of any layer is the greatest at any second.

part of peak

spec fn start_load(planned: Schedule, tie: Tie, at: Int) -> Int {
  own = planned.layers.get(at) else return 0
  physics.load(tie, planned.job.mixes, planned.layers[..at + 1], own.starts_at)
}

// It's the first of the greatest loads at the starts of the lowest `count` layers.
spec fn is_peak_of_starts(peak: Peak, planned: Schedule, tie: Tie, count: Int) -> Bool {
  if any at in 0..count { start_load(planned, tie, at) > peak.load } { return false }

  first = peak.layer else return peak.load == 0
  first < count
    and start_load(planned, tie, first) == peak.load
    and peak.load > 0
    and every at in 0..first { start_load(planned, tie, at) < peak.load }
}

proof fn peaks_come_at_starts(peak: Peak, planned: Schedule, tie: Tie) {
  require is_peak_of_starts(peak, planned, tie, planned.layers.size)

  claim is_peak(peak, planned.job, planned.layers, tie)

  prove every time: Time {
    tie_load_at(planned.job, planned.layers, tie, time) <= peak.load
  } by {
    last_start_bounds_load(planned, tie, time)
  }

  if peak.layer is some(first) {
    start = planned.layers[first].starts_at
    rules.start_in_order(planned.layers, start)
    prove rules.started_by(planned.layers, start) == first + 1
    prove every time: Time {
      time >= start or tie_load_at(planned.job, planned.layers, tie, time) < peak.load
    }
  }
}

proof fn last_start_bounds_load(planned: Schedule, tie: Tie, time: Time) {
  claim tie_load_at(planned.job, planned.layers, tie, time)
    <= start_load(planned, tie, rules.started_by(planned.layers, time) - 1)

  rules.start_in_order(planned.layers, time)
  in_form = planned.layers[..rules.started_by(planned.layers, time)]
  if in_form.last() is some(newest) {
    physics.load_fades(tie, planned.job.mixes, in_form, newest.starts_at, time)
  }
}

pub proof fn is_within_capacity(peak: Peak, planned: Schedule, tie: Tie) {
  require planned.job.ties.has(tie), is_peak(peak, planned.job, planned.layers, tie)

  claim peak.load <= tie.capacity

  if peak.layer is some(first) {
    last_start_bounds_load(planned, tie, planned.layers[first].starts_at)
  }
}
