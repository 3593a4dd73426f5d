// Finds how long a layer has to wait for the ties.

part proofs/waiting

import ./delays { overloads }
import ./job { Job, Tie }
import ./layer { Layer, is_stacked }
import ./mix { Mix, never_softens }
import ./physics
import ./pressure { can_weigh, first_overloaded }
import ./rules { ties_hold }
import ./schedule { Pause }
import ./units { Time }
import ./validity { is_valid }

// How long the ties hold a layer back.
pub type Wait =
  | no_wait
  | pause(Pause)
  // This tie would still be overloaded at the last second that's allowed.
  | too_long(Size)

// The top layer could be put off until `latest`, and still end before the clock runs out.
pub spec fn can_wait(layers: [Layer], mixes: [Mix], latest: Int) -> Bool {
  own = layers.last() else return false
  can_weigh(layers, mixes)
    and own.starts_at <= min(own.ends_at, latest)
    and latest + own.ends_at - own.starts_at <= 1_000_000_000_000
}

// Returns how long the next layer has to wait, if it may start from its own time up to `latest`.
// Loads only fall with waiting, so it waits for each tie in turn, and never goes back to one.
pub fn wait_for(job: Job, below: [Layer], soonest: Layer, latest: Time) -> Wait {
  proved require is_valid(job) and can_wait(below + [soonest], job.mixes, latest)

  claim match result {
    :no_wait => ties_hold(job, below + [soonest], soonest.starts_at)
    :pause(pause) => pause.before_layer == below.size
      and soonest.starts_at == pause.from < pause.until <= latest
      and overloads(job, below, put_off(soonest, pause.until - 1), pause.tie)
      and ties_hold(job, below + [put_off(soonest, pause.until)], pause.until)
    :too_long(tie) => overloads(job, below, put_off(soonest, latest), tie)
  }

  var layers = below + [soonest]
  var wait = Wait.no_wait, start = soonest.starts_at, safe = 0
  while first_overloaded(job.ties[safe..], job.mixes, layers, start) is some(next) {
    invariant layers == below + [put_off(soonest, start)]

    // No tie that it has passed needs another look.
    invariant every each in job.ties[..safe] {
      physics.load(each, job.mixes, layers, start) <= each.capacity
    }

    invariant if wait is :pause(pause) {
      pause.before_layer == below.size
        and soonest.starts_at == pause.from < pause.until == start
        and overloads(job, below, put_off(soonest, start - 1), pause.tie)
    } else {
      wait is :no_wait and start == soonest.starts_at
    }

    decreases job.ties.size - safe

    tie = safe + next
    spec sooner = put_off(soonest, start)
    start =
      first_safe_start(job.ties[tie], job.mixes, edit layers, latest) else return :too_long(tie)
    wait = :pause(Pause { before_layer: below.size, from: soonest.starts_at, until: start, tie })

    // The ties before this one were safe at the earlier time, and stay safe.
    proof stay_safe(job.ties[..tie], job.mixes, below, sooner, put_off(soonest, start))
    safe = tie + 1
  }

  wait
}

// Puts off the top layer until it no longer overloads a tie, and returns when that is.
fn first_safe_start(tie: Tie, mixes: [Mix], edit layers: List<Layer>, latest: Time) -> Time? {
  spec below = (old layers)[..(old layers).size - 1]
  spec own = (old layers)[(old layers).size - 1]

  proved require can_wait(layers, mixes, latest)
  proved require physics.load(tie, mixes, layers, layers[layers.size - 1].starts_at) > tie.capacity

  claim if result is some(start) {
    own.starts_at < start <= latest
      and layers == below + [put_off(own, start)]
      and physics.load(tie, mixes, layers, start) <= tie.capacity
      and physics.load(tie, mixes, below + [put_off(own, start - 1)], start - 1) > tie.capacity
  } else {
    physics.load(tie, mixes, below + [put_off(own, latest)], latest) > tie.capacity
  }

  (top, early) = (layers.size - 1, layers[layers.size - 1])
  layers[top] = put_off(early, latest)
  if first_overloaded([tie], mixes, layers, latest) is not none { return none }

  var too_soon = early.starts_at, until = latest
  while until - too_soon > 1 {
    invariant early.starts_at <= too_soon < until <= latest

    // Only the top layer moves.
    invariant layers.size == top + 1 and layers[..top] == below

    // The tie is overloaded by a start at `too_soon`.
    invariant physics.load(tie, mixes, below + [put_off(early, too_soon)], too_soon) > tie.capacity

    // It's safe with one at `until`.
    invariant physics.load(tie, mixes, below + [put_off(early, until)], until) <= tie.capacity

    middle = too_soon + (until - too_soon) / 2
    layers[top] = put_off(early, middle)
    if first_overloaded([tie], mixes, layers, middle) is none {
      until = middle
    } else {
      too_soon = middle
    }
  }

  layers[top] = put_off(early, until)
  until
}

// Returns the same layer, started at another time.
pub fn put_off(own: Layer, time: Time) -> Layer {
  Layer { ..own, starts_at: time, ends_at: time + own.ends_at - own.starts_at }
}
