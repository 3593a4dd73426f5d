// The terms in which it's claimed that no pause or halt is needless. They don't mention how the
// planner searches, and speak of every layer that it could have chosen.

part proofs/delays

import ./form { lowest_level_for }
import ./job { Job }
import ./layer { Layer, is_stacked, lowest_reached }
import ./physics
import ./rules
import ./schedule { Departure, Pause }
import ./validity { is_valid }

// The first second at which a delivery's truck has arrived, the pump is free, and any changeover is
// over.
pub spec fn ready_at(job: Job, below: [Layer], delivery: Int) -> Int {
  source = job.deliveries.get(delivery) else return 0
  newest = below.last() else return source.arrives_at
  changeover = if newest.delivery == delivery { 0 } else { job.crew.changeover }
  max(source.arrives_at, newest.ends_at + changeover)
}

// It's its truck's next layer, started at some time when the crew is ready. It may still be too
// old, or overload a tie.
pub spec fn is_next_layer(job: Job, below: [Layer], own: Layer) -> Bool {
  opaque

  rules.keeps_its_truck(job, own)
    and rules.sets_by_its_curves(job, own)
    and rules.suits_the_crew(job, own)
    and own.volume == rules.even_portion(job, below, own.delivery)
    and own.bottom == (below.last()?.top else 0)
    and own.top == lowest_level_for(job.sections, rules.total_volume(below) + own.volume)
    and own.starts_at >= ready_at(job, below, own.delivery)
    and own.lowest_vibrated == lowest_reached(below, job.crew.vibrator_reach)
}

pub spec fn overloads(job: Job, below: [Layer], own: Layer, at: Int) -> Bool {
  tie = job.ties.get(at) else return false
  physics.load(tie, job.mixes, below + [own], own.starts_at) > tie.capacity
}

// The delivery's next layer would overload this tie, if it were started at any time before `until`.
pub spec fn holds_up(job: Job, below: [Layer], delivery: Int, tie: Int, until: Int) -> Bool {
  opaque

  every trial: Layer {
    if trial.delivery == delivery and is_next_layer(job, below, trial) and trial.starts_at < until {
      overloads(job, below, trial, tie)
    }
  }
}

// It runs from when the crew is ready until its layer starts, and its tie needs all of that time.
pub spec fn is_needed(pause: Pause, job: Job, layers: [Layer]) -> Bool {
  own = layers.get(pause.before_layer) else return false
  below = layers[..pause.before_layer]
  ready_at(job, below, own.delivery) == pause.from < pause.until == own.starts_at
    and holds_up(job, below, own.delivery, pause.tie, pause.until)
}

// The layers that were in the form when a delivery's truck left.
pub spec fn left_behind(layers: [Layer], delivery: Int) -> [Layer] {
  layers.filter(each => each.delivery <= delivery)
}

// The reason that a truck left is true, with `below` in the form.
pub spec fn had_to_leave(job: Job, below: [Layer], delivery: Int, reason: Departure) -> Bool {
  opaque

  source = job.deliveries.get(delivery) else return false
  if rules.placed_from(delivery, below) == source.volume { return reason is :emptied }
  if rules.room_left(job, below) == 0 { return reason is :form_full }
  if not any trial: Layer { is_workable_layer(job, below, delivery, trial) } {
    return reason is :too_old
  }

  reason is :would_overload(tie) and every trial: Layer {
    if is_workable_layer(job, below, delivery, trial) { overloads(job, below, trial, tie) }
  }
}

// It's the delivery's next layer, at a time when it can still be finished.
pub spec fn is_workable_layer(job: Job, below: [Layer], delivery: Int, own: Layer) -> Bool {
  own.delivery == delivery and is_next_layer(job, below, own) and rules.is_placed_in_time(job, own)
}
