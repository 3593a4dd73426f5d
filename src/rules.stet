// The terms in which the rules about a plan's layers, loads and volumes are claimed. Those for
// pauses and halts are in delays.stet, and those for an order's loads are in promises.stet.

part proofs/rules

import ./form { Section, lowest_level_for, room_below }
import ./job { Crew, Job, LitersPerHour, Tie }
import ./layer { Layer }
import ./mix { is_pace_at }
import ./physics
import ./units { Length }

pub spec fn ties_hold(job: Job, layers: [Layer], time: Int) -> Bool {
  every tie in job.ties { physics.load(tie, job.mixes, layers, time) <= tie.capacity }
}

pub spec fn keeps_its_truck(job: Job, own: Layer) -> Bool {
  source = job.deliveries.get(own.delivery) else return false
  own.truck == source.truck and own.mixed_at == source.mixed_at and own.mix == source.mix
}

// Its pace is that of its truck's temperature, and it sets on reaching its mix's setting age.
pub spec fn sets_by_its_curves(job: Job, own: Layer) -> Bool {
  opaque

  source = job.deliveries.get(own.delivery) else return false
  its_mix = job.mixes.get(source.mix) else return false
  lifetime = own.sets_at - source.mixed_at
  is_pace_at(its_mix.warmth, source.temperature, own.pace)
    and (lifetime - 1) * own.pace < its_mix.sets_after * 1000 <= lifetime * own.pace
}

// It starts after its truck arrives, and ends while it's workable.
pub spec fn is_placed_in_time(job: Job, own: Layer) -> Bool {
  opaque

  source = job.deliveries.get(own.delivery) else return false
  its_mix = job.mixes.get(source.mix) else return false
  source.arrives_at <= own.starts_at <= own.ends_at
    and (own.ends_at - source.mixed_at) * own.pace <= its_mix.workable_for * 1000
}

pub spec fn take_turns(layers: [Layer]) -> Bool {
  every at, upper in layers {
    every below in 0..at { layers[below].ends_at <= upper.starts_at }
  }
}

// No layer starts sooner than the changeover after any layer from another delivery has ended.
pub spec fn leave_time_to_change(crew: Crew, layers: [Layer]) -> Bool {
  every at, upper in layers {
    every below in 0..at {
      layers[below].delivery == upper.delivery
        or upper.starts_at - layers[below].ends_at >= crew.changeover
    }
  }
}

pub spec fn follow_the_deliveries(layers: [Layer]) -> Bool {
  every at, upper in layers {
    every below in 0..at { layers[below].delivery <= upper.delivery }
  }
}

pub spec fn started_by(layers: [Layer], time: Int) -> Int {
  layers.count(each => each.starts_at <= time)
}

// A tie's load at any second of a pour.
pub spec fn tie_load_at(job: Job, layers: [Layer], tie: Tie, time: Int) -> Int {
  physics.load(tie, job.mixes, layers[..started_by(layers, time)], time)
}

pub spec fn total_volume(layers: [Layer]) -> Int { layers.sum(each => each.volume) }

pub spec fn placed_from(delivery: Int, layers: [Layer]) -> Int {
  layers.sum(each => if each.delivery == delivery { each.volume } else { 0 })
}

// `level` is the first whole millimeter with room for `volume` below it.
pub spec fn fills_to(job: Job, volume: Int, level: Int) -> Bool {
  volume <= room_below(job.sections, level)
    and (level == 0 or room_below(job.sections, level - 1) < volume)
}

// Each layer rests on the last, and its top is where all the concrete so far comes up to.
pub spec fn heights_match_volumes(job: Job, layers: [Layer]) -> Bool {
  every at, own in layers {
    own.bottom == (layers.get(at - 1)?.top else 0)
      and fills_to(job, total_volume(layers[..at + 1]), own.top)
  }
}

// In seconds, rounded up.
pub spec fn pumping_time(volume: Int, liters_per_hour: LitersPerHour) -> Int {
  opaque

  claim if volume > 0 { result > 0 }

  (volume * 3600).ceil_div(liters_per_hour * 1_000_000)
}

// It holds some concrete, takes some time to pump, and is no deeper than the crew's limit.
pub spec fn suits_the_crew(job: Job, own: Layer) -> Bool {
  own.volume > 0
    and own.top - own.bottom <= job.crew.max_layer_depth
    and own.starts_at < own.ends_at
    and own.ends_at - own.starts_at == pumping_time(own.volume, job.crew.pump_rate)
}

// The job's deliveries would fill the form, if all of their concrete were placed.
pub spec fn orders_enough(job: Job) -> Bool {
  job.deliveries.sum(each => each.volume) >= room_below(job.sections, form.height(job.sections))
}

pub spec fn room_left(job: Job, layers: [Layer]) -> Int {
  room_below(job.sections, form.height(job.sections)) - total_volume(layers)
}

// The volume of a delivery's next layer, which comes from as much as the form has room for.
pub spec fn even_portion(job: Job, below: [Layer], delivery: Int) -> Int {
  opaque

  source = job.deliveries.get(delivery) else return 0
  fitting = min(source.volume - placed_from(delivery, below), room_left(job, below))
  even_part(job.sections, job.crew.max_layer_depth, total_volume(below), fitting)
}

// `fitting` is divided into the fewest layers that the limit allows, and this is the first of them.
pub spec fn even_part(sections: [Section], limit: Length, placed: Int, fitting: Int) -> Int {
  opaque

  bottom = lowest_level_for(sections, placed)
  rise = lowest_level_for(sections, placed + fitting) - bottom
  if rise <= limit { return fitting }

  room_below(sections, bottom + even_depth(rise, limit)) - placed
}

// The seconds that it takes to pump all of those layers, with no pause between them.
pub spec fn unpaused_time(sections: [Section], crew: Crew, placed: Int, fitting: Int) -> Int {
  decreases max(0, fitting)

  claim result >= 0

  first = even_part(sections, crew.max_layer_depth, placed, fitting)
  if fitting <= 0 or first <= 0 { return 0 }
  pumping_time(first, crew.pump_rate)
    + unpaused_time(sections, crew, placed + first, fitting - first)
}

pub spec fn even_depth(rise: Int, limit: Length) -> Int {
  opaque

  parts = rise.ceil_div(limit)
  if parts > 0 { rise.ceil_div(parts) } else { 0 }
}
