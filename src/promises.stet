// The terms in which the rules about ordered loads are claimed. They don't mention how the loads
// are chosen.

import ./form { lowest_level_for }
import ./job { Delivery, Job }
import ./layer { Layer, lowest_reached }
import ./rules
import ./schedule { Schedule }
import ./supply { Supply }

// The truck has returned from each of its trips among `earlier`. It never leaves the site before it
// has arrived, or before a layer from its own or an earlier delivery has ended. A delivery with no
// concrete isn't a trip.
pub spec fn is_back(
  earlier: [Delivery],
  layers: [Layer],
  given: Supply,
  truck: Int,
  time: Int,
) -> Bool {
  every at, trip in earlier {
    if trip.truck == truck and trip.volume > 0 {
      trip.arrives_at + given.return_trip <= time and every each in layers {
        if each.delivery <= at { each.ends_at + given.return_trip <= time }
      }
    }
  }
}

pub spec fn plant_can_mix(earlier: [Delivery], given: Supply, time: Int) -> Bool {
  given.opens_at <= time <= given.closes_at
    and every each in earlier { each.volume == 0 or each.mixed_at + given.gap <= time }
}

// It's the supply's concrete, in whole steps that fit in one of its trucks.
pub spec fn is_on_sale(load: Delivery, given: Supply) -> Bool {
  (load.mix, load.temperature) == (given.mix, given.temperature)
    and load.arrives_at == load.mixed_at + given.drive
    and given.trucks.has(load.truck)
    and 0 < load.volume <= given.truck_volume
    and load.volume % given.step == 0
}

// It lies where the first layer of one more truckload would, and is of the same mix.
pub spec fn is_first_layer(job: Job, below: [Layer], mix: Int, volume: Int, own: Layer) -> Bool {
  placed = rules.total_volume(below)
  fitting = min(volume, rules.room_left(job, below))
  first = rules.even_part(job.sections, job.crew.max_layer_depth, placed, fitting)
  own.mix == mix
    and own.bottom == (below.last()?.top else 0)
    and own.top == lowest_level_for(job.sections, placed + first)
    and own.starts_at <= own.ends_at
    and own.lowest_vibrated == lowest_reached(below, job.crew.vibrator_reach)
}

// That layer can start at `time` without overloading a tie.
pub spec fn can_start(job: Job, below: [Layer], mix: Int, volume: Int, time: Int) -> Bool {
  any own: Layer {
    is_first_layer(job, below, mix, volume, own)
      and own.starts_at == time
      and rules.ties_hold(job, below + [own], time)
  }
}

// The plant can supply the delivery at this position, and its truck is back for it.
pub spec fn can_be_sent(planned: Schedule, given: Supply, at: Int) -> Bool {
  load = planned.job.deliveries.get(at) else return false
  earlier = planned.job.deliveries[..at]
  is_on_sale(load, given)
    and plant_can_mix(earlier, given, load.mixed_at)
    and is_back(earlier, planned.layers, given, load.truck, load.mixed_at)
}

// The delivery at this position starts on arrival, and all goes in, except under a step once the
// form is full.
pub spec fn is_poured_as_ordered(planned: Schedule, given: Supply, at: Int) -> Bool {
  load = planned.job.deliveries.get(at) else return false
  left = planned.leftovers.get(at)?.volume else return false
  (any each in planned.layers { each.delivery == at and each.starts_at == load.arrives_at })
    and (left == 0 or (left < given.step and planned.placed == planned.form_volume))
}
