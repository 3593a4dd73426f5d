// When the pump, the trucks and the plant are ready for another load, and which truck takes it. A
// delivery with no concrete keeps none of them busy.

import ./promises { is_back }
import ./schedule { Schedule }
import ./supply { Supply }

// What keeps a load from being mixed a second sooner. It's the first of these that applies.
pub type Constraint =
  // It would arrive before the last layer, and the changeover after it, have ended.
  | pump
  // None of the supply's trucks would be back.
  | truck
  // The plant wouldn't be open, or would have mixed too recently.
  | plant
  // Started on arrival, its first layer would overload this tie, and none that's listed before it.
  | tie(Size)

// The earliest second at which a load can be mixed.
pub data Slot { time: Int, held_by: Constraint }

// Since when something has been ready, if it has never been in use.
const always_ready = Int.min_value()

// The pump, a truck and the plant are all ready for a load that's mixed at `time`. The pump is
// ready if the changeover is over by the load's arrival.
pub spec fn is_ready(planned: Schedule, given: Supply, time: Int) -> Bool {
  earlier = planned.job.deliveries
  (every each in planned.layers {
    each.ends_at + planned.job.crew.changeover <= time + given.drive
  })
    and (any truck in given.trucks { is_back(earlier, planned.layers, given, truck, time) })
    and given.opens_at <= time
    and every each in earlier { each.volume == 0 or each.mixed_at + given.gap <= time }
}

// Returns the first slot for a load after a schedule's deliveries, leaving aside the ties and the
// plant's closing time.
pub fn first_slot(planned: Schedule, given: Supply) -> Slot {
  proved require planned.is_settled() and given.trucks.size > 0

  claim is_ready(planned, given, result.time)

  // Nothing else keeps a load waiting.
  claim not is_ready(planned, given, result.time - 1)

  pump = if planned.pump_ready_for(planned.job.deliveries.size) is some(ready) {
    ready - given.drive
  } else {
    always_ready
  }

  var truck = Int.max_value(), plant: Int = given.opens_at
  for number in given.trucks { truck = min(truck, back_at(planned, given, number)) }
  for at, delivery in planned.job.deliveries {
    // The plant is open, and the gap has passed since each delivery so far was mixed.
    invariant given.opens_at <= plant and every each in planned.job.deliveries[..at] {
      each.volume == 0 or each.mixed_at + given.gap <= plant
    }

    if delivery.volume > 0 { plant = max(plant, delivery.mixed_at + given.gap) }
  }

  time = max(pump, max(truck, plant))
  Slot { time, held_by: if time == pump { :pump } else if time == truck { :truck } else { :plant } }
}

// Returns the first of the supply's trucks that's back at `time`.
pub fn truck_for(planned: Schedule, given: Supply, time: Int) -> Int? {
  claim if result is some(truck) {
    given.trucks.has(truck) and is_back(planned.job.deliveries, planned.layers, given, truck, time)
  } else {
    not is_ready(planned, given, time)
  }

  given.trucks.first_where(number => back_at(planned, given, number) <= time)
}

// Returns when a truck has returned from all of its trips, which may be listed in any order.
fn back_at(planned: Schedule, given: Supply, truck: Int) -> Int {
  claim every time: Int {
    if time >= always_ready {
      (result <= time) == is_back(planned.job.deliveries, planned.layers, given, truck, time)
    }
  }

  var back = always_ready
  for at, delivery in planned.job.deliveries {
    if delivery.truck == truck and delivery.volume > 0 {
      back = max(back, leaves_at(planned, at) + given.return_trip)
    }
  }

  back
}

// A truck waits its turn behind the earlier ones, even if it then places nothing.
fn leaves_at(planned: Schedule, delivery: Size) -> Int {
  proved require delivery < planned.job.deliveries.size

  claim planned.job.deliveries[delivery].arrives_at <= result <= 1_000_000_000_000
  claim every each in planned.layers {
    if each.delivery <= delivery { each.ends_at <= result }
  }

  claim result == planned.job.deliveries[delivery].arrives_at
    or any each in planned.layers { each.delivery <= delivery and each.ends_at == result }

  arrival = planned.job.deliveries[delivery].arrives_at
  poured = planned.layers.partition_point(each => each.delivery <= delivery)
  max(arrival, planned.layers.get(poured - 1)?.ends_at else arrival)
}
