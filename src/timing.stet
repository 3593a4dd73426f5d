// Works out when a load of a given size can be mixed, without pouring any of it.

import ./dispatch { Constraint, Slot, is_ready, truck_for }
import ./job { Delivery, DeliveryTime }
import ./promises { can_start, is_back, is_on_sale }
import ./pumping { layer_volume, seconds_to_pump }
import ./rules
import ./schedule { Schedule }
import ./supply { Supply }
import ./units { Volume }
import ./validity { is_valid_delivery, is_valid_supply }
import ./waiting { Wait, wait_for }

// A truckload to order from the plant.
pub data Load { delivery: Delivery, held_by: Constraint }

// Why there's no time at which a load of some size can be mixed.
pub type Setback =
  // It couldn't be pumped while it's workable, even with no pause.
  | too_old
  // The pump, the trucks or the plant wouldn't be ready for it by closing time.
  | after_closing
  // Its first layer would overload this tie, even if it were mixed at closing time.
  | overloads(Size)

pub spec fn can_order(planned: Schedule, given: Supply) -> Bool {
  planned.is_settled() and is_valid_supply(given, planned.job.mixes)
}

// It's whole steps that fit in a truck, and no more than the fewest that would fill the form.
pub spec fn is_size(planned: Schedule, given: Supply, volume: Int) -> Bool {
  0 < volume <= given.truck_volume
    and volume % given.step == 0
    and volume - given.step < planned.form_volume - planned.placed
}

// The load can be sent, can start on arrival, and would be pumped in time if it never had to pause.
pub spec fn is_candidate(planned: Schedule, given: Supply, load: Delivery) -> Bool {
  job = planned.job
  planned.placed < planned.form_volume
    and is_on_sale(load, given)
    and is_size(planned, given, load.volume)
    and is_ready(planned, given, load.mixed_at)
    and load.mixed_at <= given.closes_at
    and is_back(job.deliveries, planned.layers, given, load.truck, load.mixed_at)
    and can_start(job, planned.layers, load.mix, load.volume, load.arrives_at)
    and planned.time_to_pump(load.volume) <= given.seconds_on_site(job.mixes)
}

// Returns a load of one size at its own time, or fails with what keeps it from starting.
pub fn time_load(planned: Schedule, given: Supply, slot: Slot, volume: Volume) -> Load
    fails Setback {
  proved require can_order(planned, given) and planned.placed < planned.form_volume
  proved require is_ready(planned, given, slot.time) and is_size(planned, given, volume)

  claim never panics
  claim terminates
  claim if succeeds {
    is_candidate(planned, given, result.delivery) and slot.time <= result.delivery.mixed_at
  }

  if not can_pump_within(planned, volume, given.seconds_on_site(planned.job.mixes)) {
    fail :too_old
  }

  if slot.time > given.closes_at { fail :after_closing }

  soonest = truckload_for(planned, given, slot, volume)
  match first_wait(planned, soonest.delivery, given.closes_at + given.drive) {
    :no_wait => soonest
    :pause(wait) => {
      later = Slot { time: wait.until - given.drive, held_by: :tie(wait.tie) }
      truckload_for(planned, given, later, volume)
    }
    :too_long(tie) => fail :overloads(tie)
  }
}

fn truckload_for(planned: Schedule, given: Supply, slot: Slot, volume: Volume) -> Load {
  delivery = Delivery {
    truck: truck_for(planned, given, slot.time) else panic("no truck is back"),
    mix: given.mix,
    volume,
    temperature: given.temperature,
    mixed_at: slot.time,
    arrives_at: slot.time + given.drive,
  }

  Load { delivery, held_by: slot.held_by }
}

// Returns whether one more truckload could be emptied, or fill the form, in so many seconds if it
// never had to pause.
fn can_pump_within(planned: Schedule, volume: Volume, seconds: Int) -> Bool {
  claim result == (planned.time_to_pump(volume) <= seconds)

  goal = planned.placed + min(volume, planned.form_volume - planned.placed)
  var placed = planned.placed, spare = seconds
  while placed < goal and spare >= 0 {
    invariant spare
        - rules.unpaused_time(planned.job.sections, planned.job.crew, placed, goal - placed)
      == seconds - planned.time_to_pump(volume)
    decreases goal - placed

    next = layer_volume(planned.job, placed, goal - placed)
    spare -= seconds_to_pump(next, planned.job.crew.pump_rate)
    placed += next
  }

  spare >= 0
}

// Returns how long the first layer of one more delivery would wait for the ties, if it may start as
// late as `latest`. A layer pushes like a liquid however old it is, so its mixing time has no say.
fn first_wait(planned: Schedule, source: Delivery, latest: DeliveryTime) -> Wait {
  proved require planned.is_settled() and is_valid_delivery(source, planned.job.mixes)
  proved require source.volume > 0 and planned.placed < planned.form_volume
  proved require (planned.pump_ready_for(planned.leftovers.size) else source.arrives_at)
    <= source.arrives_at
    <= latest
  proved require planned.time_to_pump(source.volume) <= 100_000_000_000

  claim match result {
    :no_wait => can_start(planned.job, planned.layers, source.mix, source.volume, source.arrives_at)
    :pause(pause) => source.arrives_at < pause.until <= latest
      and can_start(planned.job, planned.layers, source.mix, source.volume, pause.until)
    :too_long(_) => true
  }

  first = planned.next_layer(source, planned.next_portion(source.volume), source.arrives_at)
  wait_for(planned.job, planned.layers, first, latest)
}
