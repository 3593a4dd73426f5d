// Chooses the size and the mixing time of each load in an order.

import ./dispatch { Constraint, Slot, first_slot, is_ready, truck_for }
import ./job { Delivery, Job }
import ./promises { can_be_sent, goes_in }
import ./schedule { Schedule, followed_by, starts_on_arrival, stays_ordinary }
import ./supply { PlantTime, Supply, latest_closing }
import ./units { Volume }
import ./validity { is_valid_delivery, is_valid_supply }

// A truckload to order from the plant.
pub data Load { delivery: Delivery, held_by: Constraint }

// Why an order has no more loads. It's the first of these that applies.
pub type OrderEnding =
  // The form is full.
  | complete
  // A later closing time would allow another load.
  | closed
  // A load of one step would go back as too old, whatever the ties could take.
  | too_old
  // This tie stops a load of one step.
  | halted(Size)

spec fn can_order(planned: Schedule, given: Supply) -> Bool {
  planned.is_settled() and is_valid_supply(given, planned.job.mixes)
}

// Added to `planned`, the load keeps the promises about it.
spec fn can_follow(planned: Schedule, given: Supply, load: Delivery) -> Bool {
  if not can_order(planned, given) or not is_valid_delivery(load, planned.job.mixes) {
    return false
  }

  after = followed_by(planned, load) else return false
  after.placed > planned.placed
    and can_be_sent(after, given, planned.job.deliveries.size)
    and goes_in(after, given, planned.job.deliveries.size)
}

// `planned` is for the job with the loads at its end, and keeps the promises about each.
pub spec fn has_loads(planned: Schedule, job: Job, given: Supply, loads: [Load]) -> Bool {
  planned.job == Job { ..job, deliveries: planned.job.deliveries }
    and planned.job.deliveries == job.deliveries + loads.map(load => load.delivery)
    and every at in job.deliveries.size..planned.job.deliveries.size {
      can_be_sent(planned, given, at) and goes_in(planned, given, at)
    }
}

// Adds loads to a schedule until the form is full or no size can be ordered, and returns them.
pub fn add_loads(edit planned: Schedule, given: Supply) -> List<Load> {
  proved require can_order(planned, given)

  claim planned.is_settled() and has_loads(planned, old planned.job, given, result)
  claim if (old planned).is_ordinary() { planned.is_ordinary() }

  var loads = List<Load>()
  while planned.placed < planned.form_volume {
    invariant planned.is_settled() and has_loads(planned, old planned.job, given, loads)
    decreases planned.form_volume - planned.placed

    load = largest_load(edit planned, given, given.closes_at) else break
    spec before = planned
    _ = planned.add(load.delivery)
    proof stays_ordinary(before, planned, load.delivery)
    loads.push(load)
  }

  loads
}

// Returns why `add_loads` stopped where it did.
pub fn find_ending(planned: Schedule, given: Supply) -> OrderEnding {
  proved require can_order(planned, given)

  claim (result is :complete) == (planned.placed == planned.form_volume)

  if planned.placed == planned.form_volume { return :complete }

  var trial = copy planned
  slot = first_slot(planned, given)
  _ = try_load(edit trial, given, slot, given.step, latest_closing) catch setback {
    if largest_load(edit trial, given, latest_closing) is none { return setback }
  }

  :closed
}

// Every size is tried from the largest down, since one may go in where a smaller one wouldn't. It
// can be split into thinner layers, or be mixed later and find the concrete below it stiffer.
fn largest_load(edit planned: Schedule, given: Supply, closes_at: PlantTime) -> Load? {
  proved require can_order(planned, given) and planned.placed < planned.form_volume

  claim planned == old planned
  claim if result is some(load) and closes_at <= given.closes_at {
    can_follow(planned, given, load.delivery)
  }

  slot = first_slot(planned, given)
  to_fill = (planned.form_volume - planned.placed).ceil_div(given.step)
  for steps in reverse 1..=min(given.truck_volume / given.step, to_fill) {
    invariant planned == old planned

    load = try_load(edit planned, given, slot, steps * given.step, closes_at) catch _ { continue }
    return load
  }

  none
}

// Mixes a load of one size at its own time and tries it out, or fails with what stops it.
fn try_load(
  edit planned: Schedule,
  given: Supply,
  slot: Slot,
  volume: Volume,
  closes_at: PlantTime,
) -> Load fails OrderEnding {
  proved require can_order(planned, given) and planned.placed < planned.form_volume
  proved require is_ready(planned, given, slot.time)
  proved require 0 < volume <= given.truck_volume and volume % given.step == 0
  proved require volume - given.step < planned.form_volume - planned.placed

  claim never panics
  claim never (fails :complete)
  claim planned == old planned
  claim if succeeds and closes_at <= given.closes_at { can_follow(planned, given, result.delivery) }

  if not planned.can_pump_within(volume, given.seconds_on_site(planned.job.mixes)) { fail :too_old }
  if slot.time > closes_at { fail :closed }

  soonest = load_in(planned, given, slot, volume)
  load = match planned.first_wait(soonest.delivery, closes_at + given.drive) {
    :no_wait => soonest
    :pause(wait) => {
      later = Slot { time: wait.until - given.drive, held_by: :tie(wait.tie) }
      load_in(planned, given, later, volume)
    }
    :too_long(tie) => fail :halted(tie)
  }

  outcome = planned.try_out(load.delivery)
  match outcome.reason {
    :emptied | :form_full => {
      proof if followed_by(planned, load.delivery) is some(after) {
        prove after.layers.size > planned.layers.size
        starts_on_arrival(after, planned.layers.size)
      }

      load
    }
    :would_overload(tie) => fail :halted(tie)
    // There was time to pump it all, so a pause used that up.
    :too_old => fail :halted(outcome.last_pause?.tie else panic("it never paused"))
  }
}

fn load_in(planned: Schedule, given: Supply, slot: Slot, volume: Volume) -> Load {
  delivery = Delivery {
    truck: truck_for(planned, given, slot.time) else panic("no truck is back"),
    mix: given.mix,
    volume,
    temperature: given.temperature,
    mixed_at: slot.time,
    arrives_at: slot.time + given.drive,
  }

  Load { delivery, held_by: slot.held_by }
}
