// Chooses the size and the mixing time of each load in an order.

import ./delays { is_extended }
import ./dispatch { Constraint, Slot, first_slot, is_ready, truck_for }
import ./job { Delivery, Job }
import ./promises { can_be_sent, goes_in }
import ./schedule { Schedule, starts_on_arrival, stays_ordinary }
import ./supply { PlantTime, Supply, latest_closing }
import ./units { Volume }
import ./validity { is_valid_supply }

// A truckload to order from the plant.
pub data Load { delivery: Delivery, held_by: Constraint }

// Why an order has no more loads. It's the first of these that applies.
pub type OrderEnding =
  // The form is full.
  | complete
  // A later closing time would allow another load.
  | closed
  // A load of one step would go back as too old, whatever the ties could take.
  | too_old
  // This tie stops a load of one step.
  | halted(Size)

// A load, and the schedule with that load at its end.
type Trial { load: Load, schedule: Schedule }

spec fn can_order(planned: Schedule, given: Supply) -> Bool {
  planned.is_settled() and is_valid_supply(given, planned.job.mixes)
}

// The trial adds its load to `planned`, and keeps the promises about it.
spec fn Trial.follows(self, planned: Schedule, given: Supply) -> Bool {
  @schedule.is_settled()
    and is_extended(planned.job, @schedule.job)
    and @schedule.job.deliveries.last() == @load.delivery
    and (if planned.is_ordinary() { @schedule.is_ordinary() })
    and @schedule.continues(planned)
    and @schedule.form_volume == planned.form_volume
    and @schedule.placed > planned.placed
    and can_be_sent(@schedule, given, planned.job.deliveries.size)
    and goes_in(@schedule, given, planned.job.deliveries.size)
}

// `planned` is for the job with the loads at its end, and keeps the promises about each.
pub spec fn has_loads(planned: Schedule, job: Job, given: Supply, loads: [Load]) -> Bool {
  planned.job == Job { ..job, deliveries: planned.job.deliveries }
    and planned.job.deliveries == job.deliveries + loads.map(load => load.delivery)
    and every at in job.deliveries.size..planned.job.deliveries.size {
      can_be_sent(planned, given, at) and goes_in(planned, given, at)
    }
}

// Adds loads to a schedule until the form is full or no size can be ordered, and returns them.
pub fn add_loads(edit planned: Schedule, given: Supply) -> List<Load> {
  proved require can_order(planned, given)

  claim planned.is_settled() and has_loads(planned, old planned.job, given, result)
  claim if (old planned).is_ordinary() { planned.is_ordinary() }

  var loads = List<Load>()
  while planned.placed < planned.form_volume {
    invariant planned.is_settled() and has_loads(planned, old planned.job, given, loads)
    decreases planned.form_volume - planned.placed

    largest = largest_load(planned, given, given.closes_at) else break
    loads.push(largest.load)
    planned = largest.schedule
  }

  loads
}

// Returns why `add_loads` stopped where it did.
pub fn find_ending(planned: Schedule, given: Supply) -> OrderEnding {
  proved require can_order(planned, given)

  claim (result is :complete) == (planned.placed == planned.form_volume)

  if planned.placed == planned.form_volume { return :complete }

  slot = first_slot(planned, given)
  _ = try_load(planned, given, slot, given.step, latest_closing) catch setback {
    if largest_load(planned, given, latest_closing) is none { return setback }
  }

  :closed
}

// Every size is tried from the largest down, since one may go in where a smaller one wouldn't. It
// can be split into thinner layers, or be mixed later and find the concrete below it stiffer.
fn largest_load(planned: Schedule, given: Supply, closes_at: PlantTime) -> Trial? {
  proved require can_order(planned, given) and planned.placed < planned.form_volume

  claim if result is some(trial) and closes_at <= given.closes_at { trial.follows(planned, given) }

  slot = first_slot(planned, given)
  to_fill = (planned.form_volume - planned.placed).ceil_div(given.step)
  for steps in reverse 1..=min(given.truck_volume / given.step, to_fill) {
    trial = try_load(planned, given, slot, steps * given.step, closes_at) catch _ { continue }
    return trial
  }

  none
}

// Mixes a load of one size at its own time and pours it, or fails with what stops it.
fn try_load(
  planned: Schedule,
  given: Supply,
  slot: Slot,
  volume: Volume,
  closes_at: PlantTime,
) -> Trial fails OrderEnding {
  proved require can_order(planned, given) and planned.placed < planned.form_volume
  proved require is_ready(planned, given, slot.time)
  proved require 0 < volume <= given.truck_volume and volume % given.step == 0
  proved require volume - given.step < planned.form_volume - planned.placed

  claim never panics
  claim never (fails :complete)
  claim if succeeds and closes_at <= given.closes_at { result.follows(planned, given) }

  if not planned.can_pump_within(volume, given.seconds_on_site(planned.job.mixes)) { fail :too_old }
  if slot.time > closes_at { fail :closed }

  soonest = load_in(planned, given, slot, volume)
  load = match planned.first_wait(soonest.delivery, closes_at + given.drive) {
    :no_wait => soonest
    :pause(wait) => {
      later = Slot { time: wait.until - given.drive, held_by: :tie(wait.tie) }
      load_in(planned, given, later, volume)
    }
    :too_long(tie) => fail :halted(tie)
  }

  var schedule = copy planned
  match schedule.add(load.delivery) {
    :emptied | :form_full => {
      prove schedule.layers.size > planned.layers.size
      proof stays_ordinary(planned, schedule, load.delivery)
      proof starts_on_arrival(schedule, planned.layers.size)
      Trial { load, schedule }
    }
    :would_overload(tie) => fail :halted(tie)
    // There was time to pump it all, so a pause used that up.
    :too_old => fail :halted(schedule.pauses.last()?.tie else panic("it never paused"))
  }
}

fn load_in(planned: Schedule, given: Supply, slot: Slot, volume: Volume) -> Load {
  delivery = Delivery {
    truck: truck_for(planned, given, slot.time) else panic("no truck is back"),
    mix: given.mix,
    volume,
    temperature: given.temperature,
    mixed_at: slot.time,
    arrives_at: slot.time + given.drive,
  }

  Load { delivery, held_by: slot.held_by }
}
