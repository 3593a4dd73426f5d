// Chooses the size and the mixing time of each load in an order.

import ./dispatch { Constraint, Slot, first_slot, truck_for }
import ./job { Delivery }
import ./schedule { Schedule }
import ./supply { PlantTime, Supply, latest_closing }
import ./units { Volume }

// A truckload to order from the plant.
pub data Load { delivery: Delivery, held_by: Constraint }

// Why an order has no more loads. It's the first of these that applies.
pub type OrderEnding =
  // The form is full.
  | complete
  // A later closing time would allow another load.
  | closed
  // A load of one step would go back as too old, whatever the ties could take.
  | too_old
  // This tie stops a load of one step.
  | halted(Size)

// A load, and the schedule with that load at its end.
type Trial { load: Load, schedule: Schedule }

// Adds loads to a schedule until the form is full or no size can be ordered, and returns them.
pub fn add_loads(edit planned: Schedule, given: Supply) -> List<Load> {
  var loads = List<Load>()
  while planned.placed < planned.form_volume {
    largest = largest_load(planned, given, given.closes_at) else break
    loads.push(largest.load)
    planned = largest.schedule
  }

  loads
}

// Returns why `add_loads` stopped where it did.
pub fn find_ending(planned: Schedule, given: Supply) -> OrderEnding {
  if planned.placed == planned.form_volume { return :complete }

  slot = first_slot(planned, given)
  _ = try_load(planned, given, slot, given.step, latest_closing) catch setback {
    if largest_load(planned, given, latest_closing) is none { return setback }
  }

  :closed
}

// Every size is tried from the largest down, since one may go in where a smaller one wouldn't. It
// can be split into thinner layers, or be mixed later and find the concrete below it stiffer.
fn largest_load(planned: Schedule, given: Supply, closes_at: PlantTime) -> Trial? {
  slot = first_slot(planned, given)
  to_fill = (planned.form_volume - planned.placed).ceil_div(given.step)
  for steps in reverse 1..=min(given.truck_volume / given.step, to_fill) {
    trial = try_load(planned, given, slot, steps * given.step, closes_at) catch _ { continue }
    return trial
  }

  none
}

// Mixes a load of one size at its own time and pours it, or fails with what stops it.
fn try_load(
  planned: Schedule,
  given: Supply,
  slot: Slot,
  volume: Volume,
  closes_at: PlantTime,
) -> Trial fails OrderEnding {
  if not planned.can_pump_within(volume, given.seconds_on_site(planned.job.mixes)) { fail :too_old }
  if slot.time > closes_at { fail :closed }

  soonest = load_in(planned, given, slot, volume)
  load = match planned.first_wait(soonest.delivery, closes_at + given.drive) {
    :no_wait => soonest
    :pause(wait) => {
      later = Slot { time: wait.until - given.drive, held_by: :tie(wait.tie) }
      load_in(planned, given, later, volume)
    }
    :too_long(tie) => fail :halted(tie)
  }

  var schedule = copy planned
  match schedule.add(load.delivery) {
    :emptied | :form_full => Trial { load, schedule }
    :would_overload(tie) => fail :halted(tie)
    // There was time to pump it all, so a pause used that up.
    :too_old => fail :halted(schedule.pauses.last()?.tie else panic("it never paused"))
  }
}

fn load_in(planned: Schedule, given: Supply, slot: Slot, volume: Volume) -> Load {
  delivery = Delivery {
    truck: truck_for(planned, given, slot.time) else panic("no truck is back"),
    mix: given.mix,
    volume,
    temperature: given.temperature,
    mixed_at: slot.time,
    arrives_at: slot.time + given.drive,
  }

  Load { delivery, held_by: slot.held_by }
}
