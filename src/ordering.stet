// Chooses the size and the mixing time of each load in an order.

part proofs/ordering

import ./delays { is_next_layer }
import ./dispatch { first_slot }
import ./job { Delivery, Job }
import ./layer { Layer }
import ./physics
import ./promises { can_be_sent, can_start, is_poured_as_ordered }
import ./rules
import ./schedule { Schedule, followed_by, still_matches_replay }
import ./supply { Supply, latest_closing }
import ./timing { Load, can_order, is_candidate, is_size, time_load }
import ./waiting

// Why an order has no more loads. It's the first of these that applies.
pub type OrderEnding =
  // The form is full.
  | complete
  // A later closing time would allow another load.
  | closed
  // A load of one step would go back as too old, whatever the ties could take.
  | too_old
  // This tie stops a load of one step.
  | halted(Size)

// Added to `planned`, it all goes in or fills the form.
spec fn would_go_in(planned: Schedule, load: Delivery) -> Bool {
  after = followed_by(planned, load) else return false
  after.leftovers.last()?.reason is some(:emptied | :form_full)
}

// Added to `planned`, the load keeps the promises about it.
spec fn keeps_promises(planned: Schedule, given: Supply, load: Delivery) -> Bool {
  after = followed_by(planned, load) else return false
  after.placed > planned.placed
    and can_be_sent(after, given, planned.job.deliveries.size)
    and is_poured_as_ordered(after, given, planned.job.deliveries.size)
}

// The layer below has set by the time that it arrives.
spec fn leaves_seam(planned: Schedule, load: Delivery) -> Bool {
  planned.layers.last() is some(below) and below.sets_at <= load.arrives_at
}

// `planned` is for the job with the loads at its end, and keeps the promises about each.
pub spec fn has_loads(planned: Schedule, job: Job, given: Supply, loads: [Load]) -> Bool {
  planned.job == Job { ..job, deliveries: planned.job.deliveries }
    and planned.job.deliveries == job.deliveries + loads.map(load => load.delivery)
    and every at in job.deliveries.size..planned.job.deliveries.size {
      can_be_sent(planned, given, at) and is_poured_as_ordered(planned, given, at)
    }
}

// Adds loads to a schedule until the form is full or no size can be ordered, and returns them.
pub fn add_loads(edit planned: Schedule, given: Supply) -> List<Load> {
  proved require can_order(planned, given)

  claim planned.is_settled() and has_loads(planned, old planned.job, given, result)
  claim if (old planned).matches_replay() { planned.matches_replay() }

  var loads = List<Load>()
  while planned.placed < planned.form_volume {
    invariant planned.is_settled() and has_loads(planned, old planned.job, given, loads)
    decreases planned.form_volume - planned.placed

    load = next_load(edit planned, given) else break
    spec before = planned
    _ = planned.add(load.delivery)
    proof still_matches_replay(before, planned, load.delivery)
    loads.push(load)
  }

  loads
}

// Returns why `add_loads` stopped where it did.
pub fn find_ending(planned: Schedule, given: Supply) -> OrderEnding {
  proved require can_order(planned, given)

  claim (result is :complete) == (planned.placed == planned.form_volume)

  if planned.placed == planned.form_volume { return :complete }

  // What's left to tell is what would happen if the plant stayed open as long as it can.
  open_late = Supply { ..given, closes_at: latest_closing }
  var trial = copy planned
  if next_load(edit trial, open_late) is not none { return :closed }

  slot = first_slot(planned, open_late)
  step = time_load(planned, open_late, slot, given.step) catch setback {
    return match setback {
      :too_old => :too_old
      :after_closing => :closed
      :overloads(tie) => :halted(tie)
    }
  }

  :halted(tie_that_stops(edit trial, open_late, step.delivery) else panic("one step would go in"))
}

// Returns the largest load that leaves no seam under it, or the largest of all if they all do.
// Every size is tried from the largest down, since one may go in where a smaller one wouldn't. It
// can be split into thinner layers, or be mixed later and find the concrete below it stiffer.
fn next_load(edit planned: Schedule, given: Supply) -> Load? {
  proved require can_order(planned, given) and planned.placed < planned.form_volume

  claim planned == old planned
  claim if result is some(load) { keeps_promises(planned, given, load.delivery) }

  // If any size could be ordered, there's a load, and it only leaves a seam if that size would.
  claim every steps: Int {
    if is_size(planned, given, steps * given.step)
        and time_load(planned, given, first_slot(planned, given), steps * given.step) returns other
        and would_go_in(planned, other.delivery) {
      result is some(load)
        and if leaves_seam(planned, load.delivery) { leaves_seam(planned, other.delivery) }
    }
  }

  slot = first_slot(planned, given)
  to_fill = (planned.form_volume - planned.placed).ceil_div(given.step)
  most = min(given.truck_volume / given.step, to_fill)

  // The loop tries every size that there is.
  prove every steps: Int {
    is_size(planned, given, steps * given.step) == (1 <= steps <= most)
  }

  var largest: Load? = none
  for steps in reverse 1..most + 1 {
    invariant planned == old planned
    invariant if largest is some(load) { keeps_promises(planned, given, load.delivery) }

    // Each larger size leaves a seam, if it can be ordered at all.
    invariant every larger in steps..most + 1 {
      if time_load(planned, given, slot, larger * given.step) returns other
          and would_go_in(planned, other.delivery) {
        largest is not none and leaves_seam(planned, other.delivery)
      }
    }

    load = time_load(planned, given, slot, steps * given.step) catch _ { continue }
    has_seam = has_set_by(planned, load.delivery.arrives_at)
    if has_seam and largest is not none { continue }
    if tie_that_stops(edit planned, given, load.delivery) is not none { continue }

    // No size is mixed before the slot, so if that's too late, they all leave a seam.
    if not has_seam or has_set_by(planned, slot.time + given.drive) { return load }
    largest = load
  }

  largest
}

// Returns the tie that keeps a load from all going in or filling the form, if there's one.
fn tie_that_stops(edit planned: Schedule, given: Supply, load: Delivery) -> Size? {
  proved require can_order(planned, given) and is_candidate(planned, given, load)

  claim never panics
  claim planned == old planned
  claim (result is none) == would_go_in(planned, load)
  claim if result is none { keeps_promises(planned, given, load) }

  prove load.arrives_at + planned.time_to_pump(load.volume) <= planned.job.workable_until(load)
  outcome = planned.try_out(load)
  match outcome.reason {
    :emptied | :form_full => {
      proof if followed_by(planned, load) is some(after) {
        prove after.layers.size > planned.layers.size
        starts_on_arrival(after, planned.layers.size)
      }

      none
    }
    :would_overload(tie) => tie
    // There was time to pump it all, so a pause used that up.
    :too_old => outcome.last_pause?.tie else panic("it never paused")
  }
}

// Returns whether the top layer has set by `time`, so that one started then would leave a seam.
fn has_set_by(planned: Schedule, time: Int) -> Bool {
  planned.layers.last() is some(newest) and newest.sets_at <= time
}
