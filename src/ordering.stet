// Chooses the size of each load in an order, and says why there are no more.

part proofs/ordering

import ./delays { is_next_layer }
import ./dispatch { Slot, first_slot }
import ./job { Delivery, Job }
import ./layer { Layer }
import ./physics
import ./promises { can_be_sent, can_start, is_poured_as_ordered }
import ./rules
import ./schedule { Schedule, followed_by, still_matches_replay, would_go_in }
import ./supply { Supply, latest_closing }
import ./timing { Load, can_order, is_candidate, is_size, time_load }
import ./waiting

// Why an order has no more loads. It's the first of these that applies.
pub type OrderEnding =
  // The form is full.
  | complete
  // A later closing time would allow another load.
  | closed
  // A load of one step would go back as too old, whatever the ties could take.
  | too_old
  // This tie stops a load of one step.
  | halted(Size)

// Added to `planned`, the load keeps the promises about it.
spec fn keeps_promises(planned: Schedule, given: Supply, load: Delivery) -> Bool {
  after = followed_by(planned, load) else return false
  after.placed > planned.placed
    and can_be_sent(after, given, planned.job.deliveries.size)
    and is_poured_as_ordered(after, given, planned.job.deliveries.size)
}

// The layer below has set by the time that it arrives.
spec fn leaves_seam(planned: Schedule, load: Delivery) -> Bool {
  planned.layers.last() is some(below) and below.sets_at <= load.arrives_at
}

// `planned` is for the job with the loads at its end, and keeps the promises about each.
pub spec fn has_loads(planned: Schedule, job: Job, given: Supply, loads: [Load]) -> Bool {
  planned.job == Job { ..job, deliveries: planned.job.deliveries }
    and planned.job.deliveries == job.deliveries + loads.map(load => load.delivery)
    and every at in job.deliveries.size..planned.job.deliveries.size {
      can_be_sent(planned, given, at) and is_poured_as_ordered(planned, given, at)
    }
}

// Adds loads to a schedule until the form is full or no size can be ordered, and returns them.
pub fn add_loads(edit planned: Schedule, given: Supply) -> List<Load> {
  proved require can_order(planned, given)

  claim planned.is_settled() and has_loads(planned, old planned.job, given, result)
  claim if (old planned).matches_replay() { planned.matches_replay() }

  var loads = List<Load>()
  while planned.placed < planned.form_volume {
    invariant planned.is_settled() and has_loads(planned, old planned.job, given, loads)
    decreases planned.form_volume - planned.placed

    spec before = planned
    load = add_next_load(edit planned, given) else break
    proof still_matches_replay(before, planned, load.delivery)
    loads.push(load)
  }

  loads
}

// Adds the largest load that leaves no seam under it, or the largest of all if they all do. Every
// size is tried from the largest down, since one may go in where a smaller one wouldn't. It can be
// split into thinner layers, or be mixed later and find the concrete below it stiffer.
fn add_next_load(edit planned: Schedule, given: Supply) -> Load? {
  spec before = old planned

  proved require can_order(planned, given) and planned.placed < planned.form_volume

  claim if result is some(load) {
    followed_by(before, load.delivery) == planned and keeps_promises(before, given, load.delivery)
  } else {
    planned == before
  }

  // If any size could be ordered, there's a load, and it only leaves a seam if that size would.
  claim every steps: Int {
    if is_size(before, given, steps * given.step)
        and time_load(before, given, first_slot(before, given), steps * given.step) returns other
        and would_go_in(before, other.delivery) {
      result is some(load)
        and if leaves_seam(before, load.delivery) { leaves_seam(before, other.delivery) }
    }
  }

  slot = first_slot(planned, given)
  most = most_steps(planned, given)

  // Loads that would wait into a seam are set aside, largest first, in case no other goes in.
  var last_resorts = List<Load>()
  for steps in reverse 1..most + 1 {
    invariant planned == before
    invariant every load in last_resorts { is_candidate(before, given, load.delivery) }

    // Each larger size leaves a seam and has been set aside, if it can be ordered at all.
    invariant every larger in steps..most + 1 {
      if time_load(before, given, slot, larger * given.step) returns other
          and would_go_in(before, other.delivery) {
        leaves_seam(before, other.delivery) and last_resorts.has(other)
      }
    }

    load = time_load(planned, given, slot, steps * given.step) catch _ { continue }
    if waits_into_seam(planned, given, slot, load) {
      last_resorts.push(load)
    } else if planned.try_add(load.delivery) {
      proof promises_are_kept(before, given, load.delivery)
      return load
    }
  }

  add_first_that_goes_in(edit planned, given, last_resorts)
}

// Returns the number of steps in the largest size.
fn most_steps(planned: Schedule, given: Supply) -> Int {
  proved require can_order(planned, given)

  claim every steps: Int {
    is_size(planned, given, steps * given.step) == (1 <= steps <= result)
  }

  to_fill = (planned.form_volume - planned.placed).ceil_div(given.step)
  min(given.truck_volume / given.step, to_fill)
}

// Returns whether the top layer sets while this load waits for the ties. If it has set before any
// load could come, every size leaves a seam, and none is worse than another.
fn waits_into_seam(planned: Schedule, given: Supply, slot: Slot, load: Load) -> Bool {
  below = planned.layers.last() else return false
  slot.time + given.drive < below.sets_at <= load.delivery.arrives_at
}

fn add_first_that_goes_in(edit planned: Schedule, given: Supply, loads: [Load]) -> Load? {
  spec before = old planned

  proved require can_order(planned, given)
  proved require every load in loads { is_candidate(planned, given, load.delivery) }

  claim if result is some(load) {
    followed_by(before, load.delivery) == planned and keeps_promises(before, given, load.delivery)
  } else {
    planned == before and every load in loads { not would_go_in(before, load.delivery) }
  }

  for load in loads {
    invariant planned == before

    if planned.try_add(load.delivery) {
      proof promises_are_kept(before, given, load.delivery)
      return load
    }
  }

  none
}

// Returns why `add_loads` stopped where it did.
pub fn find_ending(planned: Schedule, given: Supply) -> OrderEnding {
  proved require can_order(planned, given)

  claim (result is :complete) == (planned.placed == planned.form_volume)

  if planned.placed == planned.form_volume { return :complete }

  // The other endings say what would happen if the pour went on, and the plant stayed open.
  open_late = Supply { ..given, closes_at: latest_closing }
  var what_if = copy planned
  if add_next_load(edit what_if, open_late) is not none { return :closed }

  slot = first_slot(planned, open_late)
  step = time_load(planned, open_late, slot, given.step) catch setback {
    return match setback {
      :too_old => :too_old
      :after_closing => :closed
      :overloads(tie) => :halted(tie)
    }
  }

  // One step can start but won't all go in, so it's poured to see which tie stops it.
  prove step.delivery.arrives_at + planned.time_to_pump(given.step)
    <= planned.job.workable_until(step.delivery)
  match what_if.add(step.delivery) {
    :would_overload(tie) => :halted(tie)
    // There was time to pump it all, so a pause of its own used that up.
    :too_old =>
      :halted(what_if.pauses[planned.pauses.size..].last()?.tie else panic("it never paused"))
    :emptied | :form_full => panic("one step would go in")
  }
}
