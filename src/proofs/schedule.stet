// Shows that the planner's arithmetic agrees with rules.stet, that its volumes add up, and what
// becomes of a delivery that's added to a schedule.

part of schedule

proof fn meets_its_deadline(job: Job, own: Layer) {
  require is_valid(job), rules.keeps_its_truck(job, own), rules.sets_by_its_curves(job, own)

  spec source = job.deliveries[own.delivery]

  claim rules.is_placed_in_time(job, own)
    == (source.arrives_at <= own.starts_at <= own.ends_at <= job.workable_until(source))
}

// If the first `count` trucks took nothing back, all of their concrete is in the form.
pub proof fn emptied_into_form(planned: Schedule, count: Int) {
  require 0 <= count <= planned.leftovers.size
  require every at in 0..count { planned.leftovers[at].volume == 0 }

  claim planned.job.deliveries[..count].sum(each => each.volume)
    == planned.layers.sum(each => if each.delivery < count { each.volume } else { 0 })

  if count > 0 { emptied_into_form(planned, count - 1) }
}

// What comes of adding each of the deliveries in turn.
spec fn replayed(empty: Schedule, deliveries: [Delivery]) -> Schedule? {
  last = deliveries.last() else return empty
  followed_by(try replayed(empty, deliveries[..deliveries.size - 1]), last)
}

// The schedule with one more delivery, or none if that can't be added to it.
pub spec fn followed_by(planned: Schedule, source: Delivery) -> Schedule? {
  if not planned.is_settled() or not is_valid_delivery(source, planned.job.mixes) { return none }
  add_to_copy(planned, source)
}

// A claim can't call `add` itself, since that edits its schedule. The result is optional for the
// prover, which counts it as none if the call never returns, as when memory runs out.
fn add_to_copy(planned: Schedule, source: Delivery) -> Schedule? {
  proved require planned.is_settled() and is_valid_delivery(source, planned.job.mixes)

  var next = copy planned
  _ = next.add(source)
  next
}

pub proof fn still_matches_replay(before: Schedule, after: Schedule, source: Delivery) {
  require followed_by(before, source) == after

  claim if before.matches_replay() { after.matches_replay() }
}
