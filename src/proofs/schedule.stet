// Shows that the planner's arithmetic agrees with rules.stet, that its volumes add up, and what
// becomes of a delivery that's added to a schedule.

part of schedule

proof fn meets_its_deadline(job: Job, own: Layer) {
  require is_valid(job), rules.keeps_its_truck(job, own), rules.sets_by_its_curves(job, own)

  spec source = job.deliveries[own.delivery]

  claim rules.is_placed_in_time(job, own)
    == (source.arrives_at <= own.starts_at <= own.ends_at <= job.workable_until(source))
}

// If the first `count` trucks took nothing back, all of their concrete is in the form.
pub proof fn emptied_into_form(planned: Schedule, count: Int) {
  require 0 <= count <= planned.leftovers.size
  require every at in 0..count { planned.leftovers[at].volume == 0 }

  claim planned.job.deliveries[..count].sum(each => each.volume)
    == planned.layers.sum(each => if each.delivery < count { each.volume } else { 0 })

  if count > 0 { emptied_into_form(planned, count - 1) }
}

spec fn replayed(empty: Schedule, deliveries: [Delivery]) -> Schedule? {
  last = deliveries.last() else return empty
  before = try replayed(empty, deliveries[..deliveries.size - 1])
  if before.is_settled() and is_valid_delivery(last, before.job.mixes) {
    followed_by(before, last)
  } else {
    none
  }
}

// A claim can't call `add` itself, since that edits its schedule.
pub fn followed_by(planned: Schedule, source: Delivery) -> Schedule? {
  proved require planned.is_settled() and is_valid_delivery(source, planned.job.mixes)

  var next = copy planned
  _ = next.add(source)
  next
}

pub proof fn still_matches_replay(before: Schedule, after: Schedule, source: Delivery) {
  require before.is_settled(), is_valid_delivery(source, before.job.mixes)
  require followed_by(before, source) == after

  claim if before.matches_replay() { after.matches_replay() }
}
