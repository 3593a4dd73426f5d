// Shows that the planner's arithmetic agrees with rules.stet, and that its volumes add up.

part of schedule

proof fn meets_its_deadline(job: Job, own: Layer) {
  require is_valid(job), rules.keeps_its_truck(job, own), rules.sets_by_its_curves(job, own)

  spec source = job.deliveries[own.delivery]

  claim rules.is_placed_in_time(job, own)
    == (source.arrives_at <= own.starts_at <= own.ends_at <= job.workable_until(source))
}

// If the first `count` trucks took nothing back, all of their concrete is in the form.
pub proof fn emptied_into_form(planned: Schedule, count: Int) {
  require 0 <= count <= planned.leftovers.size
  require every at in 0..count { planned.leftovers[at].volume == 0 }

  claim planned.job.deliveries[..count].sum(each => each.volume)
    == planned.layers.sum(each => if each.delivery < count { each.volume } else { 0 })

  if count > 0 { emptied_into_form(planned, count - 1) }
}
