// Shows that the planner's arithmetic agrees with rules.stet.

part of schedule

proof fn meets_its_deadline(job: Job, own: Layer) {
  require is_valid(job), rules.keeps_its_truck(job, own), rules.sets_by_its_curves(job, own)

  spec source = job.deliveries[own.delivery]

  claim rules.is_placed_in_time(job, own)
    == (source.arrives_at <= own.starts_at <= own.ends_at <= job.workable_until(source))
}
