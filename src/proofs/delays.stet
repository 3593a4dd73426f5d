// Shows that one trial of a layer speaks for all of the earlier ones, and that a delivery which is
// added to a job changes nothing that's been said of those before it.

part of delays

pub proof fn sooner_is_no_safer(job: Job, below: [Layer], late: Layer, tie: Int) {
  require is_valid(job), is_stacked(below + [late])
  require is_next_layer(job, below, late), overloads(job, below, late, tie)

  claim holds_up(job, below, late.delivery, tie, late.starts_at + 1)

  prove every early: Layer {
    if early.delivery == late.delivery
        and is_next_layer(job, below, early)
        and early.starts_at <= late.starts_at {
      overloads(job, below, early, tie)
    }
  } by {
    physics.waiting_helps(job.ties[tie], job.mixes, below, early, late)
  }
}

// `longer` is the same job with one more delivery.
pub spec fn is_extended(job: Job, longer: Job) -> Bool {
  longer == Job { ..job, deliveries: longer.deliveries }
    and longer.deliveries.size == job.deliveries.size + 1
    and every at, each in job.deliveries { longer.deliveries[at] == each }
}

// What's said of a layer doesn't depend on the deliveries after its own.
pub proof fn layer_ignores_later(job: Job, longer: Job, below: [Layer], own: Layer) {
  require is_extended(job, longer), own.delivery < job.deliveries.size

  claim rules.sets_by_its_curves(job, own) == rules.sets_by_its_curves(longer, own)
  claim rules.is_placed_in_time(job, own) == rules.is_placed_in_time(longer, own)
  claim is_next_layer(job, below, own) == is_next_layer(longer, below, own)
}

pub proof fn pause_ignores_later(job: Job, longer: Job, layers: [Layer], pause: Pause) {
  require is_extended(job, longer), is_needed(pause, job, layers)
  require every each in layers { each.delivery < job.deliveries.size }

  claim is_needed(pause, longer, layers)
}

pub proof fn leaving_ignores_later(
  job: Job,
  longer: Job,
  below: [Layer],
  delivery: Int,
  reason: Departure,
) {
  require is_extended(job, longer), had_to_leave(job, below, delivery, reason)

  claim had_to_leave(longer, below, delivery, reason)

  prove every trial: Layer {
    is_workable_layer(job, below, delivery, trial)
      == is_workable_layer(longer, below, delivery, trial)
  }
}
