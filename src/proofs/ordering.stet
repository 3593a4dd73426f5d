// Shows that a load which has been timed, and goes in, keeps the promises about it.

part of ordering

proof fn promises_are_kept(planned: Schedule, given: Supply, load: Delivery) {
  require can_order(planned, given), is_candidate(planned, given, load), would_go_in(planned, load)

  claim keeps_promises(planned, given, load)

  if followed_by(planned, load) is some(after) {
    prove after.layers.size > planned.layers.size
    starts_on_arrival(after, planned.layers.size)
  }
}

// A delivery's first layer starts on arrival, if the changeover is over and the ties allow it.
proof fn starts_on_arrival(planned: Schedule, at: Int) {
  require 0 <= at < planned.layers.size

  spec job = planned.job
  spec below = planned.layers[..at]
  spec own = planned.layers[at]
  spec source = job.deliveries[own.delivery]

  require every each in below {
    each.delivery < own.delivery and each.ends_at + job.crew.changeover <= source.arrives_at
  }

  require can_start(job, below, source.mix, source.volume, source.arrives_at)

  claim own.starts_at == source.arrives_at

  prove rules.placed_from(own.delivery, below) == 0
  prove is_next_layer(job, below, own) and own.starts_at >= source.arrives_at
  prompt = waiting.put_off(own, source.arrives_at)
  prove is_next_layer(job, below, prompt)
  prove every safe: Layer {
    if promises.is_first_layer(job, below, source.mix, source.volume, safe)
        and safe.starts_at == source.arrives_at {
      every tie in job.ties {
        physics.load(tie, job.mixes, below + [prompt], source.arrives_at)
          <= physics.load(tie, job.mixes, below + [safe], source.arrives_at)
      }
    }
  } by {
    prove every tie in job.ties {
      physics.load(tie, job.mixes, below + [prompt], source.arrives_at)
        <= physics.load(tie, job.mixes, below + [safe], source.arrives_at)
    } by {
      physics.waiting_helps(tie, job.mixes, below, safe, prompt)
    }
  }

  prove every tie: Int {
    not delays.holds_up(job, below, own.delivery, tie, own.starts_at)
      or own.starts_at == source.arrives_at
  }
}
