// Defines which jobs and supplies can be used, for claims to refer to. job.stet and supply.stet are
// proved to refuse just the others.

import ./form { Section, room_below }
import ./job { Delivery, Job, Tie }
import ./mix { Mix, curve_share, gets_older, gets_warmer, never_softens, spans }
import ./supply { Supply }

pub spec fn is_valid(job: Job) -> Bool {
  are_valid_drawings(job.sections, job.ties)
    and (every each in job.mixes { is_valid_mix(each) })
    and every delivery in job.deliveries { is_valid_delivery(delivery, job.mixes) }
}

pub spec fn are_valid_drawings(sections: [Section], ties: [Tie]) -> Bool {
  opaque

  sections.size > 0
    and (every section in sections { section.bottom < section.top })
    and (every tie in ties { tie.bottom < tie.top })
    and (every level in 0..form.height(sections) { is_formed(sections, level) })
    and (every level in 0..form.height(sections) { is_tied(ties, level) })
    and room_below(sections, form.height(sections)) <= Int.max_value()
}

// A section holds the millimeter above `level`.
pub spec fn is_formed(sections: [Section], level: Int) -> Bool {
  any section in sections { section.bottom <= level < section.top }
}

// A tie holds the millimeter above `level`.
pub spec fn is_tied(ties: [Tie], level: Int) -> Bool {
  any tie in ties { tie.bottom <= level < tie.top }
}

pub spec fn is_valid_mix(given: Mix) -> Bool {
  opaque

  gets_older(given.stiffening)
    and never_softens(given.stiffening)
    and curve_share(given.stiffening, 0) == 1000
    and gets_warmer(given.warmth)
    and given.workable_for < given.sets_after
}

pub spec fn is_valid_delivery(delivery: Delivery, mixes: [Mix]) -> Bool {
  its_mix = mixes.get(delivery.mix) else return false
  spans(its_mix.warmth, delivery.temperature) and delivery.mixed_at <= delivery.arrives_at
}

pub spec fn is_valid_supply(given: Supply, mixes: [Mix]) -> Bool {
  its_mix = mixes.get(given.mix) else return false
  spans(its_mix.warmth, given.temperature)
    and given.trucks.size > 0
    and (every at, truck in given.trucks { not given.trucks[..at].has(truck) })
    and given.opens_at <= given.closes_at
    and given.step <= given.truck_volume <= 1000 * given.step
}
