// Shows that a tie which a layer overloads rules out every earlier start, and that one which is
// safe stays safe at a later start.

part of waiting

// A tie that the layer overloads at one time rules out every second before it too.
pub proof fn rules_out_sooner(job: Job, below: [Layer], soonest: Layer, time: Time, tie: Int) {
  require is_valid(job), can_wait(below + [soonest], job.mixes, time)
  require delays.is_next_layer(job, below, soonest),
    overloads(job, below, put_off(soonest, time), tie)

  claim delays.holds_up(job, below, soonest.delivery, tie, time + 1)

  delays.sooner_is_no_safer(job, below, put_off(soonest, time), tie)
}

proof fn stay_safe(ties: [Tie], mixes: [Mix], below: [Layer], early: Layer, late: Layer) {
  require physics.is_put_off(early, late), is_stacked(below + [late])
  require every each in mixes { never_softens(each.stiffening) }
  require every tie in ties {
    physics.load(tie, mixes, below + [early], early.starts_at) <= tie.capacity
  }

  claim every tie in ties {
    physics.load(tie, mixes, below + [late], late.starts_at) <= tie.capacity
  } by {
    physics.waiting_helps(tie, mixes, below, early, late)
  }
}
