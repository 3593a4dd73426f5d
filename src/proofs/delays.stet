// Shows that one trial of a layer speaks for all of the earlier ones.

part of delays

pub proof fn sooner_is_no_safer(job: Job, below: [Layer], late: Layer, tie: Int) {
  require is_valid(job), is_stacked(below + [late])
  require could_follow(job, below, late), overloads(job, below, late, tie)

  claim holds_up(job, below, late.delivery, tie, late.starts_at + 1)

  prove every early: Layer {
    if early.delivery == late.delivery
        and could_follow(job, below, early)
        and early.starts_at <= late.starts_at {
      overloads(job, below, early, tie)
    }
  } by {
    physics.waiting_helps(job.ties[tie], job.mixes, below, early, late)
  }
}
