// Plans the pour of a tall concrete wall, and what to order for it, for a planning program in C.

import ./src/job { Job, Problem }
import ./src/layer { Layer, Seam, find_seams }
import ./src/ordering { OrderEnding, add_loads, find_ending, has_loads }
import ./src/peak { Peak, find_peaks, is_peak }
import ./src/physics { load_fades }
import ./src/pressure { tie_loads }
import ./src/rules
import ./src/schedule { Leftover, Pause, Schedule }
import ./src/supply { Supply }
import ./src/timing { Load }
import ./src/units { Newtons, Time, Volume }
import ./src/validity { is_tied, is_valid, is_valid_supply }

pub type Ending =
  | full
  // The deliveries add up to less than the form holds.
  | out_of_concrete
  // The next layer would have overloaded this tie.
  | halted(Size)
  // Enough was ordered, but some went back. This is the position of the first delivery that took
  // any back, and the leftovers say how much and why.
  | sent_back(Size)

// A suggested pour. It has its own copy of the job.
pub type Plan { schedule: Schedule, seams: List<Seam>, peaks: List<Peak> }
  claim @schedule.leftovers.size == @schedule.job.deliveries.size
  claim @peaks.size == @schedule.job.ties.size and every at, tie in @schedule.job.ties {
    is_peak(@peaks[at], @schedule.job, @schedule.layers, tie)
  }

export fn Plan.new(job: Job) -> Plan fails Problem {
  claim never panics
  claim terminates
  claim succeeds == is_valid(job)

  // The claims on Schedule and find_seams are about the caller's job, and all of its deliveries.
  claim if succeeds {
    result.schedule.job == job
      and result.layers() == result.schedule.layers
      and result.pauses() == result.schedule.pauses
      and result.leftovers() == result.schedule.leftovers
      and result.leftovers().size == job.deliveries.size
      and result.peaks() == result.peaks
      and result.seams() == find_seams(result.layers())
  }

  job.validate()
  plan_of(Schedule(job))
}

fn plan_of(take schedule: Schedule) -> Plan {
  proved require schedule.is_settled()

  seams = find_seams(schedule.layers)
  peaks = find_peaks(schedule)
  Plan { schedule, seams, peaks }
}

// Says what's wrong with a job or a supply, in English.
export fn describe(problem: Problem) -> Text { "{problem}" }

// From the bottom up.
export fn Plan.layers(self) -> [Layer] {
  // No concrete lies against a band of the form that no tie holds.
  claim every each in result {
    every level in 0..each.top { is_tied(@schedule.job.ties, level) }
  }

  // Nothing but distance keeps the vibrator out of a layer.
  claim every at, each in result {
    each.lowest_vibrated <= at and every below in 0..at {
      (below >= each.lowest_vibrated)
        == (each.bottom - result[below].top < @schedule.job.crew.vibrator_reach)
    }
  }

  // Concrete pushes with its whole weight for as long as it's being pumped or vibrated.
  claim every at, each in result {
    every loose in each.lowest_vibrated..=at {
      every time in each.starts_at..=each.ends_at {
        physics.share_of(@schedule.job.mixes, result[..at + 1], loose, time) == 1000
      }
    }
  }

  @schedule.layers
}

export fn Plan.pauses(self) -> [Pause] { @schedule.pauses }

export fn Plan.seams(self) -> [Seam] { @seams }

// There's one for each tie.
export fn Plan.peaks(self) -> [Peak] {
  claim result.size == @schedule.job.ties.size
  claim every at, tie in @schedule.job.ties { result[at].load <= tie.capacity } by {
    peak.is_within_capacity(result[at], @schedule, tie)
  }

  @peaks
}

// There's one for each delivery.
export fn Plan.leftovers(self) -> [Leftover] { @schedule.leftovers }

// The room that's left in the form at the end.
export fn Plan.unfilled(self) -> Volume {
  claim result == rules.room_left(@schedule.job, @layers())

  @schedule.form_volume - @schedule.placed
}

// This delivery's truck was sent away for a tie's sake, and no later one placed a layer.
spec fn Plan.halts_at(self, delivery: Int) -> Bool {
  leftover = @schedule.leftovers.get(delivery) else return false
  leftover.reason is :would_overload(_)
    and every each in @schedule.layers { each.delivery <= delivery }
}

// If several endings apply, it's the first of full, halted, out_of_concrete and sent_back.
export fn Plan.ending(self) -> Ending {
  spec count = @leftovers().size

  claim never panics
  claim (result is :full) == (@unfilled() == 0)
  claim if result is :out_of_concrete | :sent_back(_) {
    not any at in 0..count { @halts_at(at) }
  }

  // Nobody who ordered enough is told that the concrete ran out.
  claim if result is :out_of_concrete { not rules.orders_enough(@schedule.job) }

  // Only someone who did is told that it was sent back, and by which delivery first.
  claim if result is :sent_back(first) {
    rules.orders_enough(@schedule.job)
      and first < count
      and @leftovers()[first].volume > 0
      and every earlier in 0..first { @leftovers()[earlier].volume == 0 }
  }

  // A halt names the tie that the last such truck was sent away for.
  claim if result is :halted(tie) {
    any at in 0..count {
      @halts_at(at)
        and @leftovers()[at].reason == :would_overload(tie)
        and not any later in at + 1..count { @halts_at(later) }
    }
  }

  if @unfilled() == 0 { return :full }

  last_used = @layers().last()?.delivery else 0
  for leftover in reverse @leftovers()[last_used..] {
    if leftover.reason is :would_overload(tie) { return :halted(tie) }
  }

  if @schedule.job.volume_ordered() < @schedule.form_volume { return :out_of_concrete }

  proof if every leftover in @leftovers() { leftover.volume == 0 } {
    schedule.emptied_into_form(@schedule, count)
  }

  first = @leftovers().find_where(leftover => leftover.volume > 0) else panic("concrete was lost")
  :sent_back(first)
}

// Returns each tie's load at any time before, during or after the pour.
export fn Plan.loads_at(self, time: Time) -> List<Newtons> {
  spec job = @schedule.job

  claim never panics
  claim terminates
  claim result.size == job.ties.size
  claim every at, tie in job.ties { result[at] == rules.tie_load_at(job, @layers(), tie, time) }

  // No tie is ever overloaded.
  claim every at, tie in job.ties { result[at] <= tie.capacity }

  started = @layers().partition_point(each => each.starts_at <= time)
  spec in_form = @layers()[..started]
  prove started == rules.started_by(@layers(), time) by { rules.start_in_order(@layers(), time) }
  prove every tie in job.ties { physics.load(tie, job.mixes, in_form, time) <= tie.capacity } by {
    if started > 0 {
      load_fades(tie, job.mixes, in_form, in_form[started - 1].starts_at, time)
    }
  }

  tie_loads(@schedule.job.ties, @schedule.job.mixes, @layers()[..started], time)
}

// What to order from the plant, and the pour that it gives. It has its own copy of the job.
pub type Order { plan: Plan, loads: List<Load>, ending: OrderEnding }

// Works out the loads that are to follow the job's own deliveries, if it has any.
export fn Order.new(job: Job, supply: Supply) -> Order fails Problem {
  claim never panics
  claim terminates
  claim succeeds == (is_valid(job) and is_valid_supply(supply, job.mixes))

  // Each load can be sent, starts on arrival and goes in.
  claim if succeeds {
    has_loads(result.plan().schedule, job, supply, result.loads())
  }

  // Its plan is the one that the job gets with those loads as ordinary deliveries.
  claim if succeeds {
    if Plan.new(result.plan().schedule.job) returns ordinary { ordinary == result.plan() }
  }

  // An order is complete just when it fills the form.
  claim if succeeds {
    (result.ending() is :complete) == (result.plan().unfilled() == 0)
  }

  job.validate()
  supply.validate(job.mixes)

  var planned = Schedule(job)
  loads = add_loads(edit planned, supply)
  ending = find_ending(planned, supply)
  Order { plan: plan_of(planned), loads, ending }
}

// In the order that they're mixed and poured.
export fn Order.loads(self) -> [Load] { @loads }

// Returns the plan of the job with the loads added at the end of its deliveries. It's a copy, which
// is dropped apart from the order.
export fn Order.plan(self) -> Plan { @plan }

export fn Order.ending(self) -> OrderEnding { @ending }
