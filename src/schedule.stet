// Decides which layers each truckload becomes, and when each is placed.

part proofs/schedule

import ./delays { had_to_leave, is_next_layer, is_workable_layer, ready_at }
import ./form { room_below }
import ./job { Delivery, Job }
import ./layer { Layer, is_stacked, lowest_reached, surface }
import ./pumping { layer_volume, seconds_to_pump }
import ./rules
import ./units { Time, Volume }
import ./validity { is_valid, is_valid_delivery }
import ./waiting { wait_for }

// Why a truck left.
pub type Departure =
  | emptied
  | form_full
  // Its next layer couldn't have been finished while the concrete was workable.
  | too_old
  // Its next layer would have overloaded this tie, even after the longest possible pause.
  | would_overload(Size)

// What was still in a truck when it left.
pub data Leftover { volume: Volume, reason: Departure }

// A wait with the truck there and the pump ready, so it begins after any changeover. `tie` would be
// overloaded if it were any shorter.
pub data Pause { before_layer: Size, from: Time, until: Time, tie: Size }

// The part of a delivery that's to become the next layer.
pub type Portion { delivery: Size, volume: Volume }

pub type Schedule {
  pub readonly job: Job,
  pub readonly layers: List<Layer> = [],
  pub readonly pauses: List<Pause> = [],
  // There's one for each delivery.
  pub readonly leftovers: List<Leftover> = [],
  pub readonly placed: Volume = 0,
  pub readonly form_volume: Volume,
}
  claim is_valid(@job)

  // No layer overloads a tie as it goes in.
  claim every at, each in @layers { rules.ties_hold(@job, @layers[..at + 1], each.starts_at) }

  // Those loads allow for every layer that the vibrator reaches.
  claim every at, each in @layers {
    each.lowest_vibrated == lowest_reached(@layers[..at], @job.crew.vibrator_reach)
  }

  // Every layer keeps its truck and its mixing time, and sets when they say that it does.
  claim every each in @layers { rules.keeps_its_truck(@job, each) }
  claim every each in @layers { rules.sets_by_its_curves(@job, each) }

  // No concrete is lost or invented, and the form never overflows.
  claim @leftovers.size <= @job.deliveries.size and every at, leftover in @leftovers {
    rules.placed_from(at, @layers) + leftover.volume == @job.deliveries[at].volume
  }

  claim rules.total_volume(@layers) == @placed <= @form_volume
  claim @form_volume == room_below(@job.sections, form.height(@job.sections))
  claim is_stacked(@layers) and rules.heights_match_volumes(@job, @layers)

  // No layer is empty, too deep, or pumped faster or slower than the pump's rate.
  claim every each in @layers { rules.suits_the_crew(@job, each) }

  // Each is the layer that an even split gives, which is the one that a pause is judged by.
  claim every at, each in @layers { is_next_layer(@job, @layers[..at], each) }

  // No layer is placed too early or too late.
  claim every each in @layers { rules.is_placed_in_time(@job, each) }
  claim rules.take_turns(@layers) and rules.follow_the_deliveries(@layers)
  claim rules.leave_time_to_change(@job.crew, @layers)
  claim every each in @layers { each.delivery <= @leftovers.size }

  // The crew never pauses for longer than a tie needs, and each wait is listed once, in order.
  claim every pause in @pauses { delays.is_needed(pause, @job, @layers) }
  claim every at in 1..@pauses.size { @pauses[at - 1].before_layer < @pauses[at].before_layer }
  claim every at, each in @layers {
    each.starts_at == ready_at(@job, @layers[..at], each.delivery)
      or any pause in @pauses { pause.before_layer == at }
  }

  // No truck is sent away if there's any second at which its next layer could be placed.
  claim every at, leftover in @leftovers {
    had_to_leave(@job, delays.left_behind(@layers, at), at, leftover.reason)
  }

pub fn Schedule.new(job: Job) -> Schedule {
  proved require is_valid(job)

  claim result.job == job and result.is_settled() and result.matches_replay()

  form_volume = Int(form.volume_below(job.sections, form.height(job.sections)))
  var schedule = Schedule { job: Job { ..job, deliveries: [] }, form_volume }
  for at, delivery in job.deliveries {
    // It's a finished schedule of the same job, with just the deliveries so far.
    invariant schedule.is_settled()
      and schedule.job == Job { ..job, deliveries: schedule.job.deliveries }
    invariant schedule.job.deliveries == job.deliveries[..at]
    invariant schedule.matches_replay()

    _ = schedule.add(delivery)
  }

  schedule
}

// Every delivery has been unloaded, so another can follow.
pub spec fn Schedule.is_settled(self) -> Bool {
  @leftovers.size == @job.deliveries.size
    and every each in @layers { each.delivery < @leftovers.size }
}

// It's what comes of adding its job's deliveries to an empty form. Each job has just one of these.
pub spec fn Schedule.matches_replay(self) -> Bool {
  replayed(
    Schedule { job: Job { ..@job, deliveries: [] }, form_volume: @form_volume },
    @job.deliveries,
  ) == self
}

// It has all of `before`'s layers and leftovers, and any other layers are from later deliveries.
pub spec fn Schedule.continues(self, before: Schedule) -> Bool {
  before.layers.size <= @layers.size
    and before.leftovers.size <= @leftovers.size
    and before.pauses.size <= @pauses.size
    and (every at, each in before.layers { @layers[at] == each })
    and (every at in before.layers.size..@layers.size {
      @layers[at].delivery >= before.leftovers.size
    })
    and every at, leftover in before.leftovers { @leftovers[at] == leftover }
}

// Adds a delivery to the end of the job and pours it, and returns why its truck leaves.
pub fn Schedule.add(edit self, source: Delivery) -> Departure {
  proved require @is_settled() and is_valid_delivery(source, @job.mixes)

  claim @is_settled() and delays.is_extended(old @job, @job) and @job.deliveries.last() == source

  claim @form_volume == old @form_volume and @continues(old self)
  claim @leftovers.last() is some(left)
    and left.reason == result
    and @placed == old @placed + source.volume - left.volume
    and match result {
      :emptied => left.volume == 0
      :form_full => @placed == @form_volume
      else => true
    }

  // If it could have been pumped in time, it only gets too old by pausing.
  claim if result is :too_old and @pauses.size == (old @pauses).size {
    max(source.arrives_at, (old self).pump_ready_for((old @leftovers).size) else source.arrives_at)
        + (old self).time_to_pump(source.volume)
      > @job.workable_until(source)
  }

  delivery = @expect_delivery(source)
  leftover = @unload(delivery)
  prove delays.left_behind(@layers, delivery) == @layers
  @leftovers.push(leftover)
  leftover.reason
}

// One more delivery would all go in, or fill the form.
pub spec fn would_go_in(planned: Schedule, source: Delivery) -> Bool {
  after = followed_by(planned, source) else return false
  after.leftovers.last()?.reason is some(:emptied | :form_full)
}

// Adds a delivery only if it all goes in or fills the form, and returns whether it did. One that
// doesn't is taken out again, which is much quicker than trying it on a copy of the whole job.
pub fn Schedule.try_add(edit self, source: Delivery) -> Bool {
  proved require @is_settled() and is_valid_delivery(source, @job.mixes)

  claim result == would_go_in(old self, source)
  claim if result { followed_by(old self, source) == self } else { self == old self }

  before = (copy @layers, copy @pauses, @placed)
  if @add(source) is :emptied | :form_full { return true }

  (@layers, @pauses, @placed) = before
  _ = @job.deliveries.pop()
  _ = @leftovers.pop()
  false
}

// Adds a delivery to the end of the job without pouring any of it, and returns its position.
fn Schedule.expect_delivery(edit self, source: Delivery) -> Size {
  proved require @is_settled() and is_valid_delivery(source, @job.mixes)

  claim delays.is_extended(old @job, @job) and @job.deliveries.last() == source
  claim @layers == old @layers and @pauses == old @pauses and @leftovers == old @leftovers
  claim @placed == old @placed and @form_volume == old @form_volume
  claim result == @leftovers.size

  spec shorter = @job
  @job.deliveries.push(source)
  prove every at, each in @layers {
    rules.sets_by_its_curves(@job, each)
      and rules.is_placed_in_time(@job, each)
      and is_next_layer(@job, @layers[..at], each)
  } by {
    delays.layer_ignores_later(shorter, @job, @layers[..at], each)
  }

  // Like the layers and the leftovers, the pauses don't depend on a later delivery.
  prove every pause in @pauses { delays.is_needed(pause, @job, @layers) } by {
    delays.pause_ignores_later(shorter, @job, @layers, pause)
  }

  prove every at, leftover in @leftovers {
    had_to_leave(@job, delays.left_behind(@layers, at), at, leftover.reason)
  } by {
    delays.leaving_ignores_later(
      shorter,
      @job,
      delays.left_behind(@layers, at),
      at,
      leftover.reason,
    )
  }

  @leftovers.size
}

// Returns when the pump can start on a delivery's next layer, whether or not its truck has arrived.
// That's none before the pour's first layer.
pub fn Schedule.pump_ready_for(self, delivery: Size) -> Int? {
  newest = try @layers.last()
  if newest.delivery == delivery { newest.ends_at } else { newest.ends_at + @job.crew.changeover }
}

// The seconds that it takes to empty a truck that holds `volume`, or fill the form, with no pause.
pub spec fn Schedule.time_to_pump(self, volume: Int) -> Int {
  rules.unpaused_time(@job.sections, @job.crew, @placed, min(volume, @form_volume - @placed))
}

// When a truck that still holds `left` would be done, if it never had to pause.
spec fn Schedule.unpaused_end(self, delivery: Int, left: Int) -> Int {
  ready_at(@job, @layers, delivery) + @time_to_pump(left)
}

// Places as much of a delivery as can be placed.
fn Schedule.unload(edit self, delivery: Size) -> Leftover {
  proved require delivery == @leftovers.size and every each in @layers { each.delivery < delivery }

  claim @job == old @job and @leftovers == old @leftovers
  claim every each in @layers { each.delivery <= delivery }
  claim rules.placed_from(delivery, @layers) + result.volume == @job.deliveries[delivery].volume
  claim had_to_leave(@job, @layers, delivery, result.reason)

  claim @continues(old self) and @form_volume == old @form_volume
  claim @placed == old @placed + @job.deliveries[delivery].volume - result.volume
  claim if result.reason is :emptied { result.volume == 0 }
  claim if result.reason is :form_full { @placed == @form_volume }
  claim if result.reason is :too_old and @pauses.size == (old @pauses).size {
    (old self).unpaused_end(delivery, @job.deliveries[delivery].volume)
      > @job.workable_until(@job.deliveries[delivery])
  }

  var left = @job.deliveries[delivery].volume
  while left > 0 {
    invariant @continues(old self)
      and @placed == old @placed + @job.deliveries[delivery].volume - left
    invariant if @pauses.size == (old @pauses).size {
      @unpaused_end(delivery, left)
        == (old self).unpaused_end(delivery, @job.deliveries[delivery].volume)
    }

    // All of the load is either in the form or in the truck.
    invariant rules.placed_from(delivery, @layers) + left == @job.deliveries[delivery].volume

    if @placed == @form_volume { return Leftover { volume: left, reason: :form_full } }

    portion = @next_portion(left)
    if @place(portion) is some(reason) { return Leftover { volume: left, reason } }
    left -= portion.volume
  }

  Leftover { volume: 0, reason: :emptied }
}

// Returns the next layer's part of what's left in the truck whose turn it is.
pub fn Schedule.next_portion(self, left: Volume) -> Portion {
  spec delivery = @leftovers.size

  proved require left > 0 and @placed < @form_volume

  claim result.delivery == delivery and result.volume <= left
  claim if rules.placed_from(delivery, @layers) + left == @job.deliveries.get(delivery)?.volume {
    @can_take(result)
  }

  prove surface(@layers) == form.lowest_level_for(@job.sections, @placed)

  fitting = min(left, @form_volume - @placed)
  Portion { delivery: @leftovers.size, volume: layer_volume(@job, @placed, fitting) }
}

// The portion is its truck's next. It isn't empty, and fits in the form and in one layer.
spec fn Schedule.can_take(self, portion: Portion) -> Bool {
  source = @job.deliveries.get(portion.delivery) else return false
  portion.volume == rules.even_portion(@job, @layers, portion.delivery)
    and 0 < portion.volume <= source.volume - rules.placed_from(portion.delivery, @layers)
    and @placed + portion.volume <= @form_volume
    and @placed + portion.volume
      <= room_below(@job.sections, surface(@layers) + @job.crew.max_layer_depth)
}

// Started at `time`, it would end before the clock runs out.
spec fn Schedule.ends_within_clock(self, portion: Portion, time: Time) -> Bool {
  time + rules.pumping_time(portion.volume, @job.crew.pump_rate) <= 1_000_000_000_000
}

// Adds a layer as early as the ties allow, or else returns why the truck has to leave.
fn Schedule.place(edit self, portion: Portion) -> Departure? {
  proved require portion.delivery == @leftovers.size and @can_take(portion)

  claim @job == old @job and @leftovers == old @leftovers
  claim if result is some(reason) {
    @layers == old @layers and had_to_leave(@job, @layers, portion.delivery, reason)
  } else {
    @layers.last() is some(added)
      and @layers == old @layers + [added]
      and added.delivery == portion.delivery
      and added.volume == portion.volume
  }

  spec unpaused = ready_at(old @job, old @layers, portion.delivery)
    + rules.pumping_time(portion.volume, old @job.crew.pump_rate)
  claim @pauses.size >= (old @pauses).size
  claim if result is some(reason) {
    reason is :would_overload(_)
      or (reason is :too_old and unpaused > @job.workable_until(@job.deliveries[portion.delivery]))
  } else {
    @pauses.size > (old @pauses).size or @layers.last()?.ends_at == unpaused
  }

  source = @job.deliveries[portion.delivery]
  ready = max(source.arrives_at, @pump_ready_for(portion.delivery) else source.arrives_at)
  last_chance = @last_chance(portion)
  if last_chance < ready { return :too_old }

  soonest = @next_layer(source, portion, ready)
  prove is_workable_layer(@job, @layers, portion.delivery, soonest)
  pause: Pause? = match wait_for(@job, @layers, soonest, last_chance) {
    :no_wait => none
    :pause(needed) => {
      proof waiting.rules_out_sooner(@job, @layers, soonest, needed.until - 1, needed.tie)
      needed
    }
    :too_long(tie) => {
      proof waiting.rules_out_sooner(@job, @layers, soonest, last_chance, tie)
      return :would_overload(tie)
    }
  }

  added = @next_layer(source, portion, pause?.until else ready)
  prove added == waiting.put_off(soonest, added.starts_at)
  prove is_workable_layer(@job, @layers, portion.delivery, added)
  if pause is some(needed) { @pauses.push(needed) }
  @layers.push(added)
  @placed += portion.volume
  none
}

// Returns the last second at which the next layer can start, and still end while it's workable.
fn Schedule.last_chance(self, portion: Portion) -> Int {
  proved require @can_take(portion)

  claim every trial: Layer {
    if trial.delivery == portion.delivery and is_next_layer(@job, @layers, trial) {
      rules.is_placed_in_time(@job, trial) == (trial.starts_at <= result)
    }
  } by {
    meets_its_deadline(@job, trial)
  }

  deadline = @job.workable_until(@job.deliveries[portion.delivery])
  deadline - seconds_to_pump(portion.volume, @job.crew.pump_rate)
}

// Returns the layer that a portion of `source` would make. That needn't be in the job yet.
pub fn Schedule.next_layer(self, source: Delivery, portion: Portion, starts_at: Time) -> Layer {
  proved require is_valid_delivery(source, @job.mixes)
  proved require @placed + portion.volume <= @form_volume and @ends_within_clock(portion, starts_at)

  claim if @job.deliveries.get(portion.delivery) == source and @can_take(portion) {
    result.bottom <= result.top
      and rules.sets_by_its_curves(@job, result)
      and rules.suits_the_crew(@job, result)
      and if starts_at >= ready_at(@job, @layers, portion.delivery) {
        is_next_layer(@job, @layers, result)
      }
  }

  pace = @job.pace_of(source)

  Layer {
    delivery: portion.delivery,
    truck: source.truck,
    mixed_at: source.mixed_at,
    mix: source.mix,
    pace,
    sets_at: source.mixed_at + @job.mixes[source.mix].seconds_to_set(pace),
    volume: portion.volume,
    bottom: surface(@layers),
    top: form.level_of(@job.sections, @placed + portion.volume),
    starts_at,
    ends_at: starts_at + seconds_to_pump(portion.volume, @job.crew.pump_rate),
    lowest_vibrated: lowest_reached(@layers, @job.crew.vibrator_reach),
  }
}
