// Decides which layers each truckload becomes, and when each is placed.

import ./form
import ./job { Job, LitersPerHour }
import ./layer { Layer, lowest_reached, surface }
import ./pressure { first_overloaded }
import ./units { Time, Volume, liter }

// Why a truck left.
pub type Departure =
  | emptied
  | form_full
  // Its next layer couldn't have been finished while the concrete was workable.
  | too_old
  // Its next layer would have overloaded this tie, even after the longest possible pause.
  | would_overload(Size)

// What was still in a truck when it left.
pub data Leftover { volume: Volume, reason: Departure }

// A wait with the truck and the pump both ready. `tie` would be overloaded if it were any shorter.
pub data Pause { before_layer: Size, from: Time, until: Time, tie: Size }

// The part of a delivery that's to become the next layer.
type Portion { delivery: Size, volume: Volume }

pub type Schedule {
  pub readonly job: Job,
  pub readonly layers: List<Layer> = [],
  pub readonly pauses: List<Pause> = [],
  // There's one for each delivery.
  pub readonly leftovers: List<Leftover> = [],
  pub readonly placed: Volume = 0,
  pub readonly form_volume: Volume,
}

// The job has to have been validated.
pub fn Schedule.new(job: Job) -> Schedule {
  form_volume = Int(form.volume_below(job.sections, form.height(job.sections)))
  var schedule = Schedule { job, form_volume }
  for delivery in 0..job.deliveries.size {
    leftover = schedule.unload(delivery)
    schedule.leftovers.push(leftover)
  }

  schedule
}

// Places as much of a delivery as can be placed.
fn Schedule.unload(edit self, delivery: Size) -> Leftover {
  var left = @job.deliveries[delivery].volume
  while left > 0 {
    if @placed == @form_volume { return Leftover { volume: left, reason: :form_full } }

    portion = Portion { delivery, volume: @next_volume(left) }
    if @place(portion) is some(reason) { return Leftover { volume: left, reason } }
    left -= portion.volume
  }

  Leftover { volume: 0, reason: :emptied }
}

// Returns how much of what's left in a truck goes into its next layer. A load is split evenly, so
// that it doesn't end in a sliver.
fn Schedule.next_volume(self, left: Volume) -> Volume {
  fitting = min(left, @form_volume - @placed)
  rise = form.level_of(@job.sections, @placed + fitting) - surface(@layers)
  if rise <= @job.crew.max_layer_depth { return fitting }

  depth = rise.ceil_div(rise.ceil_div(@job.crew.max_layer_depth))
  Int(form.volume_below(@job.sections, surface(@layers) + depth)) - @placed
}

// Adds a layer as early as the ties allow, or else returns why the truck has to leave.
fn Schedule.place(edit self, portion: Portion) -> Departure? {
  source = @job.deliveries[portion.delivery]
  ready = max(source.arrives_at, @layers.last()?.ends_at else source.arrives_at)
  workable_until = source.mixed_at + @job.mixes[source.mix].seconds_workable(@job.pace_of(source))
  last_chance = workable_until - seconds_to_pump(portion.volume, @job.crew.pump_rate)
  if last_chance < ready { return :too_old }

  var starts_at: Time = ready
  if @overloaded_by(portion, ready) is some(first_tie) {
    if @overloaded_by(portion, last_chance) is some(tie) { return :would_overload(tie) }

    longest = Pause { before_layer: @layers.size, from: ready, until: last_chance, tie: first_tie }
    pause = @shortened(portion, longest)
    starts_at = pause.until
    @pauses.push(pause)
  }

  @layers.push(@next_layer(portion, starts_at))
  @placed += portion.volume
  none
}

// Cuts a pause that's long enough down to the second. Loads only fall with waiting, so it bisects.
fn Schedule.shortened(self, portion: Portion, longest: Pause) -> Pause {
  var pause = longest, too_soon = longest.from
  while pause.until - too_soon > 1 {
    middle = too_soon + (pause.until - too_soon) / 2
    if @overloaded_by(portion, middle) is some(tie) {
      (too_soon, pause.tie) = (middle, tie)
    } else {
      pause.until = middle
    }
  }

  pause
}

// Returns a tie that would be overloaded if the next layer were started at `time`.
fn Schedule.overloaded_by(self, portion: Portion, time: Time) -> Size? {
  first_overloaded(@job.ties, @job.mixes, @layers + [@next_layer(portion, time)], time)
}

fn Schedule.next_layer(self, portion: Portion, starts_at: Time) -> Layer {
  source = @job.deliveries[portion.delivery]
  pace = @job.pace_of(source)

  Layer {
    delivery: portion.delivery,
    truck: source.truck,
    mixed_at: source.mixed_at,
    mix: source.mix,
    pace,
    sets_at: source.mixed_at + @job.mixes[source.mix].seconds_to_set(pace),
    volume: portion.volume,
    bottom: surface(@layers),
    top: form.level_of(@job.sections, @placed + portion.volume),
    starts_at,
    ends_at: starts_at + seconds_to_pump(portion.volume, @job.crew.pump_rate),
    lowest_vibrated: lowest_reached(@layers, @job.crew.vibrator_reach, starts_at),
  }
}

fn seconds_to_pump(volume: Volume, rate: LitersPerHour) -> Int {
  per_hour = rate * liter
  Int((i128(volume) * 3600 + per_hour - 1) / per_hour)
}
