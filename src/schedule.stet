// Decides which layers each truckload becomes, and when each is placed.

import ./form
import ./job { Job, LitersPerHour }
import ./layer { Layer, lowest_reached, surface }
import ./units { Time, Volume, liter }

// Why a truck left.
pub type Departure =
  | emptied
  | form_full
  // Its next layer couldn't have been finished while the concrete was workable.
  | too_old

// What was still in a truck when it left.
pub data Leftover { volume: Volume, reason: Departure }

pub type Schedule {
  pub readonly layers: List<Layer> = [],
  // There's one for each delivery.
  pub readonly leftovers: List<Leftover> = [],
  pub readonly placed: Volume = 0,
  pub readonly form_volume: Volume,
}

// The job has to have been validated.
pub fn Schedule.new(job: Job) -> Schedule {
  form_volume = Int(form.volume_below(job.sections, form.height(job.sections)))
  var schedule = Schedule { form_volume }
  for delivery in 0..job.deliveries.size {
    leftover = schedule.unload(job, delivery)
    schedule.leftovers.push(leftover)
  }

  schedule
}

// Places as much of a delivery as can be placed.
fn Schedule.unload(edit self, job: Job, delivery: Size) -> Leftover {
  var left = job.deliveries[delivery].volume
  while left > 0 {
    if @placed == @form_volume { return Leftover { volume: left, reason: :form_full } }

    volume = @next_volume(job, left)
    if @place(job, delivery, volume) is some(reason) { return Leftover { volume: left, reason } }
    left -= volume
  }

  Leftover { volume: 0, reason: :emptied }
}

// Returns how much of what's left in a truck goes into its next layer. A load is split evenly, so
// that it doesn't end in a sliver.
fn Schedule.next_volume(self, job: Job, left: Volume) -> Volume {
  fitting = min(left, @form_volume - @placed)
  rise = form.level_of(job.sections, @placed + fitting) - surface(@layers)
  if rise <= job.crew.max_layer_depth { return fitting }

  depth = rise.ceil_div(rise.ceil_div(job.crew.max_layer_depth))
  Int(form.volume_below(job.sections, surface(@layers) + depth)) - @placed
}

// Adds a layer as early as it can be added, or else returns why the truck has to leave.
fn Schedule.place(edit self, job: Job, delivery: Size, volume: Volume) -> Departure? {
  source = job.deliveries[delivery]
  ready = max(source.arrives_at, @layers.last()?.ends_at else source.arrives_at)
  workable_until = source.mixed_at + job.mixes[source.mix].seconds_workable(job.pace_of(source))
  last_chance = workable_until - seconds_to_pump(volume, job.crew.pump_rate)
  if last_chance < ready { return :too_old }

  @layers.push(@next_layer(job, delivery, volume, ready))
  @placed += volume
  none
}

fn Schedule.next_layer(self, job: Job, delivery: Size, volume: Volume, starts_at: Time) -> Layer {
  source = job.deliveries[delivery]
  pace = job.pace_of(source)

  Layer {
    delivery,
    truck: source.truck,
    mixed_at: source.mixed_at,
    mix: source.mix,
    pace,
    sets_at: source.mixed_at + job.mixes[source.mix].seconds_to_set(pace),
    volume,
    bottom: surface(@layers),
    top: form.level_of(job.sections, @placed + volume),
    starts_at,
    ends_at: starts_at + seconds_to_pump(volume, job.crew.pump_rate),
    lowest_vibrated: lowest_reached(@layers, job.crew.vibrator_reach, starts_at),
  }
}

fn seconds_to_pump(volume: Volume, rate: LitersPerHour) -> Int {
  per_hour = rate * liter
  Int((i128(volume) * 3600 + per_hour - 1) / per_hour)
}
