// How much of a truckload goes into a layer, and how long that takes to pump.

import ./form { room_below, room_grows }
import ./job { Job, LitersPerHour }
import ./rules
import ./units { Length, Volume, liter }
import ./validity { is_valid }

// Returns the first layer's part of a volume that fits in the form, on top of what's been placed.
// It's split evenly, so that it doesn't end in a sliver.
pub fn layer_volume(job: Job, placed: Volume, fitting: Volume) -> Volume {
  proved require is_valid(job) and fitting > 0
  proved require placed + fitting <= room_below(job.sections, form.height(job.sections))

  claim result == rules.even_part(job.sections, job.crew.max_layer_depth, placed, fitting)
  claim 0 < result <= fitting
  claim placed + result <= room_below(
    job.sections,
    form.lowest_level_for(job.sections, placed) + job.crew.max_layer_depth,
  )

  (bottom, limit) = (form.level_of(job.sections, placed), job.crew.max_layer_depth)
  rise = form.level_of(job.sections, placed + fitting) - bottom
  if rise <= limit { return fitting }

  top = bottom + first_depth(rise, limit)
  proof {
    room_grows(job.sections, top, bottom + limit)
    room_grows(job.sections, bottom + 1, top)
    form.has_room_at(job.sections, bottom)
  }

  Int(form.volume_below(job.sections, top)) - placed
}

fn first_depth(rise: Int, limit: Length) -> Int {
  require rise > limit

  claim 0 < result <= limit and result == rules.even_depth(rise, limit)

  rise.ceil_div(rise.ceil_div(limit))
}

pub fn seconds_to_pump(volume: Volume, rate: LitersPerHour) -> Int {
  claim result == rules.pumping_time(volume, rate)

  per_hour = rate * liter
  Int((i128(volume) * 3600 + per_hour - 1) / per_hour)
}
