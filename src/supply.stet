// What the plant and its trucks can deliver, and the reasons that it can be refused.

import ./job { Problem }
import ./mix { Mix, gets_warmer, pace_at }
import ./units { Celsius, Seconds, Volume }
import ./validity

// The latest that a plant can close. It leaves room in a DeliveryTime for the longest drive.
pub const latest_closing = 99_900_000_000

pub type PlantTime = Int where -99_900_000_000 <= it <= 99_900_000_000

// Cubic millimeters.
pub type Step = Int where it >= 1

// The most steps that a truck may hold.
pub const most_steps = 1000

// Where an order's concrete comes from.
pub data Supply {
  // A position in the job's mixes.
  mix: Size,
  temperature: Celsius,
  // The caller's own numbers for the trucks. The first that's back takes the next load.
  trucks: List<Int>,
  // What each truck holds, which has to be from 1 to 1,000 steps.
  truck_volume: Volume,
  // The plant only sells whole multiples of this volume.
  step: Step,
  // From mixing to arrival.
  drive: Seconds,
  // From leaving the site to being back for loading.
  return_trip: Seconds,
  // The plant can mix at both of these times, and between them.
  opens_at: PlantTime,
  closes_at: PlantTime,
  // The least time from one mixing to the next.
  gap: Seconds,
}

pub fn Supply.validate(self, mixes: [Mix]) fails Problem {
  proved require every each in mixes { gets_warmer(each.warmth) }

  claim succeeds == validity.is_valid_supply(self, mixes)

  its_mix = mixes.get(@mix) else fail :unknown_supply_mix
  if pace_at(its_mix.warmth, @temperature) is none { fail :supply_temperature_off_curve }
  if @trucks.is_empty() { fail :no_trucks }

  var listed = Set<Int>()
  for at, truck in @trucks {
    invariant every number: Int { listed.has(number) == @trucks[..at].has(number) }
    invariant every i, each in @trucks[..at] { not @trucks[..i].has(each) }

    if listed.has(truck) { fail :truck_listed_twice(at) }
    listed.add(truck)
  }

  if @closes_at < @opens_at { fail :closes_before_opening }
  if @truck_volume < @step { fail :truck_too_small }
  if @truck_volume > i128(@step) * most_steps { fail :truck_too_large }
}

// Returns how long a load stays workable once it has arrived. That's negative if it comes too old.
pub fn Supply.seconds_on_site(self, mixes: [Mix]) -> Int {
  proved require validity.is_valid_supply(self, mixes) and gets_warmer(mixes[@mix].warmth)

  pace = pace_at(mixes[@mix].warmth, @temperature) else panic("the supply wasn't validated")
  mixes[@mix].seconds_workable(pace) - @drive
}
