// What the planning program supplies, and the reasons that it can be refused.

import ./form { Section }
import ./mix { Mix, Pace, gets_warmer, liquid, pace_at }
import ./supply { most_steps }
import ./units { Celsius, Height, Length, Newtons, Seconds, Volume }
import ./validity

// A tie rod, which holds the patch of form face from `bottom` to `top` that's `width` wide. The
// patch usually reaches halfway to the next tie on each side. `capacity` is its safe working load.
pub data Tie { bottom: Height, top: Height, width: Length, capacity: Newtons }

// A Time that leaves room for the slowest mix to set.
pub type DeliveryTime = Int where -100_000_000_000 <= it <= 100_000_000_000

// One truckload.
pub data Delivery {
  // The caller's own number for the truck, which may make several deliveries.
  truck: Int,
  // A position in the job's mixes.
  mix: Size,
  volume: Volume,
  temperature: Celsius,
  mixed_at: DeliveryTime,
  arrives_at: DeliveryTime,
}

pub type LitersPerHour = Int where 1 <= it <= 1_000_000_000

pub type Reach = Int where 0 <= it <= 1_000_000

// How the concrete is placed.
pub data Crew {
  max_layer_depth: Length,
  // In liters per hour.
  pump_rate: LitersPerHour,
  // How far the vibrator goes below the new layer. At 0, it stays in that layer. It counts as
  // loosening every layer that it reaches, even one that has set.
  vibrator_reach: Reach,
  // The seconds that it takes to change trucks, from the end of a layer to the earliest start of
  // one from another delivery.
  changeover: Seconds = 0,
}

// Throughout the library, lengths are in millimeters, heights in millimeters above the foot of the
// wall, volumes in cubic millimeters, loads in newtons, times in seconds, and temperatures in °C.
pub data Job {
  sections: List<Section>,
  ties: List<Tie>,
  mixes: List<Mix>,
  // In the order that they're to be poured.
  deliveries: List<Delivery>,
  crew: Crew,
}

pub fn Job.pace_of(self, delivery: Delivery) -> Pace {
  proved require validity.is_valid(self) and validity.is_valid_delivery(delivery, @mixes)

  pace_at(@mixes[delivery.mix].warmth, delivery.temperature) else panic("the job wasn't validated")
}

// Returns the last second at which a delivery's concrete is workable.
pub fn Job.workable_until(self, delivery: Delivery) -> Int {
  proved require validity.is_valid(self) and validity.is_valid_delivery(delivery, @mixes)

  delivery.mixed_at + @mixes[delivery.mix].seconds_workable(@pace_of(delivery))
}

// It's an i128 because each delivery may be as large as an Int.
pub fn Job.volume_ordered(self) -> i128 {
  claim result == @deliveries.sum(delivery => delivery.volume)

  var volume: i128 = 0
  for delivery in @deliveries { volume += delivery.volume }
  volume
}

// Why a job or a supply is refused. A case holds a height, or a position in one of their lists.
pub type Problem =
  | flat_section(Size)
  | gap_in_form(Height)
  | form_too_large
  | flat_tie(Size)
  | gap_in_ties(Height)
  | bad_stiffening_curve(Size)
  | bad_warmth_curve(Size)
  | workable_after_set(Size)
  | unknown_mix(Size)
  | temperature_off_curve(Size)
  | arrives_before_mixed(Size)
  // The rest are a supply's.
  | unknown_supply_mix
  | supply_temperature_off_curve
  | no_trucks
  | truck_listed_twice(Size)
  | closes_before_opening
  | truck_too_small
  | truck_too_large

pub Problem is Shown {
  fn text(self) -> Text {
    match self {
      :flat_section(at) => "sections[{at}] has its top at or below its bottom"
      :gap_in_form(height) => "no section holds the concrete just above {height} mm"
      :form_too_large => "the form's volume doesn't fit in 64 bits"
      :flat_tie(at) => "ties[{at}] has its top at or below its bottom"
      :gap_in_ties(height) => "no tie holds the form just above {height} mm"
      :bad_stiffening_curve(at) =>
        "mixes[{at}] needs ages that rise, shares that never do, and a share of {liquid} at age 0"
      :bad_warmth_curve(at) => "mixes[{at}] needs temperatures that rise"
      :workable_after_set(at) => "mixes[{at}] has to stop being workable before it sets"
      :unknown_mix(at) => "deliveries[{at}] names a mix that isn't in the job"
      :temperature_off_curve(at) => "deliveries[{at}] is too warm or too cold for its mix's curve"
      :arrives_before_mixed(at) => "deliveries[{at}] arrives before it's mixed"
      :unknown_supply_mix => "the supply names a mix that isn't in the job"
      :supply_temperature_off_curve => "the supply is too warm or too cold for its mix's curve"
      :no_trucks => "the supply has no trucks"
      :truck_listed_twice(at) => "the supply's trucks[{at}] is already in the list"
      :closes_before_opening => "the plant closes before it opens"
      :truck_too_small => "a truck holds less than one step"
      :truck_too_large => "a truck holds more than {most_steps} steps"
    }
  }
}

pub fn Job.validate(self) fails Problem {
  claim succeeds == validity.is_valid(self)

  validate_drawings(@sections, @ties)
  for at, each in @mixes { validate_mix(each, at) }
  for at, delivery in @deliveries { validate_delivery(delivery, at, @mixes) }
}

fn validate_drawings(sections: [Section], ties: [Tie]) fails Problem {
  claim succeeds == validity.are_valid_drawings(sections, ties)

  if sections.find_where(each => each.top <= each.bottom) is some(at) { fail :flat_section(at) }
  if ties.find_where(tie => tie.top <= tie.bottom) is some(at) { fail :flat_tie(at) }

  top = form.height(sections)
  formed = unbroken_height(sections.map(section => (section.bottom, section.top)))
  if sections.is_empty() or formed < top { fail :gap_in_form(formed) }
  if form.volume_below(sections, top) > Int.max_value() { fail :form_too_large }

  // Pressure on a band that no tie holds would go uncounted.
  tied = unbroken_height(ties.map(tie => (tie.bottom, tie.top)))
  if tied < top { fail :gap_in_ties(tied) }
}

spec fn cover(bands: [(Height, Height)], level: Int) -> Bool {
  any band in bands { band.0 <= level < band.1 }
}

// Returns how high the bands reach from the foot of the wall before there's a gap.
fn unbroken_height(bands: [(Height, Height)]) -> Height {
  claim every level in 0..result { cover(bands, level) }
  claim not cover(bands, result)

  sorted = bands.sorted()
  var reached: Height = 0
  for at, (bottom, top) in sorted {
    invariant every band in sorted[..at] { band.1 <= reached }

    if bottom > reached { break }
    reached = max(reached, top)
  }

  reached
}

fn validate_mix(given: Mix, at: Size) fails Problem {
  claim succeeds == validity.is_valid_mix(given)

  // A curve that's already stiff at age 0 would hide the push of fresh concrete.
  if given.stiffening.first() is some(first) and first.age == 0 and first.share < liquid {
    fail :bad_stiffening_curve(at)
  }

  for next in 1..given.stiffening.size {
    (younger, older) = (given.stiffening[next - 1], given.stiffening[next])
    if older.age <= younger.age or older.share > younger.share { fail :bad_stiffening_curve(at) }
  }

  for next in 1..given.warmth.size {
    (colder, warmer) = (given.warmth[next - 1], given.warmth[next])
    if warmer.temperature <= colder.temperature { fail :bad_warmth_curve(at) }
  }

  if given.workable_for >= given.sets_after { fail :workable_after_set(at) }
}

fn validate_delivery(delivery: Delivery, at: Size, mixes: [Mix]) fails Problem {
  proved require every each in mixes { gets_warmer(each.warmth) }

  claim succeeds == validity.is_valid_delivery(delivery, mixes)

  its_mix = mixes.get(delivery.mix) else fail :unknown_mix(at)
  if pace_at(its_mix.warmth, delivery.temperature) is none { fail :temperature_off_curve(at) }
  if delivery.arrives_at < delivery.mixed_at { fail :arrives_before_mixed(at) }
}
