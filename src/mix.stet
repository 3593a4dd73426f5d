// A mix's setting curves, which say how it stiffens with age and warmth.

import ./units { Celsius, Seconds, UnitWeight }

pub type Share = Int where 0 <= it <= 1000
pub type Pace = Int where 1 <= it <= 1_000_000

pub const liquid = 1000
pub const normal_pace = 1000

// Concrete that has aged by `age` since it was last vibrated pushes sideways with `share`
// thousandths of the weight above it. A liquid's share is 1000.
pub data StiffeningPoint { age: Seconds, share: Share }

// `pace` is how fast concrete ages, in thousandths. At 2000, an hour is two hours of age.
pub data WarmthPoint { temperature: Celsius, pace: Pace }

// Both curves run straight from point to point. All ages are those at a pace of 1000.
pub data Mix {
  // In newtons per cubic meter. Ordinary concrete is about 24,000.
  unit_weight: UnitWeight,
  // Ages rise, and shares never do. It starts as a liquid, and stays at its last point for good.
  stiffening: List<StiffeningPoint>,
  // Temperatures rise, and have to span those of the deliveries.
  warmth: List<WarmthPoint>,
  // The age, from mixing, by which it has to be in the form.
  workable_for: Seconds,
  // The age, from mixing, at which it has set and no longer bonds to a new layer.
  sets_after: Seconds,
}

const just_vibrated = StiffeningPoint { age: 0, share: liquid }

// Returns the share at an age, rounded up so that a load is never underestimated.
pub fn share_at(curve: [StiffeningPoint], age: Int) -> Share {
  require age >= 0

  var before = just_vibrated
  for point in curve {
    if age < point.age {
      weighted = before.share * (point.age - age) + point.share * (age - before.age)
      return weighted.ceil_div(point.age - before.age)
    }

    before = point
  }

  before.share
}

// Returns the pace, rounded down, or none if the curve doesn't span the temperature.
pub fn pace_at(curve: [WarmthPoint], temperature: Celsius) -> Pace? {
  next = try curve.find_where(point => point.temperature >= temperature)
  warmer = curve[next]
  if warmer.temperature == temperature { return warmer.pace }

  colder = try curve.get(next - 1)
  weighted = colder.pace * (warmer.temperature - temperature)
    + warmer.pace * (temperature - colder.temperature)
  weighted / (warmer.temperature - colder.temperature)
}

// Returns the first whole second after mixing at which the concrete has set.
pub fn Mix.seconds_to_set(self, pace: Pace) -> Int {
  claim (result - 1) * pace < @sets_after * normal_pace <= result * pace

  (@sets_after * normal_pace).ceil_div(pace)
}

// Returns the last whole second after mixing at which the concrete is workable.
pub fn Mix.seconds_workable(self, pace: Pace) -> Int {
  claim result * pace <= @workable_for * normal_pace < (result + 1) * pace

  @workable_for * normal_pace / pace
}
