// A mix's setting curves, which say how it stiffens with age and warmth.

import ./units { Celsius, Seconds, UnitWeight }

pub type Share = Int where 0 <= it <= 1000
pub type Pace = Int where 1 <= it <= 1_000_000

pub const liquid = 1000
pub const normal_pace = 1000

// Concrete that has aged by `age` since it was last vibrated pushes sideways with `share`
// thousandths of the weight above it. A liquid's share is 1000.
pub data StiffeningPoint { age: Seconds, share: Share }

// `pace` is how fast concrete ages, in thousandths. At 2000, an hour is two hours of age.
pub data WarmthPoint { temperature: Celsius, pace: Pace }

// Both curves run straight from point to point. All ages are those at a pace of 1000.
pub data Mix {
  // In newtons per cubic meter. Ordinary concrete is about 24,000.
  unit_weight: UnitWeight,
  // Ages rise, and shares never do. It starts as a liquid, so a point at age 0 has to have a share
  // of 1000, and may be left out. It stays at its last point for good.
  stiffening: List<StiffeningPoint>,
  // Temperatures rise, and have to span those of the deliveries.
  warmth: List<WarmthPoint>,
  // The age, from mixing, by which it has to be in the form.
  workable_for: Seconds,
  // The age, from mixing, at which it has set and no longer bonds to a new layer.
  sets_after: Seconds,
}

const just_vibrated = StiffeningPoint { age: 0, share: liquid }

pub spec fn gets_older(curve: [StiffeningPoint]) -> Bool {
  every at, older in curve {
    every before in 0..at { curve[before].age < older.age }
  }
}

pub spec fn never_softens(curve: [StiffeningPoint]) -> Bool {
  every at, older in curve {
    every before in 0..at { older.share <= curve[before].share }
  }
}

// The stiffening curve's value at an age, rounded up.
pub spec fn curve_share(curve: [StiffeningPoint], age: Int) -> Int {
  claim 0 <= result <= liquid

  next = curve.find_where(point => age < point.age) else curve.size
  before = curve.get(next - 1) else just_vibrated
  after = curve.get(next) else return before.share
  if age <= before.age { return before.share }

  fall = (before.share - after.share) * (age - before.age)
  before.share - fall.floor_div(after.age - before.age)
}

// A curve this short is quicker to walk than to search by halves.
const few_points = 32

// Returns the share at an age, rounded up so that a load is never underestimated.
pub fn share_at(curve: [StiffeningPoint], age: Int) -> Share {
  require age >= 0
  proved require gets_older(curve)

  claim result == curve_share(curve, age)

  next = if curve.size <= few_points {
    curve.find_where(point => age < point.age) else curve.size
  } else {
    curve.partition_point(point => point.age <= age)
  }

  before = curve.get(next - 1) else just_vibrated
  after = curve.get(next) else return before.share
  weighted = before.share * (after.age - age) + after.share * (age - before.age)
  weighted.ceil_div(after.age - before.age)
}

pub spec fn gets_warmer(curve: [WarmthPoint]) -> Bool {
  every at, warmer in curve {
    every before in 0..at { curve[before].temperature < warmer.temperature }
  }
}

pub spec fn spans(curve: [WarmthPoint], temperature: Int) -> Bool {
  curve.size > 0 and curve[0].temperature <= temperature <= curve[curve.size - 1].temperature
}

// `pace` is the warmth curve's value at a temperature, rounded down.
pub spec fn is_pace_at(curve: [WarmthPoint], temperature: Int, pace: Int) -> Bool {
  opaque

  spans(curve, temperature)
    and (every point in curve { point.temperature != temperature or point.pace == pace })
    and every next in 1..curve.size {
      if curve[next - 1].temperature < temperature < curve[next].temperature {
        is_on_line(curve[next - 1], curve[next], temperature, pace)
      }
    }
}

spec fn is_on_line(colder: WarmthPoint, warmer: WarmthPoint, temperature: Int, pace: Int) -> Bool {
  run = warmer.temperature - colder.temperature
  rise = (warmer.pace - colder.pace) * (temperature - colder.temperature)
  (pace - colder.pace) * run <= rise < (pace + 1 - colder.pace) * run
}

// Returns the pace, rounded down, or none if the curve doesn't span the temperature.
pub fn pace_at(curve: [WarmthPoint], temperature: Celsius) -> Pace? {
  claim if gets_warmer(curve) { (result is not none) == spans(curve, temperature) }
  claim if gets_warmer(curve) and result is some(pace) { is_pace_at(curve, temperature, pace) }

  // No other pace meets that definition.
  claim every pace: Pace {
    if is_pace_at(curve, temperature, pace) { result == pace }
  }

  next = try curve.find_where(point => point.temperature >= temperature)
  warmer = curve[next]
  if warmer.temperature == temperature { return warmer.pace }

  colder = try curve.get(next - 1)
  weighted = colder.pace * (warmer.temperature - temperature)
    + warmer.pace * (temperature - colder.temperature)
  weighted / (warmer.temperature - colder.temperature)
}

// Returns the first whole second after mixing at which the concrete has set.
pub fn Mix.seconds_to_set(self, pace: Pace) -> Int {
  claim (result - 1) * pace < @sets_after * normal_pace <= result * pace

  (@sets_after * normal_pace).ceil_div(pace)
}

// Returns the last whole second after mixing at which the concrete is workable.
pub fn Mix.seconds_workable(self, pace: Pace) -> Int {
  claim result * pace <= @workable_for * normal_pace < (result + 1) * pace

  @workable_for * normal_pace / pace
}
