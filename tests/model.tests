// Compares the library with a slow model, which works a millimeter and a second at a time and calls
// none of the library's code.

import random
import ../pour { Ending, Plan }
import ../src/form { Section }
import ../src/job { Crew, Delivery, Job, Tie }
import ../src/layer { Layer }
import ../src/mix { Mix, StiffeningPoint, WarmthPoint }
import ../src/peak { Peak }
import ../src/schedule { Departure, Leftover, Pause }

pub data Lift {
  mix: Size,
  pace: Int,
  sets: Int,
  volume: Int,
  top: Int,
  start: Int,
  rests_from: Int,
}

pub data Site {
  job: Job,
  lifts: List<Lift> = [],
  // The lifts as they were after each was added.
  history: List<List<Lift>> = [],
  pauses: List<Pause> = [],
  seams: List<Int> = [],
  leftovers: List<Leftover> = [],
  // The tie that a truck was last sent away for, unless a lift has been added since.
  halted_by: Size? = none,
  // The truck that's being unloaded has placed a lift, so it's already at the pump.
  is_backed_up: Bool = false,
}

// Returns the volume of each millimeter of the form.
fn slices(job: Job) -> List<Int> {
  var volumes = List<Int>()
  for section in job.sections {
    while volumes.size < section.top { volumes.push(0) }
    for z in section.bottom..section.top { volumes[z] += section.length * section.thickness }
  }

  volumes
}

fn level(room: [Int], volume: Int) -> Int {
  var z = 0
  while room[..z].sum() < volume { z += 1 }
  z
}

// Reads a curve as an exact fraction.
fn read_curve(points: [(Int, Int)], x: Int) -> (Int, Int) {
  for at in 1..points.size {
    (x0, y0) = points[at - 1]
    (x1, y1) = points[at]
    if x0 <= x < x1 { return (y0 * (x1 - x0) + (y1 - y0) * (x - x0), x1 - x0) }
  }

  (points[points.size - 1].1, 1)
}

fn loads(job: Job, lifts: [Lift], now: Int) -> List<Int> {
  var forces = List.filled(job.ties.size, 0), weight = 0
  for at, lift in reverse lifts {
    mix = job.mixes[lift.mix]
    var curve: List<(Int, Int)> = [(0, 1000)]
    for point in mix.stiffening { curve.push((point.age, point.share)) }
    (share, over) = read_curve(curve, max(now - lift.rests_from, 0) * lift.pace / 1000)

    for z in reverse (lifts.get(at - 1)?.top else 0)..lift.top {
      twice_pressure = (2 * weight + mix.unit_weight) * share.ceil_div(over)
      for which, tie in job.ties {
        if tie.bottom <= z < tie.top { forces[which] += twice_pressure * tie.width }
      }

      weight += mix.unit_weight
    }
  }

  forces.map(force => force.ceil_div(2_000_000_000_000))
}

pub fn overloaded(job: Job, lifts: [Lift], now: Int) -> Size? {
  trial = loads(job, lifts, now)
  List.filled_by(trial.size, tie => trial[tie] > job.ties[tie].capacity).find(true)
}

pub fn Site.with_lift(self, added: Lift) -> List<Lift> {
  tip = (@lifts.last()?.top else 0) - @job.crew.vibrator_reach
  var lifts = copy @lifts
  for at in reverse 0..lifts.size {
    if lifts[at].top <= tip { break }
    lifts[at].rests_from = added.rests_from
  }

  lifts.push(added)
  lifts
}

// Tries each second in turn, and returns why the truck leaves if none will do.
fn Site.add_lift(edit self, truck: Delivery, volume: Int, top: Int) -> Departure? {
  mix = @job.mixes[truck.mix]
  var warmth = List<(Int, Int)>()
  for point in mix.warmth { warmth.push((point.temperature, point.pace)) }
  (exact_pace, over) = read_curve(warmth, truck.temperature)
  pace = exact_pace / over

  var sets: Int = truck.mixed_at
  while (sets - truck.mixed_at) * pace < mix.sets_after * 1000 { sets += 1 }

  pumping = (volume * 3600).ceil_div(@job.crew.pump_rate * 1_000_000)
  changeover = if @is_backed_up { 0 } else { @job.crew.changeover }
  var ready: Int = truck.arrives_at
  while @lifts.last() is some(below) and ready - below.rests_from < changeover { ready += 1 }

  var start = ready, blocker: Size? = none
  while (start + pumping - truck.mixed_at) * pace <= mix.workable_for * 1000 {
    rests_from = start + pumping
    lifts = @with_lift(Lift { mix: truck.mix, pace, sets, volume, top, start, rests_from })
    if overloaded(@job, lifts, start) is some(tie) {
      (start, blocker) = (start + 1, tie)
      continue
    }

    if blocker is some(tie) {
      @pauses.push(Pause { before_layer: @lifts.size, from: ready, until: start, tie })
    }

    if @lifts.last() is some(below) and below.sets <= start { @seams.push(@lifts.size) }
    @history.push(lifts)
    @lifts = lifts
    @halted_by = none
    @is_backed_up = true
    return none
  }

  tie = blocker else return :too_old
  @halted_by = tie
  :would_overload(tie)
}

// Returns the volume and the top of the next lift from a truck that has so much left.
pub fn Site.next_lift(self, left: Int) -> (Int, Int) {
  (room, placed) = (slices(@job), @lifts.sum(lift => lift.volume))
  goal = min(placed + left, room.sum())
  rise = level(room, goal) - level(room, placed)
  var parts = 1
  while parts * @job.crew.max_layer_depth < rise { parts += 1 }

  top = level(room, placed) + rise.ceil_div(parts)
  (min(goal, room[..top].sum()) - placed, top)
}

pub fn Site.unload(edit self, truck: Delivery) -> Leftover {
  @is_backed_up = false
  var left = truck.volume
  loop {
    if left == 0 { return Leftover { volume: 0, reason: :emptied } }
    if @unfilled() == 0 { return Leftover { volume: left, reason: :form_full } }

    (volume, top) = @next_lift(left)
    if @add_lift(truck, volume, top) is some(reason) { return Leftover { volume: left, reason } }
    left -= volume
  }
}

pub fn Site.unfilled(self) -> Int { slices(@job).sum() - @lifts.sum(lift => lift.volume) }

fn Site.ending(self) -> Ending {
  if @unfilled() == 0 { return :full }
  if @halted_by is some(tie) { return :halted(tie) }
  if @job.deliveries.sum(truck => truck.volume) < slices(@job).sum() { return :out_of_concrete }

  var first = 0
  while @leftovers[first].volume == 0 { first += 1 }
  :sent_back(first)
}

pub fn poured(job: Job) -> Site {
  var site = Site { job }
  for truck in job.deliveries {
    leftover = site.unload(truck)
    site.leftovers.push(leftover)
  }

  site
}

fn random_mix(edit dice: random.Rng) -> Mix {
  var stiffening = List<StiffeningPoint>(), age = dice.below(10), share = 1000
  for _ in 0..dice.below(5) {
    fall = dice.below(share + 1)
    if age > 0 { share -= fall }
    stiffening.push(StiffeningPoint { age, share })
    age += 1 + dice.below(30)
  }

  workable_for = 20 + dice.below(60)
  Mix {
    unit_weight: 15_000 + dice.below(15_000),
    stiffening,
    warmth: [0, 17, 40].map(temperature => WarmthPoint {
      temperature,
      pace: 400 + dice.below(1600),
    }),
    workable_for,
    sets_after: workable_for + 1 + dice.below(20),
  }
}

// It's in scale with the random jobs. Each of them is tried with none too, since a changeover lets
// the concrete stiffen, and makes waits for the ties rarer.
pub type Changeover = Int where 1 <= it <= 40

// A wall a few centimeters tall, whose concrete sets in a minute or two.
pub fn random_job(seed: u64, changeover: Int = 0) -> Job {
  var dice = random.new(seed)
  (step, top) = (1 + dice.below(20), 21 + dice.below(40))
  bands = [(step, top), (0, step), (dice.below(10), 10 + dice.below(12))]

  var sections = List<Section>(), ties = List<Tie>(), deliveries = List<Delivery>()
  for (low, high) in bands {
    sections.push(Section { bottom: low, top: high, length: 1 + dice.below(30), thickness: 7 })
    capacity = (high - low) * (100 + dice.below(900))
    ties.push(Tie { bottom: low, top: high, width: 900_000 + dice.below(100_000), capacity })
  }

  for at in 0..dice.below(9) {
    mixed_at = at * 20 - dice.below(70)
    deliveries.push(Delivery {
      truck: dice.below(4),
      mix: dice.below(2),
      volume: dice.below(if dice.below(5) == 0 { 3 } else { 4000 }),
      temperature: dice.below(41),
      mixed_at,
      arrives_at: mixed_at + dice.below(15),
    })
  }

  crew = Crew {
    max_layer_depth: 1 + dice.below(15),
    pump_rate: 1 + dice.below(3),
    vibrator_reach: dice.below(3) * dice.below(12),
    changeover,
  }

  Job { sections, ties, mixes: [random_mix(edit dice), random_mix(edit dice)], deliveries, crew }
}

test "a plan has the model's layers, pauses, seams, leftovers and ending" (
  seed: u64,
  changeover: Changeover,
) {
  job = random_job(seed, each(0, changeover))
  (plan, site) = (Plan(job), poured(job))
  expect plan.layers().size == site.lifts.size
  for at, layer in plan.layers() {
    lift = site.lifts[at]
    expect layer.volume == lift.volume and layer.top == lift.top
    expect layer.starts_at == lift.start and layer.sets_at == lift.sets
    expect layer.ends_at == site.history[at][at].rests_from and layer.pace == lift.pace
    expect layer.top - layer.bottom <= job.crew.max_layer_depth
  }

  expect plan.pauses() == site.pauses
  expect plan.seams().map(seam => Int(seam.upper_layer)) == site.seams
  expect plan.leftovers() == site.leftovers
  expect plan.unfilled() == site.unfilled()
  expect plan.ending() == site.ending()
}

test "loads at every second and their peaks match the model's, within capacity" (
  seed: u64,
  changeover: Changeover,
) {
  job = random_job(seed, each(0, changeover))
  (plan, site) = (Plan(job), poured(job))
  var peaks = List.filled(job.ties.size, Peak { load: 0, layer: none })
  for now in -70..400 {
    lifts = site.history.last_where(each => each[each.size - 1].start <= now) else []
    expected = loads(job, lifts, now)
    expect plan.loads_at(now) == expected
    for tie, load in expected {
      if load > peaks[tie].load { peaks[tie] = Peak { load, layer: lifts.size - 1 } }
    }
  }

  expect plan.peaks() == peaks
  for tie, peak in peaks { expect peak.load <= job.ties[tie].capacity }
}

fn apart_from_sets(plan: Plan) -> List<Layer> {
  plan.layers().map(layer => Layer { ..layer, sets_at: 0 })
}

test "setting times change no load, pause or halt" (
  seed: u64,
  delays: [u8; 2],
  changeover: Changeover,
) {
  var job = random_job(seed, each(0, changeover))
  plan = Plan(job)
  for at, delay in delays {
    job.mixes[at].sets_after = job.mixes[at].workable_for + 1 + delay
  }

  other = Plan(job)
  expect apart_from_sets(other) == apart_from_sets(plan)
  expect other.pauses() == plan.pauses() and other.leftovers() == plan.leftovers()
  expect other.ending() == plan.ending() and other.peaks() == plan.peaks()
  for now in -70..400 { expect other.loads_at(now) == plan.loads_at(now) }
}

test "a truckload that's all used goes into the fewest layers, of equal depth" (seed: u64) {
  job = random_job(seed)
  plan = Plan(job)
  for at, leftover in plan.leftovers() {
    own = plan.layers().filter(layer => layer.delivery == at)
    if own.size < 2 or leftover.reason is :too_old | :would_overload(_) { continue }

    depths = own.map(layer => layer.top - layer.bottom)
    expect depths.sum() > (depths.size - 1) * job.crew.max_layer_depth
    expect depths.all(one => depths.all(other => one - other <= 1))
  }
}

// Some layer starts just as a changeover ends, or has a pause that does.
fn waits_to_change(job: Job, plan: Plan, then_pauses: Bool) -> Bool {
  for at in 1..plan.layers().size {
    (lower, upper) = (plan.layers()[at - 1], plan.layers()[at])
    pause = plan.pauses().first_where(each => each.before_layer == at)
    waited = (pause?.from else upper.starts_at) - lower.ends_at
    if 0 < waited == job.crew.changeover and (pause is not none) == then_pauses { return true }
  }

  false
}

test "the random jobs often wait for a changeover, and pause after one" {
  jobs = List.filled_by(1000, seed => random_job(u64(seed), 1 + seed % 10))
  expect jobs.count(job => waits_to_change(job, Plan(job), then_pauses: false)) >= 10
  expect jobs.count(job => waits_to_change(job, Plan(job), then_pauses: true)) >= 10
}

test "the random jobs often reach each outcome" {
  plans = List.filled_by(200, seed => Plan(random_job(u64(seed))))
  expect plans.count(plan => plan.pauses().size > 0) >= 10
  expect plans.count(plan => plan.seams().size > 0) >= 10
  expect plans.count(plan => plan.ending() is :full) >= 10
  expect plans.count(plan => plan.ending() is :halted(_)) >= 10
  expect plans.count(plan => plan.ending() is :out_of_concrete) >= 10
  expect plans.count(plan => plan.ending() is :sent_back(_)) >= 10
  expect plans.count(plan => plan.peaks().any(peak => peak.layer is none)) >= 10
  expect plans.count(plan => plan.leftovers().any(left => left.reason is :too_old)) >= 10
}
