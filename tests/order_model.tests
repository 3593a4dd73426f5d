// Compares orders with a slow model, which tries every size at every second on the model of a pour.

import random
import ../pour { Order, Plan }
import ../src/dispatch { Constraint }
import ../src/job { Delivery, Job }
import ../src/mix { StiffeningPoint }
import ../src/ordering { OrderEnding }
import ../src/supply { Supply }
import ../src/timing { Load }
import ./model { Changeover, Lift, Site, overloaded, poured, random_job }

// Every random mix has stopped stiffening after so many seconds.
const longest_rest = 400

type Book { supply: Supply, site: Site, trips: List<Trip> = [], loads: List<Load> = [] }

type Trip { truck: Int, mixed: Int, back: Int }

fn Book.send(edit self, truck: Delivery) {
  leftover = @site.unload(truck)
  @site.leftovers.push(leftover)
  if truck.volume == 0 { return }

  leaves = max(truck.arrives_at, @site.lifts.last()?.rests_from else Int.min_value())
  @trips.push(Trip {
    truck: truck.truck,
    mixed: truck.mixed_at,
    back: leaves + @supply.return_trip,
  })
}

fn Book.trucks_back(self, now: Int) -> List<Int> {
  @supply.trucks.filter(truck => @trips.all(trip => trip.truck != truck or trip.back <= now))
}

// Returns what keeps a load from being mixed now, if the plant never closes.
fn Book.obstacle(self, first_top: Int, now: Int) -> Constraint? {
  start = now + @supply.drive
  if @site.lifts.any(lift => lift.rests_from + @site.job.crew.changeover > start) { return :pump }
  if @trucks_back(now).is_empty() { return :truck }
  if now < @supply.opens_at or @trips.any(trip => now < trip.mixed + @supply.gap) { return :plant }

  // As a lift starts, only its mix and its height bear on the ties.
  first = Lift {
    mix: @supply.mix,
    pace: 1,
    sets: 0,
    volume: 0,
    top: first_top,
    start,
    rests_from: start,
  }

  :tie(try overloaded(@site.job, @site.with_lift(first), start))
}

fn Book.delivery(self, volume: Int, truck: Int, now: Int) -> Delivery {
  Delivery {
    truck,
    mix: @supply.mix,
    volume,
    temperature: @supply.temperature,
    mixed_at: now,
    arrives_at: now + @supply.drive,
  }
}

// Returns a load at its own time, or fails with a tie that never lets it start.
fn Book.timed(self, volume: Int) -> Load fails OrderEnding {
  (_, top) = @site.next_lift(volume)
  var now = @supply.opens_at - 1, held_by = Constraint.plant, waited = 0
  while @obstacle(top, now) is some(obstacle) {
    if obstacle is :tie(tie) {
      if waited == longest_rest { fail :halted(tie) }
      waited += 1
    }

    (now, held_by) = (now + 1, obstacle)
  }

  Load { delivery: @delivery(volume, @trucks_back(now)[0], now), held_by }
}

type Choice { load: Load, leaves_seam: Bool }

// Returns each size that could be ordered next, from the smallest up.
fn Book.choices(self, closes_at: Int) -> List<Choice> {
  var choices = List<Choice>(), volume = @supply.step
  while volume <= @supply.truck_volume and volume - @supply.step < @site.unfilled() {
    load = @timed(volume) catch _ {
      volume += @supply.step
      continue
    }

    var site = copy @site
    goes_in = site.unload(load.delivery).volume == 0 or site.unfilled() == 0
    if goes_in and load.delivery.mixed_at <= closes_at {
      choices.push(Choice { load, leaves_seam: site.seams != @site.seams })
    }

    volume += @supply.step
  }

  choices
}

fn Book.next_load(self, closes_at: Int) -> Load? {
  choices = @choices(closes_at)
  choices.last_where(choice => not choice.leaves_seam)?.load else choices.last()?.load
}

fn Book.ending(self) -> OrderEnding {
  if @site.unfilled() == 0 { return :complete }
  if @next_load(Int.max_value()) is not none { return :closed }

  var strong = copy @site
  for edit tie in strong.job.ties { tie.capacity = Int.max_value() }
  pump_free = (@site.lifts.last()?.rests_from else 0) + @site.job.crew.changeover
  if strong.unload(@delivery(@supply.step, 0, pump_free)).reason is :too_old { return :too_old }

  load = @timed(@supply.step) catch halt { return halt }
  var site = copy @site
  if site.unload(load.delivery).reason is :would_overload(tie) { return :halted(tie) }
  :halted(site.pauses[site.pauses.size - 1].tie)
}

fn Book.new(job: Job, supply: Supply) -> Book {
  var book = Book { supply, site: Site { job } }
  for truck in job.deliveries { book.send(truck) }
  book
}

fn booked(job: Job, supply: Supply) -> Book {
  var book = Book(job, supply)
  while book.next_load(supply.closes_at) is some(load) {
    book.loads.push(load)
    book.send(load.delivery)
  }

  book
}

// One of the model's random jobs with its first few deliveries, and a supply to match.
fn random_request(seed: u64, changeover: Int = 0) -> (Job, Supply) {
  var dice = random.new(~seed), job = random_job(seed, changeover)
  job.deliveries.truncate(dice.below(2) * dice.below(5))

  var trucks: List<Int> = [0, 1, 2, 3, 4]
  dice.shuffle(edit trucks)
  trucks.truncate(1 + dice.below(5))

  (step, opens_at) =
    (100 + dice.below(2) * dice.below(2500) + dice.below(300), dice.below(100) - 70)
  supply = Supply {
    mix: dice.below(2),
    temperature: dice.below(41),
    trucks,
    truck_volume: step + dice.below(9 * step),
    step,
    drive: dice.below(40),
    return_trip: dice.below(40),
    opens_at,
    closes_at: opens_at + dice.below(600),
    gap: dice.below(3) * dice.below(12),
  }

  (job, supply)
}

// A random request whose mixes stiffen steadily until well after they've set, so that a wait for
// the ties often leaves a seam.
fn seam_prone_request(seed: u64, changeover: Int = 0) -> (Job, Supply) {
  var (job, supply) = random_request(seed, changeover)
  for edit mix in job.mixes { mix.stiffening = [StiffeningPoint { age: 150, share: 0 }] }
  job.crew.vibrator_reach = 0
  (job, Supply { ..supply, drive: supply.drive / 4, closes_at: supply.closes_at + 300 })
}

// Returns what could have been ordered in place of each of an order's loads.
fn choices_for(order: Order, job: Job, supply: Supply) -> List<List<Choice>> {
  var book = Book(job, supply), choices = List<List<Choice>>()
  for load in order.loads() {
    choices.push(book.choices(supply.closes_at))
    book.send(load.delivery)
  }

  choices
}

test "no load leaves a seam if another size could have been ordered without one" (
  seed: u64,
  changeover: Changeover,
) {
  (job, supply) = seam_prone_request(seed, each(0, changeover))
  order = Order(job, supply)
  (plan, choices) = (order.plan(), choices_for(order, job, supply))
  for seam in plan.seams() {
    in_its_place = choices.get(plan.layers()[seam.upper_layer].delivery - job.deliveries.size)
    expect (in_its_place else []).all(choice => choice.leaves_seam)
  }
}

test "the seam-prone orders have the model's loads, and often avoid a seam, or can't" {
  var avoided = 0, unavoidable = 0
  for seed in 0..300 {
    (job, supply) = seam_prone_request(u64(seed), seed % 3)
    (order, book) = (Order(job, supply), booked(job, supply))
    expect order.loads() == book.loads and order.ending() == book.ending()

    for choices in choices_for(order, job, supply) {
      if choices.all(choice => choice.leaves_seam) {
        unavoidable += 1
      } else if choices[choices.size - 1].leaves_seam {
        avoided += 1
      }
    }
  }

  expect avoided >= 10 and unavoidable >= 10
}

test "an order has the model's loads and ending" (seed: u64, changeover: Changeover) {
  (job, supply) = random_request(seed, each(0, changeover))
  (order, book) = (Order(job, supply), booked(job, supply))
  expect order.loads() == book.loads
  expect order.ending() == book.ending()
}

test "planned as ordinary deliveries, loads give the order's plan, start on arrival and go in" (
  seed: u64,
  changeover: Changeover,
) {
  (job, supply) = random_request(seed, each(0, changeover))
  order = Order(job, supply)
  whole = Job { ..job, deliveries: job.deliveries + order.loads().map(load => load.delivery) }
  plan = Plan(whole)
  expect order.plan() == plan
  expect (order.ending() is :complete) == (poured(whole).unfilled() == 0)

  for at in job.deliveries.size..whole.deliveries.size {
    first = plan.layers().first_where(layer => layer.delivery == at)
    expect first?.starts_at == whole.deliveries[at].arrives_at

    left = plan.leftovers()[at].volume
    expect left == 0 or (left < supply.step and plan.unfilled() == 0)
  }
}

test "deliveries with no concrete make no difference to an order's loads or its ending" (
  seed: u64,
  changeover: Changeover,
) {
  var (job, supply) = random_request(seed, each(0, changeover))
  job.deliveries.retain(truck => truck.volume > 0)
  order = Order(job, supply)

  var dice = random.new(seed)
  for _ in 0..3 {
    mixed_at = dice.below(800) - 100
    canceled = Delivery {
      truck: dice.below(6),
      mix: dice.below(2),
      volume: 0,
      temperature: dice.below(41),
      mixed_at,
      arrives_at: mixed_at + dice.below(200),
    }

    job.deliveries.insert(dice.below(job.deliveries.size + 1), canceled)
    other = Order(job, supply)
    expect other.loads() == order.loads() and other.ending() == order.ending()
  }
}

fn random_order(seed: Int) -> Order {
  (job, supply) = random_request(u64(seed))
  Order(job, supply)
}

test "the random orders often reach each outcome" {
  orders = List.filled_by(300, random_order)
  expect orders.count(order => order.ending() is :complete) >= 10
  expect orders.count(order => order.ending() is :closed) >= 10
  expect orders.count(order => order.ending() is :too_old) >= 10
  expect orders.count(order => order.ending() is :halted(_)) >= 10
  expect orders.count(order => order.plan().pauses().size > 0) >= 10
  expect orders.count(order => order.loads().any(load => load.held_by is :pump)) >= 10
  expect orders.count(order => order.loads().any(load => load.held_by is :truck)) >= 10
  expect orders.count(order => order.loads().any(load => load.held_by is :plant)) >= 10
  expect orders.count(order => order.loads().any(load => load.held_by is :tie(_))) >= 10
}
