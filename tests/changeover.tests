// The time that it takes to change trucks, in plans that are worked out by hand.

import ../pour { Plan }
import ../src/job { Delivery, Job }
import ../src/layer { Seam }
import ../src/samples { low_job, plain_job, truckload }
import ../src/schedule { Leftover, Pause }
import ../src/units { liter }

// Two trucks arrive together, each with one layer, which takes 6 minutes to pump.
fn two_load_job(capacity: Int = 50_000, changeover: Int = 300) -> Job {
  loads = [truckload(7, 1000, 0, arrives_at: 600), truckload(8, 1000, 0, arrives_at: 600)]
  low_job(capacity, loads, changeover: changeover)
}

fn starts(plan: Plan) -> List<Int> { plan.layers().map(each => each.starts_at) }

fn is_uneventful(plan: Plan) -> Bool {
  plan.ending() == :full and plan.pauses().is_empty() and plan.seams().is_empty()
}

test "the next truck starts after the changeover, and the layer below stiffens meanwhile" {
  plan = Plan(two_load_job())
  expect plan.layers().map(each => (each.starts_at, each.ends_at)) == [(600, 960), (1260, 1620)]
  expect plan.peaks().map(peak => peak.load) == [34_388, 12_500] and is_uneventful(plan)
}

test "a changeover that's left out is 0, and then the next truck starts at once" {
  expect plain_job(0, []).crew.changeover == 0

  plan = Plan(two_load_job(changeover: 0))
  expect plan.layers().map(each => (each.starts_at, each.ends_at)) == [(600, 960), (960, 1320)]
  expect plan.peaks()[0].load == 37_500 and is_uneventful(plan)
}

test "the changeover runs whether or not the next truck has arrived" {
  for (arrival, start) in [(1100, 1260), (1260, 1260), (1261, 1261)] {
    var job = two_load_job()
    job.deliveries[1].arrives_at = arrival
    expect starts(Plan(job)) == [600, start] and is_uneventful(Plan(job))
  }
}

test "there's no changeover between the layers of one delivery" {
  var job = two_load_job()
  job.crew.max_layer_depth = 500
  expect starts(Plan(job)) == [600, 780, 1260, 1440] and is_uneventful(Plan(job))
}

test "it goes by the delivery, and not by the truck's number" {
  var job = two_load_job()
  job.deliveries[1].truck = 7
  expect starts(Plan(job)) == [600, 1260] and is_uneventful(Plan(job))
}

test "a delivery that places nothing adds none, even if it's the first" {
  empty = truckload(9, 0, 0, arrives_at: 600)
  too_old = truckload(9, 1000, -5400, arrives_at: 600)
  var job = two_load_job()
  job.deliveries.insert(each(0, 1), each(empty, too_old))
  expect starts(Plan(job)) == [600, 1260] and is_uneventful(Plan(job))
}

test "a pause begins when the changeover is over, and only if a tie needs longer" {
  for (changeover, from) in [(300, 1260), (719, 1679)] {
    plan = Plan(two_load_job(30_000, changeover))
    expect plan.pauses() == [Pause { before_layer: 1, from, until: 1680, tie: 0 }]
    expect starts(plan) == [600, 1680] and plan.ending() == :full and plan.seams().is_empty()
  }

  plan = Plan(two_load_job(30_000, 720))
  expect starts(plan) == [600, 1680] and is_uneventful(plan)
}

test "a pause begins when the truck is there, if that's after the changeover" {
  var job = two_load_job(30_000)
  job.deliveries[1].arrives_at = 1300
  expect Plan(job).pauses() == [Pause { before_layer: 1, from: 1300, until: 1680, tie: 0 }]
}

test "the layer below may set during the changeover" {
  var job = two_load_job()
  job.mixes[0].sets_after = 5660
  for edit delivery in job.deliveries { delivery.arrives_at = 5000 }
  job.deliveries[1].mixed_at = 4000

  plan = Plan(job)
  expect starts(plan) == [5000, 5660] and plan.ending() == :full and plan.pauses().is_empty()
  expect plan.seams() == [Seam { upper_layer: 1, height: 1000, set_at: 5660, covered_at: 5660 }]

  job.crew.changeover = 299
  expect starts(Plan(job)) == [5000, 5659] and is_uneventful(Plan(job))
}

test "the vibrator isn't running during the changeover" {
  var job = two_load_job()
  job.crew.vibrator_reach = 150

  plan = Plan(job)
  expect plan.loads_at(1259)[0] == 11_463 and plan.loads_at(1260)[0] == 37_500
}

test "a load that can't outlast the changeover goes back as too old, and no tie is blamed" {
  expect starts(Plan(two_load_job(changeover: 4080))) == [600, 5040]

  plan = Plan(two_load_job(each(12_500, 50_000), each(4081, 100_000_000)))
  expect plan.leftovers()[1] == Leftover { volume: 1000 * liter, reason: :too_old }
  expect plan.ending() == :sent_back(1) and plan.pauses().is_empty()
}

test "a late truck wastes a load that's waiting on site, unless it's moved down the list" {
  var job = two_load_job()
  job.deliveries[0] = truckload(7, 1000, 5000, arrives_at: 5600)

  plan = Plan(job)
  expect plan.leftovers()[1] == Leftover { volume: 1000 * liter, reason: :too_old }
  expect plan.ending() == :sent_back(1)

  job.deliveries.swap(0, 1)
  expect starts(Plan(job)) == [600, 5600] and is_uneventful(Plan(job))
}
