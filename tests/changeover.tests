// The time that it takes to change trucks, in plans and then in orders.

import ../pour { Order, Plan }
import ../src/job { Job }
import ../src/layer { Seam }
import ../src/samples { low_job, plain_job, plain_supply, truckload }
import ../src/schedule { Leftover, Pause }
import ../src/supply { Supply }
import ../src/units { liter }
import ./answers { is_uneventful, listed, starts }

// Two trucks arrive together, each with one layer, which takes 6 minutes to pump.
fn two_load_job(capacity: Int = 50_000, changeover: Int = 300) -> Job {
  loads = [truckload(7, 1000, 0, arrives_at: 600), truckload(8, 1000, 0, arrives_at: 600)]
  low_job(capacity, loads, changeover: changeover)
}

test "the next truck starts after the changeover, and the layer below stiffens meanwhile" {
  plan = Plan(two_load_job())
  expect plan.layers().map(each => (each.starts_at, each.ends_at)) == [(600, 960), (1260, 1620)]
  expect plan.peaks().map(peak => peak.load) == [34_388, 12_500] and is_uneventful(plan)
}

test "a changeover that's left out is 0, and then the next truck starts at once" {
  expect plain_job(0, []).crew.changeover == 0

  plan = Plan(two_load_job(changeover: 0))
  expect plan.layers().map(each => (each.starts_at, each.ends_at)) == [(600, 960), (960, 1320)]
  expect plan.peaks()[0].load == 37_500 and is_uneventful(plan)
}

test "the changeover runs whether or not the next truck has arrived" {
  for (arrival, start) in [(1100, 1260), (1260, 1260), (1261, 1261)] {
    var job = two_load_job()
    job.deliveries[1].arrives_at = arrival
    expect starts(Plan(job)) == [600, start] and is_uneventful(Plan(job))
  }
}

test "there's no changeover between the layers of one delivery" {
  var job = two_load_job()
  job.crew.max_layer_depth = 500
  expect starts(Plan(job)) == [600, 780, 1260, 1440] and is_uneventful(Plan(job))
}

test "it goes by the delivery, and not by the truck's number" {
  var job = two_load_job()
  job.deliveries[1].truck = 7
  expect starts(Plan(job)) == [600, 1260] and is_uneventful(Plan(job))
}

test "a delivery that places nothing adds none, even if it's the first" {
  empty = truckload(9, 0, 0, arrives_at: 600)
  too_old = truckload(9, 1000, -5400, arrives_at: 600)
  var job = two_load_job()
  job.deliveries.insert(each(0, 1), each(empty, too_old))
  expect starts(Plan(job)) == [600, 1260] and is_uneventful(Plan(job))
}

test "a pause begins when the changeover is over, and only if a tie needs longer" {
  for (changeover, from) in [(300, 1260), (719, 1679)] {
    plan = Plan(two_load_job(30_000, changeover))
    expect plan.pauses() == [Pause { before_layer: 1, from, until: 1680, tie: 0 }]
    expect starts(plan) == [600, 1680] and plan.ending() == :full and plan.seams().is_empty()
  }

  plan = Plan(two_load_job(30_000, 720))
  expect starts(plan) == [600, 1680] and is_uneventful(plan)
}

test "a pause begins when the truck is there, if that's after the changeover" {
  var job = two_load_job(30_000)
  job.deliveries[1].arrives_at = 1300
  expect Plan(job).pauses() == [Pause { before_layer: 1, from: 1300, until: 1680, tie: 0 }]
}

test "the layer below may set during the changeover" {
  var job = two_load_job()
  job.mixes[0].sets_after = 5660
  for edit delivery in job.deliveries { delivery.arrives_at = 5000 }
  job.deliveries[1].mixed_at = 4000

  plan = Plan(job)
  expect starts(plan) == [5000, 5660] and plan.ending() == :full and plan.pauses().is_empty()
  expect plan.seams() == [Seam { upper_layer: 1, height: 1000, set_at: 5660, covered_at: 5660 }]

  job.crew.changeover = 299
  expect starts(Plan(job)) == [5000, 5659] and is_uneventful(Plan(job))
}

test "the vibrator isn't running during the changeover" {
  var job = two_load_job()
  job.crew.vibrator_reach = 150

  plan = Plan(job)
  expect plan.loads_at(1259)[0] == 11_463 and plan.loads_at(1260)[0] == 37_500
}

test "a load that can't outlast the changeover goes back as too old, and no tie is blamed" {
  expect starts(Plan(two_load_job(changeover: 4080))) == [600, 5040]

  plan = Plan(two_load_job(each(12_500, 50_000), each(4081, 100_000_000)))
  expect plan.leftovers()[1] == Leftover { volume: 1000 * liter, reason: :too_old }
  expect plan.ending() == :sent_back(1) and plan.pauses().is_empty()
}

test "a load is mixed to arrive as the changeover ends, however long that is" {
  changeover = each(1, 300, 20_000)
  order = Order(low_job(50_000, changeover: changeover), plain_supply)
  truck = if changeover < 1500 { 8 } else { 7 }
  expect listed(order) == [(1000, 7, 0, :plant), (1000, truck, 360 + changeover, :pump)]
  expect order.plan().layers().map(each => each.starts_at) == [600, 960 + changeover]
  expect order.ending() == :complete and order.plan().pauses().is_empty()
}

test "a tie only holds a load back if it needs longer than the changeover" {
  expect listed(Order(low_job(30_000, changeover: 719), plain_supply))[1]
    == (1000, 8, 1080, :tie(0))
  expect listed(Order(low_job(30_000, changeover: 720), plain_supply))[1] == (1000, 8, 1080, :pump)
}

test "a truck drives back during the changeover, and needs one before its own next load" {
  supply = Supply { ..plain_supply, trucks: [7] }
  expect listed(Order(low_job(50_000, changeover: 1499), supply))[1] == (1000, 7, 1860, :truck)
  expect listed(Order(low_job(50_000, changeover: 1501), supply))[1] == (1000, 7, 1861, :pump)
}

test "an order is closed if the changeover holds a load up past closing time" {
  job = low_job(50_000, changeover: 300)
  expect Order(job, Supply { ..plain_supply, closes_at: 660 }).ending() == :complete

  order = Order(job, Supply { ..plain_supply, closes_at: 659 })
  expect listed(order) == [(1000, 7, 0, :plant)] and order.ending() == :closed
}
