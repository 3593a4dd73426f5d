// How a plan ends. It only says that the concrete ran out if too little was ordered.

import ../pour { Plan }
import ../src/job { Delivery }
import ../src/samples { hour, low_job, plain_job, truckload }
import ../src/schedule { Leftover, Pause }
import ../src/units { liter }

test "a plan says how it ends, and how much room is left" {
  full = Plan(plain_job(90_000, [truckload(1, 5000, 0)]))
  expect full.ending() == :full and full.unfilled() == 0

  short = Plan(plain_job(90_000, [truckload(1, 3999, 0)]))
  expect short.ending() == :out_of_concrete and short.unfilled() == liter

  halted = Plan(plain_job(12_500, [truckload(1, 4000, 0)]))
  expect halted.ending() == :halted(0) and halted.unfilled() == 2000 * liter
}

test "a halt stands until a later truck places a layer" {
  first = truckload(1, 4000, 0)
  expect Plan(plain_job(12_500, [first, truckload(2, 1000, -hour)])).ending() == :halted(0)
  expect Plan(plain_job(12_500, [first, truckload(2, 1000, 9 * hour)])).ending() == :sent_back(0)
}

test "a pause that leaves the rest of a truckload too old isn't a halt" {
  delivery = truckload(1, 3000, 0, arrives_at: 2 * hour)
  plan = Plan(plain_job(30_000, [delivery]))
  expect plan.pauses().size == 1 and plan.ending() == :out_of_concrete
  expect plan.leftovers() == [Leftover { volume: 1000 * liter, reason: :too_old }]
}

test "just enough is ordered, and a load arrives too old" {
  trucks = [truckload(7, 1000, 0), truckload(9, 1000, 0, arrives_at: 6000)]
  plan = Plan(low_job(40_000, trucks, reach: 150))
  expect plan.leftovers()[1] == Leftover { volume: 1000 * liter, reason: :too_old }
  expect plan.ending() == :sent_back(1) and plan.unfilled() == 1000 * liter
}

test "a liter too little is ordered, and a load arrives too old" {
  trucks = [truckload(7, 999, 0), truckload(9, 1000, 0, arrives_at: 6000)]
  plan = Plan(low_job(40_000, trucks, reach: 150))
  expect plan.leftovers()[1] == Leftover { volume: 1000 * liter, reason: :too_old }
  expect plan.ending() == :out_of_concrete and plan.unfilled() == 1001 * liter
}

test "a load goes back for a tie's sake, and a smaller one is placed after it" {
  trucks = [truckload(7, 1000, 0), truckload(8, 1000, 1000), truckload(9, 500, 2000)]
  plan = Plan(low_job(30_000, trucks, reach: 150))
  expect plan.leftovers()[1] == Leftover { volume: 1000 * liter, reason: :would_overload(0) }
  expect plan.layers().map(each => (each.delivery, each.starts_at, each.ends_at))
    == [(0, 0, 360), (2, 2000, 2180)]
  expect plan.ending() == :sent_back(1) and plan.unfilled() == 500 * liter
}

test "a pause leaves the rest of the only load too old" {
  var job = low_job(20_000, [truckload(7, 2000, 0, arrives_at: 4200)])
  job.crew.max_layer_depth = 500

  plan = Plan(job)
  expect plan.layers().map(each => each.starts_at) == [4200, 4380, 5169]
  expect plan.pauses() == [Pause { before_layer: 2, from: 4560, until: 5169, tie: 0 }]
  expect plan.leftovers() == [Leftover { volume: 500 * liter, reason: :too_old }]
  expect plan.ending() == :sent_back(0)
}

test "the first delivery to take concrete back is named, and an empty truck takes none" {
  trucks = [
    truckload(7, 0, 0, arrives_at: 6000),
    truckload(8, 1, 0, arrives_at: 6000),
    truckload(9, 2000, 0, arrives_at: 6000),
  ]
  expect Plan(low_job(40_000, trucks, reach: 150)).ending() == :sent_back(1)
}

test "a halt comes first, however much was ordered" {
  expect Plan(low_job(12_499, [truckload(7, each(1000, 2000), 0)], reach: 150)).ending()
    == :halted(0)
}

test "an order may be empty, a cubic millimeter short, or too large to add up in 64 bits" {
  expect Plan(low_job(40_000, reach: 150)).ending() == :out_of_concrete

  short = Delivery { ..truckload(7, 0, 0, arrives_at: 6000), volume: 2000 * liter - 1 }
  expect Plan(low_job(40_000, [short], reach: 150)).ending() == :out_of_concrete

  huge = Delivery { ..short, volume: Int.max_value() }
  expect Plan(low_job(40_000, [huge, huge, huge], reach: 150)).ending() == :sent_back(0)
}
