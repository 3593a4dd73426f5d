// Why an order falls short, and which tie it names.

import ../pour { Order, Plan }
import ../src/job { Job, Tie }
import ../src/samples { low_job, plain_job, plain_supply, truckload, two_truck_supply }
import ../src/schedule { Pause }
import ../src/supply { Supply, latest_closing }
import ../src/units { liter }
import ./answers { listed, timetable }

test "nothing is ordered if one step would be too old, whatever the ties and the closing time" {
  supply = Supply { ..plain_supply, drive: 5311, closes_at: each(0, 36_000) }
  order = Order(low_job(each(0, 50_000)), supply)
  expect order.loads().is_empty() and order.ending() == :too_old
}

test "an order halts if a tie can never take one more step" {
  order = Order(low_job(10_000, reach: 150), plain_supply)
  expect listed(order) == [(750, 7, 0, :plant)]
  expect order.ending() == :halted(0) and order.plan().unfilled() == 1250 * liter
}

test "a tie halts the order if its pause leaves one step too old, or if it stops a later layer" {
  var job = low_job(each(20_000, 3125))
  job.crew.max_layer_depth = 500
  job.ties.reverse()

  supply = Supply { ..plain_supply, drive: 4200, step: 2000 * liter, truck_volume: 2000 * liter }
  order = Order(job, supply)
  expect order.loads().is_empty() and order.ending() == :halted(1)
}

test "if one step pauses for several ties and then gets too old, the last pause's tie is named" {
  var job = Job { ..plain_job(90_000, []), mixes: low_job(0).mixes }
  job.mixes[0].workable_for = 4000
  job.ties[0].capacity = 30_000
  job.ties[1].capacity = 15_000

  plan = Plan(Job { ..job, deliveries: [truckload(7, 4000, 0)] })
  expect plan.pauses().map(pause => pause.tie) == [0, 1] and plan.leftovers()[0].reason == :too_old

  supply = Supply { ..plain_supply, drive: 0, step: 4000 * liter, truck_volume: 4000 * liter }
  expect Order(job, supply).ending() == :halted(1)

  job.ties.swap(0, 1)
  expect Order(job, supply).ending() == :halted(0)
}

test "a halt names the tie that no wait would satisfy, even if the plant has closed too" {
  var job = low_job(12_500, [truckload(1, 1000, 0)])
  job.ties[1].capacity = 0
  expect Order(job, Supply { ..plain_supply, closes_at: each(0, 120) }).ending() == :halted(1)
}

test "a delivery at the end of the clock leaves the plant closed, or the truck never back" {
  last_second = 100_000_000_000
  mixed_at = each(0, last_second)
  var job = low_job(50_000, [truckload(7, 1, mixed_at, arrives_at: last_second)])

  supply = Supply { ..plain_supply, trucks: [7], closes_at: latest_closing }
  order = Order(job, supply)
  expect order.loads().is_empty() and order.ending() == :closed

  job.deliveries[0].volume = 0
  expect Order(job, supply).ending() == :complete
}

test "a halted order's plan is out of concrete, and smaller trucks may fill its wall" {
  job = low_job(10_000, reach: 150, changeover: 300)
  order = Order(job, two_truck_supply)
  expect timetable(order) == [(750, 0)] and order.ending() == :halted(0)
  expect order.plan().ending() == :out_of_concrete and order.plan().unfilled() == 1250 * liter

  smaller = Order(job, Supply { ..two_truck_supply, truck_volume: 500 * liter })
  expect timetable(smaller) == [(500, 0), (250, 480), (500, 3090), (500, 4552), (250, 6381)]
  expect smaller.ending() == :complete
}

test "an earlier delivery's pause has no say in why one step can't go in" {
  var job = low_job(30_000, [truckload(7, 2000, 0, arrives_at: 600)], changeover: 300)
  job.sections[0].top = 4000
  job.ties[1].capacity = 90_000
  job.ties.push(Tie { bottom: 2000, top: 4000, width: 1000, capacity: 15_000 })
  expect Plan(job).pauses() == [Pause { before_layer: 1, from: 960, until: 1680, tie: 0 }]

  supply = Supply { ..two_truck_supply, step: 2000 * liter, truck_volume: 2000 * liter }
  halted = Order(job, Supply { ..supply, drive: 4680 })
  expect halted.loads().is_empty() and halted.ending() == :halted(2)

  too_old = Order(job, Supply { ..supply, drive: 4681 })
  expect too_old.loads().is_empty() and too_old.ending() == :too_old
}
