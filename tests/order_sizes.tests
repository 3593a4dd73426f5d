// How large each load of an order is.

import ../pour { Order }
import ../src/job { Tie }
import ../src/samples { low_job, plain_supply, truckload }
import ../src/schedule { Leftover, Pause }
import ../src/supply { Supply }
import ../src/units { liter }
import ./answers { listed }

test "the last load is the fewest steps that fill the form" {
  order = Order(low_job(50_000), Supply { ..plain_supply, step: 300 * liter })
  expect listed(order) == [(900, 7, 0, :plant), (900, 8, 324, :pump), (300, 9, 648, :pump)]
  expect order.ending() == :complete and order.plan().ending() == :full
  expect order.plan().layers().last()?.ends_at == 1320
  expect order.plan().leftovers()[2] == Leftover { volume: 100 * liter, reason: :form_full }
}

test "a smaller load is ordered if the plant closes too soon for a full one" {
  order = Order(low_job(30_000), Supply { ..plain_supply, closes_at: 700 })
  expect listed(order) == [(1000, 7, 0, :plant), (750, 8, 504, :tie(0))]
  expect order.ending() == :closed and order.plan().unfilled() == 250 * liter
}

test "a smaller load is ordered if the vibrator leaves no safe time for a full one" {
  order = Order(low_job(30_000, reach: 150), plain_supply)
  expect listed(order) == [(1000, 7, 0, :plant), (500, 8, 360, :pump), (500, 9, 1260, :tie(0))]
  expect order.ending() == :complete
}

test "after a long drive, a load is only what can be pumped in time" {
  order = Order(low_job(50_000), Supply { ..plain_supply, drive: 5220, trucks: [7, 8, 9, 10] })
  expect listed(order)
    == [(500, 7, 0, :plant), (500, 8, 180, :pump), (500, 9, 360, :pump), (500, 10, 540, :pump)]
  expect order.ending() == :complete
}

test "a load may pause between its layers" {
  var job = low_job(20_000)
  job.crew.max_layer_depth = 500

  order = Order(job, Supply { ..plain_supply, drive: 4200, truck_volume: 2000 * liter })
  expect listed(order) == [(1500, 7, 0, :plant), (500, 8, 1937, :tie(0))]
  expect order.plan().pauses() == [Pause { before_layer: 2, from: 4560, until: 5169, tie: 0 }]
  expect order.ending() == :complete
}

test "a larger load may go in where a smaller one can't, and then the order is only closed" {
  // One step is too deep a layer for tie 1, and two steps are split into thinner ones.
  var job = low_job(50_000)
  job.sections[0].top = 3000
  job.ties[1] = Tie { ..job.ties[1], top: 3000, capacity: 10_000 }
  job.deliveries = [truckload(1, 1000, 0)]
  job.crew.max_layer_depth = 900
  job.mixes[0].stiffening[0].age = 60

  supply = Supply { ..plain_supply, step: 900 * liter, truck_volume: 2700 * liter }
  expect listed(Order(job, supply)) == [(2700, 7, 120, :plant)]
  expect Order(job, Supply { ..supply, closes_at: 119 }).ending() == :closed
  expect Order(job, Supply { ..supply, truck_volume: 1800 * liter }).ending() == :halted(1)
}
