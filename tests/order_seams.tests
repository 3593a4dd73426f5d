// How an order avoids a seam, and what it does if it can't.

import ../pour { Order }
import ../src/job { Delivery, Job }
import ../src/layer { Seam }
import ../src/samples { low_job, plain_supply, truckload, two_truck_supply }
import ../src/supply { Supply }
import ../src/units { liter }
import ./answers { is_seamless_and_complete, listed, seam_heights, timetable }

// Its ties are weak and its mix stiffens slowly, so a larger load has to wait much longer.
fn slow_to_stiffen(sets_after: Int = 14_400) -> Job {
  var job = low_job(8000, changeover: 300)
  job.mixes[0].stiffening[0].age = 18_000
  job.mixes[0].sets_after = sets_after
  job
}

test "a smaller load is ordered if waiting for a larger one would leave a seam" {
  order = Order(slow_to_stiffen(), two_truck_supply)
  expect listed(order) == [
    (750, 7, 0, :plant),
    (500, 7, 12_078, :tie(0)),
    (500, 7, 15_768, :tie(0)),
    (250, 7, 21_150, :tie(1)),
  ]

  expect is_seamless_and_complete(order)
}

test "a seam is avoided over one of the job's own deliveries too, going by its own mix" {
  var job = slow_to_stiffen(sets_after: 100_000)
  job.mixes.push(slow_to_stiffen().mixes[0])
  job.deliveries = [Delivery { ..truckload(7, 750, 0, arrives_at: 600), mix: 1 }]

  order = Order(job, two_truck_supply)
  expect listed(order)[0] == (500, 7, 12_078, :tie(0)) and is_seamless_and_complete(order)
}

test "a larger load may arrive a second before the layer below sets, but not as it does" {
  just_in_time = Order(slow_to_stiffen(sets_after: 17_107), two_truck_supply)
  expect timetable(just_in_time) == [(750, 0), (1000, 16_506), (250, 23_778)]
  expect is_seamless_and_complete(just_in_time)

  smaller = Order(slow_to_stiffen(sets_after: 17_106), two_truck_supply)
  expect timetable(smaller) == [(750, 0), (750, 14_778), (500, 23_688)]
  expect is_seamless_and_complete(smaller)
}

test "a load is ordered in full if its truck is back too late to avoid a seam" {
  order = Order(low_job(50_000), Supply { ..plain_supply, trucks: [7], return_trip: 13_440 })
  expect listed(order) == [(1000, 7, 0, :plant), (1000, 7, 14_400, :truck)]
  expect order.plan().seams()
    == [Seam { upper_layer: 1, height: 1000, set_at: 14_400, covered_at: 15_000 }]
  expect order.ending() == :complete
}

test "if every size would leave a seam, the largest is ordered" {
  order = Order(slow_to_stiffen(), Supply { ..plain_supply, trucks: [7], return_trip: 12_930 })
  expect timetable(order) == [(750, 0), (1000, 16_506), (250, 30_396)]
  expect seam_heights(order) == [750, 1750] and order.ending() == :complete
}

test "an order avoids a seam even if it then falls short" {
  order = Order(slow_to_stiffen(), Supply { ..plain_supply, trucks: [7], return_trip: 12_929 })
  expect listed(order) == [(750, 7, 0, :plant), (500, 7, 13_799, :truck), (500, 7, 27_508, :truck)]
  expect seam_heights(order).is_empty()
  expect order.ending() == :closed and order.plan().unfilled() == 250 * liter
}

test "an order that's resumed from its first loads gives the rest, wherever the clock starts" {
  zero = each(0, 1_800_000_000, -100_000)
  var job = slow_to_stiffen()
  job.deliveries = [
    truckload(7, 750, zero, arrives_at: zero + 600),
    truckload(7, 500, zero + 12_078, arrives_at: zero + 12_678),
  ]

  order = Order(job, Supply { ..two_truck_supply, opens_at: zero, closes_at: zero + 36_000 })
  expect listed(order) == [(500, 7, zero + 15_768, :tie(0)), (250, 7, zero + 21_150, :tie(1))]
  expect is_seamless_and_complete(order)
}
