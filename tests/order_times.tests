// When each load of an order is mixed, and what keeps it from being sooner.

import ../pour { Order }
import ../src/form { Section }
import ../src/job { Tie }
import ../src/mix { Mix, WarmthPoint }
import ../src/samples { low_job, plain_supply, two_truck_supply }
import ../src/supply { Supply }
import ../src/units { liter }
import ./answers { listed, peak_loads }

test "a load waits for a truck to come back" {
  order = Order(low_job(50_000), Supply { ..two_truck_supply, truck_volume: 500 * liter })
  expect listed(order)
    == [(500, 7, 0, :plant), (500, 8, 180, :pump), (500, 7, 1680, :truck), (500, 8, 1860, :pump)]
  expect order.ending() == :complete
}

test "a load waits for the plant's gap" {
  order = Order(low_job(50_000), Supply { ..plain_supply, truck_volume: 500 * liter, gap: 1800 })
  expect listed(order)
    == [(500, 7, 0, :plant), (500, 7, 1800, :plant), (500, 7, 3600, :plant), (500, 7, 5400, :plant)]
  expect order.ending() == :complete
}

test "a load is mixed later, and doesn't wait for a tie on site" {
  order = Order(low_job(30_000), plain_supply)
  expect listed(order) == [(1000, 7, 0, :plant), (1000, 8, 1080, :tie(0))]
  expect order.ending() == :complete and order.plan().pauses().is_empty()
  expect order.plan().peaks().map(peak => peak.load) == [30_000, 12_500]
}

test "a load names the first of the ties that it waits for longest" {
  var job = low_job(35_000)
  weak = Tie { ..job.ties[0], capacity: 30_000 }
  job.ties += [weak, weak, job.ties[0]]
  expect listed(Order(job, plain_supply))[1] == (1000, 8, 1080, :tie(2))
}

test "a load can be mixed as the plant closes, and be a thousand steps" {
  order = Order(low_job(50_000), Supply { ..plain_supply, step: liter, closes_at: 0 })
  expect listed(order) == [(1000, 7, 0, :plant)] and order.ending() == :closed
}

test "loads are timed by the supply's own mix and temperature, on a wall that thins" {
  var job = low_job(20_000, changeover: 300)
  job.sections = [
    Section { bottom: 0, top: 1000, length: 4000, thickness: 500 },
    Section { bottom: 1000, top: 2000, length: 4000, thickness: 250 },
  ]

  warmth: List<WarmthPoint> = [
    WarmthPoint { temperature: 5, pace: 500 },
    WarmthPoint { temperature: 20, pace: 1000 },
  ]
  job.mixes.push(Mix { ..job.mixes[0], warmth })

  order = Order(job, Supply { ..two_truck_supply, mix: 1, temperature: 10 })
  expect listed(order) == [(1000, 7, 0, :plant), (1000, 8, 660, :pump), (1000, 7, 3161, :tie(0))]
  expect order.plan().layers().map(each => each.top) == [500, 1000, 2000]
  expect order.ending() == :complete and peak_loads(order.plan()) == [19_997, 12_500]
}
