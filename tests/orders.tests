// Orders whose loads and endings are worked out by hand.

import ../pour { Order, Plan }
import ../src/dispatch { Constraint }
import ../src/form { Section }
import ../src/job { Crew, Delivery, Job, Tie }
import ../src/layer { Seam }
import ../src/mix { Mix, StiffeningPoint, WarmthPoint }
import ../src/samples { low_job, plain_job, plain_supply, truckload, two_truck_supply }
import ../src/schedule { Leftover, Pause }
import ../src/supply { Supply, latest_closing }
import ../src/units { liter }

// Returns each load's liters, truck and mixing time, and what keeps it from being sooner.
fn listed(order: Order) -> List<(Int, Int, Int, Constraint)> {
  order.loads().map(
    load => (
      load.delivery.volume / liter,
      load.delivery.truck,
      Int(load.delivery.mixed_at),
      load.held_by,
    )
  )
}

test "the last load is the fewest steps that fill the form" {
  order = Order(low_job(50_000), Supply { ..plain_supply, step: 300 * liter })
  expect listed(order) == [(900, 7, 0, :plant), (900, 8, 324, :pump), (300, 9, 648, :pump)]
  expect order.ending() == :complete and order.plan().ending() == :full
  expect order.plan().layers().last()?.ends_at == 1320
  expect order.plan().leftovers()[2] == Leftover { volume: 100 * liter, reason: :form_full }
}

test "a load waits for a truck to come back" {
  order = Order(low_job(50_000), Supply { ..two_truck_supply, truck_volume: 500 * liter })
  expect listed(order)
    == [(500, 7, 0, :plant), (500, 8, 180, :pump), (500, 7, 1680, :truck), (500, 8, 1860, :pump)]
  expect order.ending() == :complete
}

test "a load waits for the plant's gap" {
  order = Order(low_job(50_000), Supply { ..plain_supply, truck_volume: 500 * liter, gap: 1800 })
  expect listed(order)
    == [(500, 7, 0, :plant), (500, 7, 1800, :plant), (500, 7, 3600, :plant), (500, 7, 5400, :plant)]
  expect order.ending() == :complete
}

test "a load is mixed later, and doesn't wait for a tie on site" {
  order = Order(low_job(30_000), plain_supply)
  expect listed(order) == [(1000, 7, 0, :plant), (1000, 8, 1080, :tie(0))]
  expect order.ending() == :complete and order.plan().pauses().is_empty()
  expect order.plan().peaks().map(peak => peak.load) == [30_000, 12_500]
}

test "a smaller load is ordered if the plant closes too soon for a full one" {
  order = Order(low_job(30_000), Supply { ..plain_supply, closes_at: 700 })
  expect listed(order) == [(1000, 7, 0, :plant), (750, 8, 504, :tie(0))]
  expect order.ending() == :closed and order.plan().unfilled() == 250 * liter
}

test "a smaller load is ordered if the vibrator leaves no safe time for a full one" {
  order = Order(low_job(30_000, reach: 150), plain_supply)
  expect listed(order) == [(1000, 7, 0, :plant), (500, 8, 360, :pump), (500, 9, 1260, :tie(0))]
  expect order.ending() == :complete
}

test "an order halts if a tie can never take one more step" {
  order = Order(low_job(10_000, reach: 150), plain_supply)
  expect listed(order) == [(750, 7, 0, :plant)]
  expect order.ending() == :halted(0) and order.plan().unfilled() == 1250 * liter
}

test "after a long drive, a load is only what can be pumped in time" {
  order = Order(low_job(50_000), Supply { ..plain_supply, drive: 5220, trucks: [7, 8, 9, 10] })
  expect listed(order)
    == [(500, 7, 0, :plant), (500, 8, 180, :pump), (500, 9, 360, :pump), (500, 10, 540, :pump)]
  expect order.ending() == :complete
}

test "nothing is ordered if one step would be too old, whatever the ties and the closing time" {
  supply = Supply { ..plain_supply, drive: 5311, closes_at: each(0, 36_000) }
  order = Order(low_job(each(0, 50_000)), supply)
  expect order.loads().is_empty() and order.ending() == :too_old
}

test "a load may pause between its layers" {
  var job = low_job(20_000)
  job.crew.max_layer_depth = 500

  order = Order(job, Supply { ..plain_supply, drive: 4200, truck_volume: 2000 * liter })
  expect listed(order) == [(1500, 7, 0, :plant), (500, 8, 1937, :tie(0))]
  expect order.plan().pauses() == [Pause { before_layer: 2, from: 4560, until: 5169, tie: 0 }]
  expect order.ending() == :complete
}

test "a load is ordered in full if its truck is back too late to avoid a seam" {
  order = Order(low_job(50_000), Supply { ..plain_supply, trucks: [7], return_trip: 13_440 })
  expect listed(order) == [(1000, 7, 0, :plant), (1000, 7, 14_400, :truck)]
  expect order.plan().seams()
    == [Seam { upper_layer: 1, height: 1000, set_at: 14_400, covered_at: 15_000 }]
  expect order.ending() == :complete
}

// Truck 7 has come on time, and this delivery is listed next.
fn after_the_first(second: Delivery, changeover: Int = 300) -> Job {
  low_job(50_000, [truckload(7, 1000, 0, arrives_at: 600), second], changeover: changeover)
}

const eight_before_seven = Supply { ..plain_supply, trucks: [8, 7] }

test "a load that will come too old is replaced in mid-pour" {
  job = after_the_first(truckload(8, 1000, 120, arrives_at: 6000), changeover: 0)
  order = Order(job, eight_before_seven)
  expect listed(order) == [(1000, 7, 1860, :truck)] and order.ending() == :complete
  expect order.plan().leftovers()[1] == Leftover { volume: 1000 * liter, reason: :too_old }
  expect order.plan().layers().map(each => (each.delivery, each.starts_at, each.ends_at))
    == [(0, 600, 960), (2, 2460, 2820)]
}

test "nothing is ordered if the job's own deliveries fill the form" {
  job = after_the_first(truckload(8, 1000, 120, arrives_at: 720), changeover: 0)
  order = Order(job, eight_before_seven)
  expect order.loads().is_empty() and order.ending() == :complete
}

test "a load can be mixed as the plant closes, and be a thousand steps" {
  order = Order(low_job(50_000), Supply { ..plain_supply, step: liter, closes_at: 0 })
  expect listed(order) == [(1000, 7, 0, :plant)] and order.ending() == :closed
}

test "a load is mixed to arrive as the changeover ends, however long that is" {
  changeover = each(1, 300, 20_000)
  order = Order(low_job(50_000, changeover: changeover), plain_supply)
  truck = if changeover < 1500 { 8 } else { 7 }
  expect listed(order) == [(1000, 7, 0, :plant), (1000, truck, 360 + changeover, :pump)]
  expect order.plan().layers().map(each => each.starts_at) == [600, 960 + changeover]
  expect order.ending() == :complete and order.plan().pauses().is_empty()
}

test "a tie only holds a load back if it needs longer than the changeover" {
  expect listed(Order(low_job(30_000, changeover: 719), plain_supply))[1]
    == (1000, 8, 1080, :tie(0))
  expect listed(Order(low_job(30_000, changeover: 720), plain_supply))[1] == (1000, 8, 1080, :pump)
}

test "a truck drives back during the changeover, and needs one before its own next load" {
  supply = Supply { ..plain_supply, trucks: [7] }
  expect listed(Order(low_job(50_000, changeover: 1499), supply))[1] == (1000, 7, 1860, :truck)
  expect listed(Order(low_job(50_000, changeover: 1501), supply))[1] == (1000, 7, 1861, :pump)
}

test "an order is closed if the changeover holds a load up past closing time" {
  job = low_job(50_000, changeover: 300)
  expect Order(job, Supply { ..plain_supply, closes_at: 660 }).ending() == :complete

  order = Order(job, Supply { ..plain_supply, closes_at: 659 })
  expect listed(order) == [(1000, 7, 0, :plant)] and order.ending() == :closed
}

// Its ties are weak and its mix stiffens slowly, so a larger load has to wait much longer.
fn slow_to_stiffen(sets_after: Int = 14_400) -> Job {
  var job = low_job(8000, changeover: 300)
  job.mixes[0].stiffening[0].age = 18_000
  job.mixes[0].sets_after = sets_after
  job
}

fn seam_heights(order: Order) -> List<Int> { order.plan().seams().map(seam => seam.height) }

fn is_seamless_and_complete(order: Order) -> Bool {
  order.ending() == :complete and seam_heights(order).is_empty()
}

test "a smaller load is ordered if waiting for a larger one would leave a seam" {
  order = Order(slow_to_stiffen(), two_truck_supply)
  expect listed(order) == [
    (750, 7, 0, :plant),
    (500, 7, 12_078, :tie(0)),
    (500, 7, 15_768, :tie(0)),
    (250, 7, 21_150, :tie(1)),
  ]

  expect is_seamless_and_complete(order)
}

test "a seam is avoided over one of the job's own deliveries too, going by its own mix" {
  var job = slow_to_stiffen(sets_after: 100_000)
  job.mixes.push(slow_to_stiffen().mixes[0])
  job.deliveries = [Delivery { ..truckload(7, 750, 0, arrives_at: 600), mix: 1 }]

  order = Order(job, two_truck_supply)
  expect listed(order)[0] == (500, 7, 12_078, :tie(0)) and is_seamless_and_complete(order)
}

// Returns each load's liters and mixing time.
fn timetable(order: Order) -> List<(Int, Int)> { listed(order).map(load => (load.0, load.2)) }

test "a larger load may arrive a second before the layer below sets, but not as it does" {
  just_in_time = Order(slow_to_stiffen(sets_after: 17_107), two_truck_supply)
  expect timetable(just_in_time) == [(750, 0), (1000, 16_506), (250, 23_778)]
  expect is_seamless_and_complete(just_in_time)

  smaller = Order(slow_to_stiffen(sets_after: 17_106), two_truck_supply)
  expect timetable(smaller) == [(750, 0), (750, 14_778), (500, 23_688)]
  expect is_seamless_and_complete(smaller)
}

test "if every size would leave a seam, the largest is ordered" {
  order = Order(slow_to_stiffen(), Supply { ..plain_supply, trucks: [7], return_trip: 12_930 })
  expect timetable(order) == [(750, 0), (1000, 16_506), (250, 30_396)]
  expect seam_heights(order) == [750, 1750] and order.ending() == :complete
}

test "an order avoids a seam even if it then falls short" {
  order = Order(slow_to_stiffen(), Supply { ..plain_supply, trucks: [7], return_trip: 12_929 })
  expect listed(order) == [(750, 7, 0, :plant), (500, 7, 13_799, :truck), (500, 7, 27_508, :truck)]
  expect seam_heights(order).is_empty()
  expect order.ending() == :closed and order.plan().unfilled() == 250 * liter
}

const canceled = truckload(8, 0, 20_000, arrives_at: 20_600)

test "a canceled delivery keeps its place in the list, but neither the plant nor its truck" {
  order = Order(after_the_first(canceled), two_truck_supply)
  expect listed(order) == [(1000, 8, 660, :pump)] and is_seamless_and_complete(order)
  expect order.plan().layers().map(each => each.delivery) == [0, 2]
  expect order.plan().leftovers()[1] == Leftover { volume: 0, reason: :emptied }
}

test "a canceled delivery still has to make sense" {
  expect Order(
    after_the_first(Delivery { ..canceled, mix: 1 }),
    two_truck_supply,
  ) fails :unknown_mix(1)
  expect Order(
    after_the_first(Delivery { ..canceled, arrives_at: 0 }),
    two_truck_supply,
  ) fails :arrives_before_mixed(1)
}

test "a delivery that brings any concrete keeps the plant and its truck, even if it places none" {
  job = after_the_first(Delivery { ..canceled, volume: 1, arrives_at: 30_000 })
  order = Order(job, eight_before_seven)
  expect order.plan().leftovers()[1] == Leftover { volume: 1, reason: :too_old }
  expect listed(order) == [(1000, 7, 20_120, :plant)]
}

test "a reorder is only kept out of the past by the plant's opening" {
  job = after_the_first(truckload(8, 1000, 120, arrives_at: 6000))
  order = Order(job, two_truck_supply)
  expect order.plan().leftovers()[1].reason == :too_old
  expect listed(order) == [(1000, 7, 1860, :truck)] and is_seamless_and_complete(order)

  from_now = Order(job, Supply { ..two_truck_supply, opens_at: 6000 })
  expect listed(from_now) == [(1000, 7, 6000, :plant)] and is_seamless_and_complete(from_now)
}

test "a bad job is refused before a bad supply" {
  no_trucks = Supply { ..plain_supply, trucks: [] }
  expect Order(low_job(50_000), no_trucks) fails :no_trucks
  expect Order(Job { ..low_job(50_000), ties: [] }, no_trucks) fails :gap_in_ties(0)
}

test "a larger load may go in where a smaller one can't, and then the order is only closed" {
  // One step is too deep a layer for tie 1, and two steps are split into thinner ones.
  var job = low_job(50_000)
  job.sections[0].top = 3000
  job.ties[1] = Tie { ..job.ties[1], top: 3000, capacity: 10_000 }
  job.deliveries = [truckload(1, 1000, 0)]
  job.crew.max_layer_depth = 900
  job.mixes[0].stiffening[0].age = 60

  supply = Supply { ..plain_supply, step: 900 * liter, truck_volume: 2700 * liter }
  expect listed(Order(job, supply)) == [(2700, 7, 120, :plant)]
  expect Order(job, Supply { ..supply, closes_at: 119 }).ending() == :closed
  expect Order(job, Supply { ..supply, truck_volume: 1800 * liter }).ending() == :halted(1)
}

test "a tie halts the order if its pause leaves one step too old, or if it stops a later layer" {
  var job = low_job(each(20_000, 3125))
  job.crew.max_layer_depth = 500
  job.ties.reverse()

  supply = Supply { ..plain_supply, drive: 4200, step: 2000 * liter, truck_volume: 2000 * liter }
  order = Order(job, supply)
  expect order.loads().is_empty() and order.ending() == :halted(1)
}

test "if one step pauses for several ties and then gets too old, the last pause's tie is named" {
  var job = Job { ..plain_job(90_000, []), mixes: low_job(0).mixes }
  job.mixes[0].workable_for = 4000
  job.ties[0].capacity = 30_000
  job.ties[1].capacity = 15_000

  plan = Plan(Job { ..job, deliveries: [truckload(7, 4000, 0)] })
  expect plan.pauses().map(pause => pause.tie) == [0, 1] and plan.leftovers()[0].reason == :too_old

  supply = Supply { ..plain_supply, drive: 0, step: 4000 * liter, truck_volume: 4000 * liter }
  expect Order(job, supply).ending() == :halted(1)

  job.ties.swap(0, 1)
  expect Order(job, supply).ending() == :halted(0)
}

test "a load names the first of the ties that it waits for longest" {
  var job = low_job(35_000)
  weak = Tie { ..job.ties[0], capacity: 30_000 }
  job.ties += [weak, weak, job.ties[0]]
  expect listed(Order(job, plain_supply))[1] == (1000, 8, 1080, :tie(2))
}

test "a halt names the tie that no wait would satisfy, even if the plant has closed too" {
  var job = low_job(12_500, [truckload(1, 1000, 0)])
  job.ties[1].capacity = 0
  expect Order(job, Supply { ..plain_supply, closes_at: each(0, 120) }).ending() == :halted(1)
}

test "a delivery at the end of the clock leaves the plant closed, or the truck never back" {
  last_second = 100_000_000_000
  mixed_at = each(0, last_second)
  var job = low_job(50_000, [truckload(7, 1, mixed_at, arrives_at: last_second)])

  supply = Supply { ..plain_supply, trucks: [7], closes_at: latest_closing }
  order = Order(job, supply)
  expect order.loads().is_empty() and order.ending() == :closed

  job.deliveries[0].volume = 0
  expect Order(job, supply).ending() == :complete
}
