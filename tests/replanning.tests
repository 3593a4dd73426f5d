// What a caller does in mid-pour: moves a late truck, reorders, or cancels a delivery.

import ../pour { Order, Plan }
import ../src/job { Delivery, Job }
import ../src/samples { low_job, plain_supply, truckload, two_truck_supply }
import ../src/schedule { Leftover }
import ../src/supply { Supply }
import ../src/units { liter }
import ./answers { is_seamless_and_complete, is_uneventful, listed, starts }

// Truck 7 has come on time, and this delivery is listed next.
fn after_the_first(second: Delivery, changeover: Int = 300) -> Job {
  low_job(50_000, [truckload(7, 1000, 0, arrives_at: 600), second], changeover: changeover)
}

const eight_before_seven = Supply { ..plain_supply, trucks: [8, 7] }

const canceled = truckload(8, 0, 20_000, arrives_at: 20_600)

test "a late truck wastes a load that's waiting on site, unless it's moved down the list" {
  late = truckload(7, 1000, 5000, arrives_at: 5600)
  var job = low_job(50_000, [late, truckload(8, 1000, 0, arrives_at: 600)], changeover: 300)

  plan = Plan(job)
  expect plan.leftovers()[1] == Leftover { volume: 1000 * liter, reason: :too_old }
  expect plan.ending() == :sent_back(1)

  job.deliveries.swap(0, 1)
  expect starts(Plan(job)) == [600, 5600] and is_uneventful(Plan(job))
}

test "a load that will come too old is replaced in mid-pour" {
  job = after_the_first(truckload(8, 1000, 120, arrives_at: 6000), changeover: 0)
  order = Order(job, eight_before_seven)
  expect listed(order) == [(1000, 7, 1860, :truck)] and order.ending() == :complete
  expect order.plan().leftovers()[1] == Leftover { volume: 1000 * liter, reason: :too_old }
  expect order.plan().layers().map(each => (each.delivery, each.starts_at, each.ends_at))
    == [(0, 600, 960), (2, 2460, 2820)]
}

test "nothing is ordered if the job's own deliveries fill the form" {
  job = after_the_first(truckload(8, 1000, 120, arrives_at: 720), changeover: 0)
  order = Order(job, eight_before_seven)
  expect order.loads().is_empty() and order.ending() == :complete
}

test "a reorder is only kept out of the past by the plant's opening" {
  job = after_the_first(truckload(8, 1000, 120, arrives_at: 6000))
  order = Order(job, two_truck_supply)
  expect order.plan().leftovers()[1].reason == :too_old
  expect listed(order) == [(1000, 7, 1860, :truck)] and is_seamless_and_complete(order)

  from_now = Order(job, Supply { ..two_truck_supply, opens_at: 6000 })
  expect listed(from_now) == [(1000, 7, 6000, :plant)] and is_seamless_and_complete(from_now)
}

test "a canceled delivery keeps its place in the list, but neither the plant nor its truck" {
  order = Order(after_the_first(canceled), two_truck_supply)
  expect listed(order) == [(1000, 8, 660, :pump)] and is_seamless_and_complete(order)
  expect order.plan().layers().map(each => each.delivery) == [0, 2]
  expect order.plan().leftovers()[1] == Leftover { volume: 0, reason: :emptied }
}

test "a canceled delivery still has to make sense" {
  expect Order(
    after_the_first(Delivery { ..canceled, mix: 1 }),
    two_truck_supply,
  ) fails :unknown_mix(1)
  expect Order(
    after_the_first(Delivery { ..canceled, arrives_at: 0 }),
    two_truck_supply,
  ) fails :arrives_before_mixed(1)
}

test "a delivery that brings any concrete keeps the plant and its truck, even if it places none" {
  job = after_the_first(Delivery { ..canceled, volume: 1, arrives_at: 30_000 })
  order = Order(job, eight_before_seven)
  expect order.plan().leftovers()[1] == Leftover { volume: 1, reason: :too_old }
  expect listed(order) == [(1000, 7, 20_120, :plant)]
}

test "an order can finish a wall whose own deliveries halt" {
  trucks = [truckload(7, 1000, 0, arrives_at: 600), truckload(8, 1000, 120, arrives_at: 720)]
  job = low_job(30_000, trucks, reach: 150, changeover: 300)
  expect Plan(job).ending() == :halted(0)

  order = Order(job, two_truck_supply)
  expect listed(order) == [(500, 7, 1860, :truck), (500, 8, 2760, :tie(0))]
  expect order.ending() == :complete and order.plan().ending() == :full
  expect order.plan().leftovers()[1]
    == Leftover { volume: 1000 * liter, reason: :would_overload(0) }
}
