// A load here that takes 5 hours to arrive is too old, so it places nothing.

import ./job { Delivery }
import ./samples { hour, plain_job, plain_supply, truckload }

const only_seven = Supply { ..plain_supply, trucks: [7] }

fn poured(deliveries: [Delivery]) -> Schedule { Schedule(plain_job(90_000, deliveries)) }

expect first_slot(poured([]), plain_supply) == Slot { time: 0, held_by: :plant }

test "the pump comes before the truck, and the truck before the plant, if they tie" {
  planned = poured([truckload(7, 1000, 0)])
  nearby = Supply { ..only_seven, drive: 0, return_trip: 0, gap: 360 }
  expect first_slot(planned, nearby) == Slot { time: 360, held_by: :pump }
  expect first_slot(planned, Supply { ..nearby, drive: 1 }) == Slot { time: 360, held_by: :truck }
  expect first_slot(planned, Supply { ..nearby, gap: 361 }) == Slot { time: 361, held_by: :plant }
}

test "the gap follows the latest mixing, whatever its truck and its place in the list" {
  planned = poured([
    truckload(1, 1000, hour, arrives_at: 6 * hour),
    truckload(2, 1000, 0, arrives_at: 5 * hour),
  ])
  expect first_slot(planned, plain_supply) == Slot { time: hour + 120, held_by: :plant }
}

test "a truck that places nothing leaves once the earlier ones are done, and not the later" {
  too_old = truckload(7, 1000, -5 * hour, arrives_at: 0)
  planned = poured([truckload(1, 1000, 0), too_old, truckload(2, 1000, 0)])
  expect first_slot(planned, only_seven) == Slot { time: 360 + 900, held_by: :truck }
}

test "a truck is only back once it has returned from every trip" {
  planned = poured([truckload(7, 1000, 0, arrives_at: 5 * hour), truckload(7, 1000, 0)])
  expect first_slot(planned, only_seven) == Slot { time: 5 * hour + 900, held_by: :truck }
}

test "the first listed truck that's back is used, and not the one that has waited longest" {
  planned = poured([truckload(8, 1000, 0), truckload(7, 1000, 0)])
  expect truck_for(planned, plain_supply, 1259) == 9
  expect truck_for(planned, plain_supply, 1260) == 8
  expect truck_for(planned, plain_supply, 1620) == 7
  expect truck_for(planned, only_seven, 1619) is none
}
