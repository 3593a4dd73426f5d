// Plans and orders whose numbers are at the ends of their ranges.

import ../pour { Order, Plan }
import ../src/form { Section }
import ../src/job { Crew, Delivery, Job, Tie }
import ../src/mix { Mix, StiffeningPoint, WarmthPoint }
import ../src/samples { plain_supply, truckload }
import ../src/supply { Supply, latest_closing }

// Its form is a cube. A test that calls this runs once for each combination of the choices.
fn extreme_job(size: Int, deliveries: [Delivery] = []) -> Job {
  Job {
    sections: [Section { bottom: 0, top: size, length: size, thickness: size }],
    ties: [Tie { bottom: 0, top: size, width: size, capacity: each(0, 20_000_000_000_000) }],
    mixes: [
      Mix {
        unit_weight: 100_000,
        stiffening: [StiffeningPoint { age: 100_000_000, share: 0 }],
        warmth: [WarmthPoint { temperature: 20, pace: each(1, 1_000_000) }],
        workable_for: 99_999_999,
        sets_after: 100_000_000,
      },
    ],
    deliveries,
    crew: Crew {
      max_layer_depth: 300_000,
      pump_rate: each(1, 1_000_000_000),
      vibrator_reach: 0,
      changeover: each(0, 100_000_000),
    },
  }
}

test "numbers at the ends of their ranges give a plan" {
  time = each(-100_000_000_000, 100_000_000_000)
  delivery = Delivery { ..truckload(1, 0, time), volume: each(1, Int.max_value()) }
  job = extreme_job(each(1, 1_000_000), [delivery, delivery])

  loads = Plan(job).loads_at(each(-1_000_000_000_000, time, 1_000_000_000_000))
  expect loads[0] <= job.ties[0].capacity
}

test "numbers at the ends of their ranges give an order" {
  (size, span) = (each(1, 1_000_000), each(0, 100_000_000))
  step = each(size * size * size, Int.max_value())
  supply = Supply {
    ..plain_supply,
    trucks: [Int.min_value()],
    truck_volume: step,
    step,
    drive: span,
    return_trip: span,
    opens_at: each(-latest_closing, latest_closing),
    closes_at: latest_closing,
    gap: span,
  }

  order = Order(extreme_job(size), supply)
  expect (order.ending() is :complete) == (order.plan().unfilled() == 0)
}
