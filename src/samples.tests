// A job with round numbers, so that tests can work out their answers by hand.

import ./form { Section }
import ./job { Crew, Delivery, Job, Tie }
import ./layer { Layer }
import ./mix { Mix, StiffeningPoint, WarmthPoint }
import ./supply { Supply }
import ./units { Newtons, liter }

pub const hour = 3600

// At 20 °C it's workable for 3 hours, and stiffens steadily until it sets at 4.
pub const plain_mix = Mix {
  unit_weight: 25_000,
  stiffening: [StiffeningPoint { age: 4 * hour, share: 0 }],
  warmth: [
    WarmthPoint { temperature: 5, pace: 500 },
    WarmthPoint { temperature: 20, pace: 1000 },
    WarmthPoint { temperature: 35, pace: 2000 },
  ],
  workable_for: 3 * hour,
  sets_after: 4 * hour,
}

// A load at 20 °C. Unless it's given a time to arrive, it does so as soon as it's mixed.
pub fn truckload(truck: Int, liters: Int, mixed_at: Int, arrives_at: Int? = none) -> Delivery {
  Delivery {
    truck,
    mix: 0,
    volume: liters * liter,
    temperature: 20,
    mixed_at,
    arrives_at: arrives_at else mixed_at,
  }
}

// A wall 4 m tall, with a tie for each square meter. A layer is a meter deep, holds 1,000 liters
// and takes 6 minutes to pump.
pub fn plain_job(capacity: Newtons, deliveries: [Delivery]) -> Job {
  Job {
    sections: [Section { bottom: 0, top: 4000, length: 4000, thickness: 250 }],
    ties: List.filled_by(4, row => Tie {
      bottom: row * 1000,
      top: (row + 1) * 1000,
      width: 1000,
      capacity,
    }),
    mixes: [plain_mix],
    deliveries,
    crew: Crew { max_layer_depth: 1000, pump_rate: 10_000, vibrator_reach: 0 },
  }
}

// The lower half of that wall. Its mix stops pushing after an hour's rest, is workable for 90
// minutes, and sets at 4 hours. With no reach, the vibrator stays in the newest layer.
pub fn low_job(
  capacity: Newtons,
  deliveries: [Delivery] = [],
  reach: Int = 0,
  changeover: Int = 0,
) -> Job {
  var job = plain_job(capacity, deliveries)
  job.sections[0].top = 2000
  job.ties.truncate(2)
  job.crew = Crew { ..job.crew, vibrator_reach: reach, changeover }
  job.mixes[0] = Mix {
    ..plain_mix,
    stiffening: [StiffeningPoint { age: hour, share: 0 }],
    warmth: [WarmthPoint { temperature: 20, pace: 1000 }],
    workable_for: 5400,
  }

  job
}

// Three trucks, each of which holds one of those layers, from a plant that's 10 minutes away.
pub const plain_supply = Supply {
  mix: 0,
  temperature: 20,
  trucks: [7, 8, 9],
  truck_volume: 1000 * liter,
  step: 250 * liter,
  drive: 600,
  return_trip: 900,
  opens_at: 0,
  closes_at: 10 * hour,
  gap: 120,
}

pub const two_truck_supply = Supply { ..plain_supply, trucks: [7, 8] }

// Layers of the plain mix, each a meter deep, and mixed and placed in an instant at its time.
pub fn plain_layers(times: [Int]) -> List<Layer> {
  List.filled_by(times.size, at => Layer {
    delivery: at,
    truck: at,
    mixed_at: times[at],
    mix: 0,
    pace: 1000,
    sets_at: times[at] + 4 * hour,
    volume: 1000 * liter,
    bottom: at * 1000,
    top: (at + 1) * 1000,
    starts_at: times[at],
    ends_at: times[at],
    lowest_vibrated: at,
  })
}
