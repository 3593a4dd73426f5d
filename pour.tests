import ./src/job { Delivery }
import ./src/mix { StiffeningPoint }
import ./src/samples { hour, low_job, plain_job, plain_supply, truckload }

expect Plan(Job { ..plain_job(0, []), ties: [] }) fails :gap_in_ties(0)

test "a bad job is refused before a bad supply" {
  no_trucks = Supply { ..plain_supply, trucks: [] }
  expect Order(low_job(50_000), no_trucks) fails :no_trucks
  expect Order(Job { ..low_job(50_000), ties: [] }, no_trucks) fails :gap_in_ties(0)
}

test "the smallest layer takes a second to pump, even if it adds no height" {
  drop = Delivery { ..truckload(1, 0, 0), volume: 1 }
  plan = Plan(plain_job(90_000, [drop, drop]))
  expect plan.layers().map(each => (each.top, each.ends_at)) == [(1, 1), (1, 2)]
}

test "a load jumps as each layer starts, and fades afterward" {
  plan = Plan(plain_job(90_000, [truckload(1, 2000, 0)]))
  for (time, load) in [
    (-1, 0),
    (0, 12_500),
    (359, 12_500),
    (360, 37_500),
    (360 + 2 * hour, 18_750),
  ] {
    expect plan.loads_at(time)[0] == load
  }

  expect plan.loads_at(1_000_000_000_000) == [0, 0, 0, 0]
}

test "even the quickest mix pushes like a liquid until it has been pumped" {
  var job = plain_job(90_000, [truckload(1, 1000, 0)])
  job.mixes[0].stiffening = [StiffeningPoint { age: 1, share: 0 }]
  expect Plan(job).loads_at(each(0, 360))[0] == 12_500
  expect Plan(job).loads_at(361)[0] == 0
}

// A curve of up to 32 points is walked, and a longer one is searched by halves.
test "a load follows a short curve and a long one alike" {
  for (points, loads) in [
    (32, [12_313, 12_125, 500, 500, 500]),
    (33, [12_313, 12_125, 500, 313, 125]),
  ] {
    var job = low_job(50_000, [truckload(7, 1000, 0, arrives_at: 600)], changeover: 300)
    job.mixes[0].stiffening = List.filled_by(points, at => StiffeningPoint {
      age: 100 * (at + 1),
      share: 1000 - 30 * (at + 1),
    })

    plan = Plan(job)
    for at, time in [1010, 1060, 4160, 4210, 9000] { expect plan.loads_at(time)[0] == loads[at] }
  }
}

test "a tie's peak needn't come with the last layer" {
  plan = Plan(plain_job(90_000, [truckload(1, 2000, 0), truckload(2, 1000, 5 * hour)]))
  expect plan.peaks() == [
    Peak { load: 37_500, layer: 1 },
    Peak { load: 12_500, layer: 1 },
    Peak { load: 12_500, layer: 2 },
    Peak { load: 0, layer: none },
  ]
}

test "a late truck leaves a seam on warm concrete, but not on cool" {
  var job = plain_job(90_000, [truckload(1, 1000, 0), truckload(2, 1000, 3 * hour)])
  expect Plan(job).seams().is_empty()

  job.deliveries[0].temperature = 35
  expect Plan(job).seams()
    == [Seam { upper_layer: 1, height: 1000, set_at: 2 * hour, covered_at: 3 * hour }]
}
