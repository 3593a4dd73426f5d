import ./src/form { Section }
import ./src/job { Crew, Delivery, Tie }
import ./src/mix { Mix, StiffeningPoint, WarmthPoint }
import ./src/samples { hour, plain_job, truckload }
import ./src/units { liter }

expect Plan(Job { ..plain_job(0, []), ties: [] }) fails :gap_in_ties(0)

test "a plan says how it ends, and how much room is left" {
  full = Plan(plain_job(90_000, [truckload(1, 5000, 0)]))
  expect full.ending() == :full and full.unfilled() == 0

  short = Plan(plain_job(90_000, [truckload(1, 3999, 0)]))
  expect short.ending() == :out_of_concrete and short.unfilled() == liter

  halted = Plan(plain_job(12_500, [truckload(1, 4000, 0)]))
  expect halted.ending() == :halted(0) and halted.unfilled() == 2000 * liter
}

test "a halt stands until a later truck places a layer" {
  first = truckload(1, 4000, 0)
  expect Plan(plain_job(12_500, [first, truckload(2, 1000, -hour)])).ending() == :halted(0)
  expect Plan(plain_job(12_500, [first, truckload(2, 1000, 9 * hour)])).ending() == :sent_back(0)
}

test "a pause that leaves the rest of a truckload too old isn't a halt" {
  delivery = truckload(1, 3000, 0, arrives_at: 2 * hour)
  plan = Plan(plain_job(30_000, [delivery]))
  expect plan.pauses().size == 1 and plan.ending() == :out_of_concrete
  expect plan.leftovers() == [Leftover { volume: 1000 * liter, reason: :too_old }]
}

test "the smallest layer takes a second to pump, even if it adds no height" {
  drop = Delivery { ..truckload(1, 0, 0), volume: 1 }
  plan = Plan(plain_job(90_000, [drop, drop]))
  expect plan.layers().map(each => (each.top, each.ends_at)) == [(1, 1), (1, 2)]
}

test "a load jumps as each layer starts, and fades afterward" {
  plan = Plan(plain_job(90_000, [truckload(1, 2000, 0)]))
  for (time, load) in [
    (-1, 0),
    (0, 12_500),
    (359, 12_500),
    (360, 37_500),
    (360 + 2 * hour, 18_750),
  ] {
    expect plan.loads_at(time)[0] == load
  }

  expect plan.loads_at(1_000_000_000_000) == [0, 0, 0, 0]
}

test "even the quickest mix pushes like a liquid until it has been pumped" {
  var job = plain_job(90_000, [truckload(1, 1000, 0)])
  job.mixes[0].stiffening = [StiffeningPoint { age: 1, share: 0 }]
  expect Plan(job).loads_at(each(0, 360))[0] == 12_500
  expect Plan(job).loads_at(361)[0] == 0
}

test "a tie's peak needn't come with the last layer" {
  plan = Plan(plain_job(90_000, [truckload(1, 2000, 0), truckload(2, 1000, 5 * hour)]))
  expect plan.peaks() == [
    Peak { load: 37_500, layer: 1 },
    Peak { load: 12_500, layer: 1 },
    Peak { load: 12_500, layer: 2 },
    Peak { load: 0, layer: none },
  ]
}

test "a late truck leaves a seam on warm concrete, but not on cool" {
  var job = plain_job(90_000, [truckload(1, 1000, 0), truckload(2, 1000, 3 * hour)])
  expect Plan(job).seams().is_empty()

  job.deliveries[0].temperature = 35
  expect Plan(job).seams()
    == [Seam { upper_layer: 1, height: 1000, set_at: 2 * hour, covered_at: 3 * hour }]
}
