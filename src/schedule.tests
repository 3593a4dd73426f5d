import ./form { Section }
import ./samples { hour, plain_job, truckload }
import ./units { liter }

const strong = 1_000_000

fn Schedule.volumes(self) -> List<Int> { @layers.map(each => each.volume / liter) }

fn Schedule.starts(self) -> List<Int> { @layers.map(each => each.starts_at) }

fn Schedule.reasons(self) -> List<Departure> { @leftovers.map(each => each.reason) }

expect Schedule(plain_job(strong, [])).layers.is_empty()

test "a truckload is split into even layers, which keep its truck and mixing time" {
  schedule = Schedule(plain_job(strong, [truckload(7, 2100, 50), truckload(9, 1000, 60)]))
  expect schedule.volumes() == [700, 700, 700, 1000]
  expect schedule.layers.map(each => each.top) == [700, 1400, 2100, 3100]
  expect schedule.layers.map(each => (each.truck, each.mixed_at))
    == [(7, 50), (7, 50), (7, 50), (9, 60)]
}

test "a layer waits for its truck and for the pump, in the order that's listed" {
  trucks = [truckload(1, 2000, -100), truckload(2, 1000, hour), truckload(3, 1000, 0)]
  expect Schedule(plain_job(strong, trucks)).starts() == [-100, 260, hour, hour + 360]
}

test "a layer holds more where the wall is thicker" {
  var job = plain_job(strong, [truckload(1, 2500, 0)])
  job.sections.push(Section { bottom: 0, top: 500, length: 1000, thickness: 1000 })
  expect Schedule(job).volumes() == [1500, 1000]
}

test "what doesn't fit stays in the truck" {
  trucks = [truckload(1, 0, 0), truckload(2, 4001, 0), truckload(3, 500, 0)]
  expect Schedule(plain_job(strong, trucks)).leftovers == [
    Leftover { volume: 0, reason: :emptied },
    Leftover { volume: liter, reason: :form_full },
    Leftover { volume: 500 * liter, reason: :form_full },
  ]
}

test "concrete that can't be placed in time is sent away, and the next truck is used" {
  var job = plain_job(strong, [truckload(1, 2000, 0), truckload(2, 500, hour)])
  job.deliveries[0].arrives_at = 3 * hour - 360
  expect Schedule(job).volumes() == [1000, 500]
  expect Schedule(job).reasons() == [:too_old, :emptied]

  job.deliveries[0].arrives_at += 1
  expect Schedule(job).volumes() == [500]
}

test "a layer that would take longer to pump than the clock can count is too old" {
  var job = plain_job(strong, [truckload(1, 1_000_000_000, 0)])
  job.sections[0] = Section { bottom: 0, top: 4000, length: 1_000_000, thickness: 1_000_000 }
  job.crew.pump_rate = 1
  expect Schedule(job).reasons() == [:too_old]
}

// With two layers in the form, the lowest tie takes 37,500 N times the lower layer's share.
fn two_layer_job(capacity: Int) -> Job { plain_job(capacity, [truckload(1, 2000, 0)]) }

test "a tie may be loaded to exactly its capacity" {
  expect Schedule(two_layer_job(37_500)).pauses.is_empty()
  expect Schedule(two_layer_job(37_499)).pauses.size == 1
}

test "the pour pauses just until the layer below is stiff enough" {
  // The share has to fall to 800, which takes a fifth of 4 hours.
  schedule = Schedule(two_layer_job(30_000))
  expect schedule.pauses == [Pause { before_layer: 1, from: 360, until: 360 + 2880, tie: 0 }]
  expect schedule.starts() == [0, 360 + 2880]
}

test "cold concrete needs a longer pause, and warm concrete a shorter one" {
  for (temperature, wait) in [(5, 5760), (35, 1440)] {
    var job = two_layer_job(30_000)
    job.deliveries[0].temperature = temperature
    expect Schedule(job).starts() == [0, 360 + wait]
  }
}

test "a pause names the tie that it waits for longest" {
  var job = plain_job(strong, [truckload(1, 3000, 0)])
  job.ties[0].capacity = 60_000
  job.ties[1].capacity = 30_000
  expect Schedule(job).pauses == [Pause { before_layer: 2, from: 720, until: 720 + 2880, tie: 1 }]
}

test "the pour halts if the pause would outlast the concrete" {
  schedule = Schedule(plain_job(12_500, [truckload(1, 3000, 0)]))
  expect schedule.volumes() == [1000, 1000]
  expect schedule.leftovers == [Leftover { volume: 1000 * liter, reason: :would_overload(0) }]
}

test "nothing is poured if the first layer is too much" {
  schedule = Schedule(two_layer_job(12_499))
  expect schedule.layers.is_empty() and schedule.reasons() == [:would_overload(0)]
}

test "waiting doesn't help a layer that the vibrator loosens, even once it has set" {
  var job = plain_job(30_000, [truckload(1, 2000, 0), truckload(2, 1000, 3 * hour)])
  job.crew.vibrator_reach = 100
  expect Schedule(job).reasons() == [:would_overload(0), :would_overload(0)]
  expect Schedule(job).starts() == [0]
}

test "a delivery that's added later is poured as if the job had always had it" {
  trucks = [truckload(1, 1000, 0), truckload(2, 2000, 0), truckload(3, 1500, 5 * hour)]
  var schedule = Schedule(plain_job(30_000, trucks[..1]))
  expect schedule.add(trucks[1]) == :emptied
  expect schedule.add(trucks[2]) == :form_full
  expect schedule == Schedule(plain_job(30_000, trucks))
}

test "a delivery that's tried stays if it all goes in, and otherwise leaves no trace" {
  (first, fresh) = (truckload(1, 1000, 0), truckload(2, 1000, 0))
  aging = truckload(2, 2000, -2 * hour, arrives_at: 0)
  half_poured = Schedule(plain_job(30_000, [first, aging]))
  expect half_poured.starts() == [0, 3240] and half_poured.reasons() == [:emptied, :too_old]

  var schedule = Schedule(plain_job(30_000, [first]))
  expect not schedule.try_add(aging)
  expect schedule == Schedule(plain_job(30_000, [first]))
  expect schedule.try_add(fresh)
  expect schedule == Schedule(plain_job(30_000, [first, fresh]))
}
