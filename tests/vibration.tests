// A layer that has set is never trusted to protect a tie.

import ../pour { Plan }
import ../src/job { Delivery }
import ../src/layer { Seam }
import ../src/mix { Mix }
import ../src/samples { low_job, truckload }
import ../src/schedule { Leftover }
import ../src/units { liter }
import ./answers { peak_loads }

test "the pour halts, and doesn't wait for the layer below to set" {
  plan = Plan(low_job(30_000, [truckload(1, 1000, 0), truckload(2, 1000, 12_000)], reach: 150))
  expect plan.layers().size == 1 and plan.pauses().is_empty() and plan.seams().is_empty()
  expect plan.leftovers()[1] == Leftover { volume: 1000 * liter, reason: :would_overload(0) }
  expect plan.ending() == :halted(0) and peak_loads(plan) == [12_500, 0]
}

test "a layer that has set is loosened, and still leaves a seam" {
  plan = Plan(low_job(40_000, [truckload(1, 1000, 0), truckload(2, 1000, 20_000)], reach: 150))
  upper = plan.layers()[1]
  expect (upper.starts_at, upper.ends_at, upper.lowest_vibrated) == (20_000, 20_360, 0)
  expect plan.seams() == [Seam { upper_layer: 1, height: 1000, set_at: 14_400, covered_at: 20_000 }]
  expect plan.ending() == :full and peak_loads(plan) == [37_500, 12_500]
}

test "a film that has set doesn't hide the soft concrete under it" {
  film = Delivery { ..truckload(2, 50, 400), mix: 1 }
  var job = low_job(40_000, [truckload(1, 1000, 0), film, truckload(3, 950, 6000)], reach: 150)
  job.mixes.push(Mix { ..job.mixes[0], workable_for: 600, sets_after: 1200 })

  plan = Plan(job)
  expect plan.layers()[2].starts_at == 6000 and plan.layers()[2].lowest_vibrated == 0
  expect plan.seams() == [Seam { upper_layer: 2, height: 1050, set_at: 1600, covered_at: 6000 }]
  expect plan.ending() == :full and peak_loads(plan) == [37_500, 12_500]
}

test "a vibrator with no reach stays in the new layer" {
  plan = Plan(low_job(30_000, [truckload(1, 1000, 0), truckload(2, 1000, 12_000)], reach: 0))
  expect plan.layers()[1].starts_at == 12_000 and plan.layers()[1].lowest_vibrated == 1
  expect plan.pauses().is_empty() and plan.seams().is_empty()
  expect plan.ending() == :full and peak_loads(plan) == [12_500, 12_500]
}

test "a second day's pour halts on the old concrete, if the vibrator reaches it" {
  trucks = [truckload(7, 1000, 0, arrives_at: 600), truckload(8, 1000, 86_400, arrives_at: 87_000)]
  halted = Plan(low_job(30_000, trucks, reach: 1, changeover: 300))
  expect halted.leftovers()[1] == Leftover { volume: 1000 * liter, reason: :would_overload(0) }
  expect halted.ending() == :halted(0)

  full = Plan(low_job(30_000, trucks, reach: 0, changeover: 300))
  expect full.ending() == :full and peak_loads(full) == [12_500, 12_500]
  expect full.seams().map(seam => seam.height) == [1000]
}
