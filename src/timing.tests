import ./samples { hour, plain_job, truckload }
import ./schedule { Pause }
import ./units { liter }

test "a truckload's pumping time is rounded up for each layer, and stops when the form is full" {
  schedule = Schedule(plain_job(0, []))
  for (liters, seconds) in [(1000, 360), (1002, 362), (9000, 1440)] {
    expect can_pump_within(schedule, liters * liter, seconds)
    expect not can_pump_within(schedule, liters * liter, seconds - 1)
  }
}

test "the wait for a delivery's first layer is known before it's added, however old it would be" {
  schedule = Schedule(plain_job(30_000, [truckload(1, 1000, 0)]))
  expect first_wait(schedule, truckload(2, 700, 360), 360) == :no_wait

  too_old = truckload(2, 2000, -9 * hour, arrives_at: 360)
  expect first_wait(schedule, too_old, each(3240, 9 * hour))
    == :pause(Pause { before_layer: 1, from: 360, until: 3240, tie: 0 })
  expect first_wait(schedule, too_old, 3239) == :too_long(0)
}
