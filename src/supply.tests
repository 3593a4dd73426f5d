import ./samples { low_job, plain_supply }
import ./units { liter }

fn problem_with(given: Supply) -> Problem? {
  given.validate(low_job(50_000).mixes) catch problem { return problem }
  none
}

expect problem_with(plain_supply) is none

test "a supply needs one of the job's mixes, at a temperature on its curve" {
  expect problem_with(Supply { ..plain_supply, mix: 1 }) == :unknown_supply_mix
  expect problem_with(Supply { ..plain_supply, temperature: each(19, 21) })
    == :supply_temperature_off_curve
}

test "a supply needs trucks, each listed once" {
  expect problem_with(Supply { ..plain_supply, trucks: [] }) == :no_trucks
  expect problem_with(Supply { ..plain_supply, trucks: [7, 8, 7] }) == :truck_listed_twice(2)
}

test "a plant may close as it opens, but no sooner" {
  expect problem_with(Supply { ..plain_supply, closes_at: 0 }) is none
  expect problem_with(Supply { ..plain_supply, closes_at: -1 }) == :closes_before_opening
}

test "a truck holds from one step to a thousand" {
  expect problem_with(Supply { ..plain_supply, truck_volume: 249 * liter }) == :truck_too_small
  expect problem_with(Supply { ..plain_supply, truck_volume: 250 * liter }) is none

  by_the_liter = Supply { ..plain_supply, step: liter }
  expect problem_with(by_the_liter) is none
  expect problem_with(Supply { ..by_the_liter, truck_volume: 1000 * liter + each(1, liter) })
    == :truck_too_large

  most = Int.max_value()
  expect problem_with(Supply { ..plain_supply, truck_volume: most, step: most }) is none
}
