import ./mix { StiffeningPoint }
import ./samples { hour, plain_job, truckload }

fn problem_after(change: fn(edit Job)) -> Problem? {
  var job = plain_job(50_000, [truckload(7, 1000, 0), truckload(8, 1000, 0)])
  change(edit job)
  job.validate() catch problem { return problem }
  none
}

test "drawings may be listed in any order, and ties may overlap" {
  expect problem_after(job => job.ties.reverse()) is none
  expect problem_after(job => { job.ties[0].top = 5000 }) is none
}

test "a form with a missing or flat section is refused" {
  expect problem_after(job => job.sections.clear()) == :gap_in_form(0)
  expect problem_after(job => { job.sections[0].bottom = 1 }) == :gap_in_form(0)
  expect problem_after(job => { job.sections[0].bottom = 4000 }) == :flat_section(0)

  floating = Section { bottom: 4001, top: 5000, length: 1, thickness: 1 }
  expect problem_after(job => job.sections.push(floating)) == :gap_in_form(4000)
}

test "a form that isn't tied all the way up is refused" {
  expect problem_after(job => job.ties.clear()) == :gap_in_ties(0)
  expect problem_after(job => { job.ties[1].bottom = 1001 }) == :gap_in_ties(1000)
  expect problem_after(job => { job.ties[3].top = 3999 }) == :gap_in_ties(3999)
  expect problem_after(job => { job.ties[2].top = 2000 }) == :flat_tie(2)
}

type Meter = Int where 0 <= it <= 4

test "a refusal names the lowest band that no tie holds" (rows: List<(Meter, Meter)>) {
  ties = rows.map(((one, other)) => Tie {
    bottom: min(one, other) * 1000,
    top: (max(one, other) + 1) * 1000,
    width: 1000,
    capacity: 50_000,
  })

  problem = problem_after(job => { job.ties = ties })
  bare = [0, 1000, 2000, 3000].filter(level => not ties.any(tie => tie.bottom <= level < tie.top))
  if bare.first() is some(level) {
    expect problem == :gap_in_ties(level)
  } else {
    expect problem is none
  }
}

test "curves that are out of order, or soften with age, are refused" {
  point =
    each(StiffeningPoint { age: 4 * hour, share: 0 }, StiffeningPoint { age: 5 * hour, share: 1 })
  expect problem_after(job => job.mixes[0].stiffening.push(point)) == :bad_stiffening_curve(0)
  expect problem_after(job => job.mixes[0].warmth.reverse()) == :bad_warmth_curve(0)
  expect problem_after(job => { job.mixes[0].workable_for = 4 * hour }) == :workable_after_set(0)
}

test "a stiffening curve has to start as a liquid" {
  (share, later_points) = (each(0, 999, 1000), each(0, 1))
  problem = problem_after(job => {
    job.mixes[0].stiffening.truncate(later_points)
    job.mixes[0].stiffening.insert(0, StiffeningPoint { age: 0, share })
  })

  if share == 1000 { expect problem is none } else { expect problem == :bad_stiffening_curve(0) }
}

test "a delivery that the curves or the clock can't account for is refused" {
  temperature = each(4, 36)
  expect problem_after(job => { job.deliveries[1].temperature = temperature })
    == :temperature_off_curve(1)
  expect problem_after(job => { job.deliveries[1].mix = 1 }) == :unknown_mix(1)
  expect problem_after(job => { job.deliveries[1].mixed_at = 1 }) == :arrives_before_mixed(1)
}

test "a form whose volume can't be counted is refused" {
  cube = Section { bottom: 0, top: 1_000_000, length: 1_000_000, thickness: 1_000_000 }
  expect problem_after(job => job.sections.grow_by(10, cube)) == :form_too_large
}
