const ordinary = Mix {
  unit_weight: 25_000,
  stiffening: [
    StiffeningPoint { age: 1000, share: 900 },
    StiffeningPoint { age: 4000, share: 100 },
  ],
  warmth: [WarmthPoint { temperature: 5, pace: 500 }, WarmthPoint { temperature: 20, pace: 1000 }],
  workable_for: 5000,
  sets_after: 10_000,
}

test "concrete starts as a liquid, follows its curve, and stays at the last point" {
  for (age, share) in [(0, 1000), (500, 950), (1000, 900), (2500, 500), (4000, 100), (9999, 100)] {
    expect share_at(ordinary.stiffening, age) == share
  }
}

test "a share is rounded up" {
  expect share_at(ordinary.stiffening, 1003) == 900
  expect share_at(ordinary.stiffening, 1004) == 899
}

test "a mix with no stiffening curve stays liquid" (age: Seconds) {
  expect share_at([], age) == liquid
}

test "the pace is read between the points, and never guessed beyond them" {
  expect pace_at(ordinary.warmth, 5) == 500
  expect pace_at(ordinary.warmth, 10) == 666
  expect pace_at(ordinary.warmth, 20) == 1000
  expect pace_at(ordinary.warmth, each(4, 21)) is none
  expect pace_at([], 20) is none
}

test "cold concrete lasts longer" {
  expect ordinary.seconds_to_set(1000) == 10_000 and ordinary.seconds_workable(1000) == 5000
  expect ordinary.seconds_to_set(666) == 15_016 and ordinary.seconds_workable(666) == 7507
}
