import random

test "a score that equals the threshold meets it" {
  var pace = Pace(10)
  expect not pace.admit(99_999)
  expect pace.threshold == 99_950
  expect pace.admit(99_950)
  expect pace.threshold == 104_900
}

test "the threshold falls no further than its floor" {
  var pace = Pace(1_000)
  for _ in 0..100 { expect not pace.admit(19_999) }

  expect pace.threshold == 20_000
  expect pace.admit(20_000)
}

test "once it has settled, a reader gets about as many as they want, or fewer at the floor" {
  wanted: Wanted = each(1, 10, 100, 500)
  best_score = each(60_000, 300_000, 1_000_000)
  var pace = Pace(wanted), rng = random.new(1), delivered = 0, has_reached_floor = false
  for _ in 0..20_000 { _ = pace.admit(rng.below(best_score)) }
  for _ in 0..20_000 {
    if pace.admit(rng.below(best_score)) { delivered += 1 }
    if pace.threshold == min_threshold { has_reached_floor = true }
  }

  slack = 2 + wanted / 10
  expect delivered <= 20 * wanted + slack
  expect delivered >= 20 * wanted - slack or has_reached_floor
}
