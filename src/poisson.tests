// These were found by bisection, in arithmetic with 40 digits.
test "the limits are right to nine digits, for small counts and large" {
  (count, lowest, highest) = each(
    (0, 0.0, 3.68887945411),
    (1, 0.0253178079843, 5.57164339094),
    (2, 0.242209278544, 7.22468766772),
    (3, 0.618672122896, 8.76727306974),
    (10, 4.79538869613, 18.390356042),
    (100, 81.3639912509, 121.626793792),
    (1_000, 938.973018408, 1063.95213602),
    (100_000, 99381.1526637, 100621.74474),
    (1_000_000, 998040.98334, 1001961.91195),
    (5_432_101, 5427533.88502, 5436671.0097),
    (100_000_000, 99980401.3073, 100019601.587),
  )

  expect low(count).is_near(lowest, 1e-9 * lowest)
  expect high(count).is_near(highest, 1e-9 * highest)
}

// The chance of a count below `end`, added up term by term.
fn chance_below(end: Int, mean: F64) -> F64 {
  var sum = 0.0, term = (-mean).exp()
  for k in 0..end {
    sum += term
    term *= mean / F64(k + 1)
  }

  sum
}

test "each limit leaves a chance of 2.5% beyond it" {
  for count in 0..600 {
    expect chance_below(count + 1, high(count)).is_near(0.025, 1e-10)
    expect count == 0 or chance_below(count, low(count)).is_near(0.975, 1e-10)
  }
}

test "a count lies between its limits, and they rise with it" (drawn: u32) {
  count = Int(drawn)
  expect 0.0 <= low(count) <= F64(count) < high(count)
  expect low(count) < low(count + 1) and high(count) < high(count + 1)
}
