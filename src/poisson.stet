// The exact two-sided 95% limits on the mean of a Poisson count.

// The chance that's left beyond each limit, and the same point of a normal distribution.
const tail = 0.025
const deviations = 1.959964

// Newton's method doubles the right digits in each step. This is enough for the worst first guess,
// which is for the low limit of a count of 1.
const steps = 4

// The mean at which a count this large or larger has a chance of `tail`.
pub fn low(count: Size) -> F64 {
  if count == 0 { return 0.0 }

  n = F64(count)
  var mean = guess(n, -deviations)
  for _ in 0..steps {
    mean -= (series(k => mean / (n + k)) - tail / chance(n, mean)) * mean / n
  }

  mean
}

// The mean at which a count this small or smaller has a chance of `tail`.
pub fn high(count: Size) -> F64 {
  n = F64(count)
  var mean = guess(n + 1.0, deviations)
  for _ in 0..steps {
    mean += series(k => (n + 1.0 - k) / mean) - tail / chance(n, mean)
  }

  mean
}

// Wilson and Hilferty's approximation to a quantile of the gamma distribution.
fn guess(shape: F64, z: F64) -> F64 {
  shape * (1.0 - 1.0 / (9.0 * shape) + z / (3.0 * shape.sqrt())).powi(3)
}

// The chance of a count of exactly `n`. Its factors would overflow, so this adds their logarithms.
fn chance(n: F64, mean: F64) -> F64 { (n * mean.ln() - mean - (n + 1.0).ln_gamma()).exp() }

// Adds up the chances in a tail, as multiples of its first. `ratio(k)` is the chance that's k
// places further out, over the one before it. They fade within a few times the count's square root.
inline fn series(ratio: fn(F64) -> F64) -> F64 {
  var sum = 0.0, term = 1.0, k = 0.0
  while term > sum * F64.epsilon() {
    sum += term
    k += 1.0
    term *= ratio(k)
  }

  sum
}
