import math { pi }

// A mean and its 95% confidence interval, which one value alone can't give.
pub data Estimate { mean: F64, interval: Interval? }

pub data Interval { low: F64, high: F64 }

pub fn estimate_mean(values: [F64]) -> Estimate {
  require values.size > 0

  count = F64(values.size)
  mean = values.sum() / count
  if values.size == 1 { return Estimate { mean, interval: none } }

  variance = values.sum(value => (value - mean).powi(2)) / (count - 1.0)
  margin = critical_t(values.size - 1) * (variance / count).sqrt()
  Estimate { mean, interval: Interval { low: mean - margin, high: mean + margin } }
}

// Returns the t that has 95% of Student's distribution between it and its negative.
fn critical_t(degrees: Int) -> F64 {
  var low = 0.0, high = pi / 2.0
  for _ in 0..50 {
    middle = (low + high) / 2.0
    if share_within(middle, degrees) < 0.95 { low = middle } else { high = middle }
  }

  low.tan() * F64(degrees).sqrt()
}

// Returns the share of Student's distribution within tan(angle) * sqrt(degrees) of 0. These are
// Abramowitz and Stegun's series 26.7.3 and 26.7.4.
fn share_within(angle: F64, degrees: Int) -> F64 {
  is_odd = degrees % 2 == 1
  cosine = angle.cos()
  var term = if is_odd { cosine } else { 1.0 }, series = 0.0
  for power in degrees % 2..degrees - 1 by 2 {
    series += term
    term *= cosine * cosine * F64(power + 1) / F64(power + 2)
  }

  if is_odd { (angle + angle.sin() * series) * 2.0 / pi } else { angle.sin() * series }
}

test "critical values match the printed tables" {
  (degrees, t) = each((1, 12.706), (2, 4.303), (3, 3.182), (10, 2.228), (29, 2.045), (1000, 1.962))
  expect critical_t(degrees).is_near(t, 0.001)
}

test "a mean and its interval" {
  expect estimate_mean([4.0]) == Estimate { mean: 4.0, interval: none }
  expect estimate_mean([4.0, 4.0]).interval == Interval { low: 4.0, high: 4.0 }

  found = estimate_mean([1.0, 2.0, 3.0, 6.0])
  expect found.mean == 3.0
  expect found.interval is some(range)
    and range.low.is_near(-0.437, 0.001)
    and range.high.is_near(6.437, 0.001)
}
