// Signs that the ratings may mislead a fit. The report warns about each.
import ./trial { Trial }

pub fn has_negative(trials: [Trial]) -> Bool {
  trials.any(trial => min(trial.ratings.left, trial.ratings.right) < 0.0)
}

// Returns whether the highest or the lowest of the trials' ratings is far from all of their others,
// as a code for a missing one would be.
pub fn has_far(trials: [Trial]) -> Bool {
  var values = trials.flat_map(trial => [trial.ratings.left, trial.ratings.right])
  values.sort_by(value => value)
  values.dedup()
  if values.size < 3 { return false }

  last = values.size - 1
  is_far(values[last], values[last - 1], values[0]) or is_far(values[0], values[1], values[last])
}

// Returns whether the value is further from the nearest of the others than three times their span.
fn is_far(value: F64, nearest: F64, furthest: F64) -> Bool {
  // Decimals that are just at that distance on paper may be this much beyond it.
  rounding = 8.0 * F64.epsilon() * max(value.abs(), furthest.abs())
  (value - nearest).abs() > 3.0 * (nearest - furthest).abs() + rounding
}
