// Why glances leave the drifts of the model without gaze just as they are, despite rounding.
part of model

// Adding a zero can only change the sign of another zero, which this ignores.
spec fn is_same(a: F64, b: F64) -> Bool { a == b or a.is_nan() and b.is_nan() }

spec fn has_no_gains<n>(gains_per_ms: [[F64; n]; 2], column: Int) -> Bool {
  0 <= column < n and gains_per_ms[0][column] == 0.0 and gains_per_ms[1][column] == 0.0
}

spec fn are_unmoved<n>(
  exact: [F64; n],
  without_gaze: [F64; n],
  gains_per_ms: [[F64; n]; 2],
) -> Bool {
  every column in 0..n {
    if has_no_gains(gains_per_ms, column) { is_same(exact[column], without_gaze[column]) }
  }
}

spec fn is_steady(pull: F64, total: F64, given: F64, steps: Int) -> Bool {
  is_same(total, steady_total(pull, steps))
    and is_same(given, whole_units(steady_total(pull, steps)))
}

proof fn same_as_same(a: F64, b: F64, c: F64) {
  claim if is_same(a, b) and is_same(b, c) { is_same(a, c) }
}

proof fn same_sums(a: F64, b: F64, c: F64, d: F64) {
  claim if is_same(a, b) and is_same(c, d) { is_same(a + c, b + d) }
}

proof fn same_units(a: F64, b: F64) {
  claim if is_same(a, b) { is_same(whole_units(a), whole_units(b)) }
}

proof fn same_drifts(a: F64, b: F64, c: F64, d: F64) {
  claim if is_same(a, b) and is_same(c, d) { drift_between(a, c) == drift_between(b, d) }
}

proof fn step_stays_steady(pull: F64, exact: F64, total: F64, given: F64, step: Int) {
  require step >= 0
  claim if is_same(exact, pull) and is_steady(pull, total, given, step) {
    due = whole_units(total + exact)
    is_steady(pull, total + exact, due, step + 1)
      and drift_between(given, due) == steady_drift(pull, step)
  }

  same_sums(total, steady_total(pull, step), exact, pull)
  same_units(total + exact, steady_total(pull, step + 1))
  same_drifts(
    given,
    whole_units(steady_total(pull, step)),
    whole_units(total + exact),
    whole_units(steady_total(pull, step + 1)),
  )
}
