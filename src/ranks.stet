import sorted

// Returns the value that has this share of the others below it, rounding down.
pub fn quantile(take values: List<F64>, share: F64) -> F64 {
  require not values.is_empty()

  at = (F64(values.size - 1) * share).to_int_clamped(0, values.size - 1)
  sorted.select_nth(edit values, at, (a, b) => a < b)
  values[at]
}

expect quantile([5.0], 0.5) == 5.0
expect [0.0, 0.5, 1.0].map(share => quantile([4.0, 1.0, 3.0, 2.0], share)) == [1.0, 2.0, 4.0]
