// Solves linear equations. Each row has a coefficient for each unknown, and then its right side.
// Returns none if there's no single solution.
pub fn solve(take rows: List<List<F64>>) -> List<F64>? {
  require every row in rows { row.size == rows.size + 1 }
  claim if result is some(solution) { solution.size == (old rows).size }

  count = rows.size
  for column in 0..count {
    // Dividing by the largest coefficient loses the fewest digits.
    largest = try rows[column..].find_max_by(row => row[column].abs())
    rows.swap(column, column + largest)
    pivot = rows[column].map(value => value / rows[column][column])
    for edit row in rows {
      factor = row[column]
      for at in column..=count { row[at] -= factor * pivot[at] }
    }

    rows[column] = pivot
  }

  solution = rows.map(row => row[count])
  if solution.all(value => value.is_finite()) { solution } else { none }
}

expect solve([[0.0, 2.0, 6.0], [4.0, 1.0, 11.0]]) == [2.0, 3.0]
expect solve([[1.0, 2.0, 3.0], [2.0, 4.0, 6.0]]) is none
