// The size of a square matrix's determinant, worked out in whole numbers alone.
import ./laplace { determinant }

// Clears the columns one at a time, from the last, and multiplies the entries that are left.
pub fn absolute_determinant(matrix: List<List<Int>>) -> Int {
  proved require is_wide_enough(matrix)
  claim result == determinant(matrix).abs()

  var rows = copy matrix, product = 1
  while not rows.is_empty() {
    invariant product * determinant(rows).abs() == determinant(matrix).abs()

    column = rows.size - 1
    pivot = clear_column(edit rows, column)
    proof laplace.lone_entry(rows, pivot, rows.size)
    product *= rows[pivot][column].abs()
    _ = rows.remove(pivot)
  }

  product
}

// Entries beyond the square are ignored, so a column needn't be cut off when a row is removed.
pub spec fn is_wide_enough(rows: [List<Int>]) -> Bool {
  every row in rows { row.size >= rows.size }
}

// Euclid's algorithm, run on whole rows, until only the row that's returned has an entry in the
// column. Unlike the usual elimination, it makes no fractions.
fn clear_column(edit rows: List<List<Int>>, column: Int) -> Int {
  proved require is_wide_enough(rows) and 0 <= column < rows.size
  claim is_wide_enough(rows) and rows.size == old rows.size
  claim determinant(rows) == determinant(old rows)
  claim 0 <= result < rows.size
  claim every i, row in rows { i == result or row[column] == 0 }

  loop {
    invariant is_wide_enough(rows) and rows.size == old rows.size
    invariant determinant(rows) == determinant(old rows)

    pivot = smallest_in(rows, column)
    if is_alone_in(rows, pivot, column) { return pivot }
    for other in 0..rows.size {
      if other != pivot and rows[other][column] != 0 {
        add_multiple(edit rows, other, pivot, -(rows[other][column] / rows[pivot][column]))
      }
    }
  }
}

// The row whose entry is nearest to 0 without being 0, if there's one. With other pivots the
// entries grow until they overflow, even though the determinant is small.
fn smallest_in(rows: [List<Int>], column: Int) -> Int {
  require not rows.is_empty()
  claim 0 <= result < rows.size

  var best = 0
  for i, row in rows {
    (entry, least) = (row[column].abs(), rows[best][column].abs())
    if entry != 0 and (least == 0 or entry < least) { best = i }
  }

  best
}

fn is_alone_in(rows: [List<Int>], pivot: Int, column: Int) -> Bool {
  for i, row in rows {
    if i != pivot and row[column] != 0 { return false }
  }

  true
}

// Adds `factor` times the source row to the target row.
fn add_multiple(edit rows: List<List<Int>>, target: Int, source: Int, factor: Int) {
  proved require is_wide_enough(rows)
  proved require 0 <= target < rows.size and 0 <= source < rows.size and target != source
  claim is_wide_enough(rows) and rows.size == old rows.size
  claim determinant(rows) == determinant(old rows)
  claim every i, row in rows { i == target or identical(row, (old rows)[i]) }

  sum = List.filled_by(rows.size, i => rows[target][i] + factor * rows[source][i])
  proof laplace.adding_a_multiple(rows, target, source, factor, sum)
  rows[target] = sum
}
