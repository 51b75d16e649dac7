// The textbook definition of a determinant, and the facts about it that matrix.stet relies on.
// Nothing here runs. It would take longer than a lifetime on a large knot.

// Laplace's expansion down the last column.
pub spec fn determinant(rows: [List<Int>]) -> Int { expansion(rows, rows.size) }

// The terms of the first `count` rows, with alternating signs. Each is the row's entry in the last
// column, times the determinant of the other rows in the other columns.
pub spec fn expansion(rows: [List<Int>], count: Int) -> Int {
  decreases (rows.size, count)

  if rows.is_empty() { return 1 }
  if count < 1 or count > rows.size { return 0 }
  entry(rows[count - 1], rows.size - 1) * expansion(rows.without(count - 1), rows.size - 1)
    - expansion(rows, count - 1)
}

pub spec fn entry(row: [Int], column: Int) -> Int { row.get(column) else 0 }

// If the last column has only one entry that isn't 0, the expansion has only that term.
pub proof fn lone_entry(rows: [List<Int>], pivot: Int, count: Int) {
  require 0 <= pivot < rows.size and 0 <= count <= rows.size
  require every i, row in rows { i == pivot or entry(row, rows.size - 1) == 0 }

  spec term = entry(rows[pivot], rows.size - 1).abs() * determinant(rows.without(pivot)).abs()
  claim expansion(rows, count).abs() == if pivot < count { term } else { 0 }

  if count > 0 { lone_entry(rows, pivot, count - 1) }
}

// Adding a multiple of one row to another leaves the determinant as it was.
pub proof fn adding_a_multiple(
  rows: [List<Int>],
  target: Int,
  source: Int,
  factor: Int,
  sum: List<Int>,
) {
  require 0 <= target < rows.size and 0 <= source < rows.size and target != source
  require is_combination(sum, rows[target], factor, rows[source], rows.size)
  claim determinant(rows.with_item_at(target, sum)) == determinant(rows)

  linear_in_a_row(rows, target, factor, rows[source], sum, rows.size)
  equal_rows(rows.with_item_at(target, rows[source]), min(target, source), max(target, source))
}

pub spec fn is_combination(sum: [Int], row: [Int], factor: Int, added: [Int], width: Int) -> Bool {
  every i in 0..width { entry(sum, i) == entry(row, i) + factor * entry(added, i) }
}

// The determinant is linear in each row, term by term.
proof fn linear_in_a_row(
  rows: [List<Int>],
  at: Int,
  factor: Int,
  added: List<Int>,
  sum: List<Int>,
  count: Int,
) {
  require 0 <= at < rows.size and 0 <= count <= rows.size
  require is_combination(sum, rows[at], factor, added, rows.size)
  claim expansion(rows.with_item_at(at, sum), count)
    == expansion(rows, count) + factor * expansion(rows.with_item_at(at, added), count)
  decreases (rows.size, count)

  if count == 0 { return }
  last = count - 1
  linear_in_a_row(rows, at, factor, added, sum, last)
  minor = rows.without(last)
  if last == at {
    // The row's own term is linear in its entry, and its minor doesn't depend on it.
    prove identical(rows.with_item_at(at, added).without(last), minor)
  } else {
    moved = if last < at { at - 1 } else { at }
    prove identical(rows.with_item_at(at, sum).without(last), minor.with_item_at(moved, sum))
    prove identical(rows.with_item_at(at, added).without(last), minor.with_item_at(moved, added))
    linear_in_a_row(minor, moved, factor, added, sum, minor.size)
  }
}

// A matrix with two equal rows has a determinant of 0.
proof fn equal_rows(rows: [List<Int>], first: Int, second: Int) {
  require 0 <= first < second < rows.size and identical(rows[first], rows[second])
  claim determinant(rows) == 0
  decreases second

  swapping_neighbors(rows, second - 1, rows.size)
  if first + 1 == second {
    // The swap changes the sign and nothing else, so the determinant is its own negative.
    prove identical(swapped(rows, first), rows)
  } else {
    equal_rows(swapped(rows, second - 1), first, second - 1)
  }
}

spec fn swapped(rows: [List<Int>], at: Int) -> [List<Int>] {
  require 0 <= at < rows.size - 1

  rows.with_item_at(at, rows[at + 1]).with_item_at(at + 1, rows[at])
}

// Swapping a row with the next changes the determinant's sign.
proof fn swapping_neighbors(rows: [List<Int>], at: Int, count: Int) {
  require 0 <= at < rows.size - 1 and 0 <= count <= rows.size and count != at + 1
  claim expansion(swapped(rows, at), count) == -expansion(rows, count)
  decreases (rows.size, count)

  if count == 0 { return }
  last = count - 1
  if last == at + 1 {
    // The two rows trade terms, and those have opposite signs.
    swapping_neighbors(rows, at, at)
    prove identical(swapped(rows, at).without(at), rows.without(at + 1))
    prove identical(swapped(rows, at).without(at + 1), rows.without(at))
  } else {
    moved = if last < at { at - 1 } else { at }
    swapping_neighbors(rows, at, last)
    prove identical(swapped(rows, at).without(last), swapped(rows.without(last), moved))
    swapping_neighbors(rows.without(last), moved, rows.size - 1)
  }
}
