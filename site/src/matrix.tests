expect absolute_determinant([]) == 1
expect absolute_determinant([[-4]]) == 4
expect absolute_determinant([[2, 4], [3, 6]]) == 0
expect absolute_determinant([[0, 1], [1, 0]]) == 1

type Small = Int where -9 <= it <= 9

// The proof compares the code with Laplace's expansion. This checks that by another formula.
test "it agrees with the rule of Sarrus" (a: [Small; 3], b: [Small; 3], c: [Small; 3]) {
  down = a[0] * b[1] * c[2] + a[1] * b[2] * c[0] + a[2] * b[0] * c[1]
  up = a[2] * b[1] * c[0] + a[0] * b[2] * c[1] + a[1] * b[0] * c[2]
  rows: List<List<Int>> = [[a[0], a[1], a[2]], [b[0], b[1], b[2]], [c[0], c[1], c[2]]]
  expect absolute_determinant(rows) == (down - up).abs()
}
