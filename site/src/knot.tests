import ./samples { setting_of, square_knot, stevedore, three_twist, tied }

expect tie(setting_of((3, 2, 7), (30, 20, 1))) is none

test "knots with different determinants are called different" {
  expect compare(tied(three_twist()), tied(stevedore())) == :different(7, 9)
}

// These two really are different knots, which is why equal values must prove nothing.
test "the stevedore knot and the square knot are left undecided" {
  expect compare(tied(stevedore()), tied(square_knot())) == :undecided(9)
}

test "even a knot and itself are left undecided" {
  expect compare(tied(stevedore()), tied(stevedore())) == :undecided(9)
}
