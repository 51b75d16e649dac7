// atlas.tests checks that no clear knot lacks a place.
import ./samples { found_by_depth, setting_of, tied }

test "there are 43 places, smallest first, and eight are rare" {
  expect all.size == 43 and every i in 1..43 { all[i - 1].determinant < all[i].determinant }
  expect all.filter(it => it.is_rare).map(it => it.determinant)
    == [23, 33, 505, 681, 2009, 3425, 14_641, 83_647]
}

test "every hint is another determinant's knot, and the depth dial leads on to a clear one" {
  set_time_limit(5m)
  for it in all {
    expect tied(it.hint).determinant != it.determinant
    expect not found_by_depth(it.hint, it.determinant).is_empty()
  }
}

test "a degree either way loses the clear 14,641" {
  knots = [137, 138, 139].map(depth => tied(setting_of((5, 7, 9), (0, 5, Phase(depth)))))
  expect knots.map(it => (it.determinant, it.pass.millimeters))
    == [(14_641, 13), (14_641, 20), (14_641, 17)]
}
