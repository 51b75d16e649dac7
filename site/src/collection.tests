import ./samples { likely_knot, near_miss, setting_of, square_knot, stevedore, three_twist, tied }

test "a knot is refused if it nearly touches itself or its determinant is taken" {
  var collection = Collection([])
  expect collection.add(tied(stevedore())) is none
  expect collection.add(tied(near_miss())) == some(:nearly_touches)
  expect collection.add(tied(square_knot())) == some(:determinant_taken)
  expect collection.add(tied(three_twist())) is none
  expect collection.settings() == [stevedore(), three_twist()]
}

test "settings from outside get the same checks" {
  touching = setting_of((2, 4, 5), (1, 2, 3))
  collection = Collection([touching, near_miss(), square_knot(), stevedore(), three_twist()])
  expect collection.settings() == [square_knot(), three_twist()]
}

test "it fills up, and then takes no more" {
  var collection = Collection(List.filled_by(400, seed => likely_knot(u32(seed))))
  expect collection.knots.size == 15
  refusals = List
    .filled_by(100, seed => likely_knot(u32(400 + seed)))
    .filter_map(it => knot.tie(it))
    .map(it => collection.refusal(it))
  expect refusals.has(some(:full)) and not refusals.has(none)
}

test "settings keep their order, and a refused one doesn't use up a place" {
  settings = List.filled_by(400, seed => likely_knot(u32(seed)))
  full = Collection(settings).settings()
  expect Collection(full.reversed()).settings() == full.reversed()
  expect Collection([near_miss()] + full.flat_map(it => [it, it])).settings() == full
}
