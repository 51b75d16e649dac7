import ./samples { near_miss, setting_of, square_knot, stevedore, three_twist, tied }

test "each setting is counted under what became of it" {
  collection = Collection([stevedore()])
  touching = setting_of((3, 2, 7), (30, 20, 1))
  var tally = Tally {}
  for setting in [near_miss(), touching, touching, square_knot(), stevedore(), three_twist()] {
    tally.count(judge(setting, collection))
  }

  expect tally == Tally { found: 1, too_close: 3, not_new: 2 } and tally.tried() == 6
}

test "random settings soon fill a collection, and there's still a surprise left" {
  var rng = random.new(each(0..10)), collection = Collection([])
  for _ in 0..400 {
    if judge(random_setting(edit rng), collection) is :found(new) { _ = collection.add(new) }
    if collection.is_full() { break }
  }

  expect collection.is_full()
  new = surprise(edit rng, collection, collection.knots[0]) else panic("nothing was found")
  expect collection.refusal(new) == some(:full)
}

test "a surprise is never the knot on the dials, or one that might be a plain loop" {
  var rng = random.new(each(0..60))
  new = surprise(edit rng, Collection([]), tied(stevedore())) else panic("nothing was found")
  expect new.determinant is not 1 | 9
}
