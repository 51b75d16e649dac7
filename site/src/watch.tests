import ./samples { setting_of, tied }
import ./waves { Phase }

// As this depth phase rises, the determinant is 65 up to 97, and then 25. At 120 the string
// touches.
fn at_depth(phase: Phase) -> Setting { setting_of((3, 4, 7), (0, 30, phase)) }

test "news of a change lasts until the next gesture" {
  var watch = Watch(tied(at_depth(96)))
  expect watch.verdict is none
  watch.move_to(at_depth(97))
  expect watch.verdict == some(:undecided(65))
  watch.move_to(at_depth(98), is_same_gesture: true)
  watch.move_to(at_depth(99), is_same_gesture: true)
  expect watch.verdict == some(:different(65, 25))
  watch.move_to(at_depth(100))
  expect watch.verdict == some(:undecided(25))
}

test "going back in the same gesture is another change" {
  var watch = Watch(tied(at_depth(97)))
  watch.move_to(at_depth(98))
  watch.move_to(at_depth(97), is_same_gesture: true)
  expect watch.verdict == some(:different(25, 65))
}

test "a touch is no knot, so the next knot is compared with the one before it" {
  var watch = Watch(tied(at_depth(75)))
  watch.move_to(at_depth(120))
  expect watch.knot() is none
  watch.move_to(at_depth(121))
  expect watch.verdict == some(:different(65, 25))
}
