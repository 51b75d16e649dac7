import ./samples { setting_of, tied }
import ./waves { Phase }

// As this depth phase rises, the determinant is 65 up to 97, and then 25. At 120 the string
// touches.
fn at_depth(phase: Phase) -> Setting { setting_of((3, 4, 7), (0, 30, phase)) }

test "news of a change lasts until the next gesture" {
  var watch = Watch(tied(at_depth(96)))
  expect watch.verdict is none
  watch.move_to(at_depth(97))
  expect watch.verdict == some(:undecided(65))
  watch.move_to(at_depth(98), is_same_gesture: true)
  watch.move_to(at_depth(99), is_same_gesture: true)
  expect watch.verdict == some(:different(65, 25))
  watch.move_to(at_depth(100))
  expect watch.verdict == some(:undecided(25))
}

test "going back in the same gesture is another change" {
  var watch = Watch(tied(at_depth(97)))
  watch.move_to(at_depth(98))
  watch.move_to(at_depth(97), is_same_gesture: true)
  expect watch.verdict == some(:different(25, 65))
}

test "a touch is no knot, so the next knot is compared with the one before it" {
  var watch = Watch(tied(at_depth(75)))
  watch.move_to(at_depth(120))
  expect watch.knot() is none
  watch.move_to(at_depth(121))
  expect watch.verdict == some(:different(65, 25))
}

// So few stops that a gesture often stays where it is, touches, or keeps its determinant.
table Stop | phase: Phase | determinant: Int? {
  low      | 96           | 65
  under    | 97           | 65
  over     | 98           | 25
  high     | 119          | 25
  touching | 120          | none
}

test "after any gestures, the verdict tells of the last one that reached another knot" (
  gestures: List<List<Stop>>,
) {
  var watch = Watch(tied(at_depth(96))), stop = Stop.low, known = 65
  var expected: Verdict? = none
  for gesture in gestures {
    var change: Verdict? = none
    for step, next in gesture {
      watch.move_to(at_depth(next.phase), is_same_gesture: step > 0)
      if next != stop and next.determinant is some(value) {
        if value != known { change = :different(known, value) }
        expected = change else Verdict.undecided(value)
        known = value
      }

      stop = next
      expect watch.verdict == expected
    }
  }
}
