import ./space { Turn }

const top = Pose { free_turn: Turn { yaw: 2.0, pitch: 2.0 }, side: :top }

fn landed() -> Hand {
  var hand = Hand()
  hand.land(top)
  hand
}

fn shift(right: F64, down: F64) -> Shift { Shift { right, down } }

test "a mouse turns the ornament at once, even straight up, and leaves nothing to undo" {
  var hand = Hand()
  expect hand.move(shift(0.0, -1.0)) == shift(0.0, -1.0)
  expect hand.lift() is none and hand.cancel() is none
}

test "a finger turns it once it's past 16 pixels sideways, by all of the way so far" {
  way = each(1.0, -1.0)
  var hand = landed()
  expect hand.move(shift(16.0 * way, 3.0)) is none
  expect hand.move(shift(way, 0.0)) == shift(17.0 * way, 3.0)
  expect hand.move(shift(0.0, 90.0)) == shift(0.0, 90.0)
  expect hand.lift() is none
}

test "a finger that goes at least as far up or down turns it only when it's lifted" {
  motion = shift(40.0, each(40.0, -40.0, -150.0))
  var hand = landed()
  expect hand.move(motion) is none
  expect hand.lift() == motion
}

test "a tap doesn't turn it" {
  var hand = landed()
  expect hand.lift() is none
}

test "a second finger doesn't begin the touch again" {
  var hand = landed()
  expect hand.move(shift(10.0, 0.0)) is none
  hand.land(Pose { ..top, side: none })
  expect hand.move(shift(10.0, 0.0)) == shift(20.0, 0.0)
  expect hand.cancel() == top
}

test "on any path, a touch that's lifted turns it all the way, and one that's taken leaves no turn" (
  path: List<(i8, i8)>,
  is_taken: Bool,
) {
  var hand = landed(), traveled = no_shift, turned = no_shift, has_turned = false
  for (right, down) in path {
    step = shift(F64(right), F64(down))
    traveled += step
    if hand.move(step) is some(it) { (turned, has_turned) = (turned + it, true) }
  }

  if is_taken {
    expect hand.cancel() == if has_turned { some(top) } else { none }
  } else {
    expect turned + (hand.lift() else no_shift) == traveled
  }

  expect hand == Hand()
}
