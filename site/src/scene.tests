import ./samples { stevedore, three_twist }

test "a glide takes a moment, and then arrives exactly" {
  var scene = Scene(three_twist(), Turn { yaw: 0.0, pitch: 0.0 })
  goal = Scene(stevedore(), Turn { yaw: 90.0, pitch: 0.0 })
  scene.glide(goal, 0.016)
  expect 0.0 < scene.turn.yaw < 45.0 and scene.points != goal.points
  for _ in 0..60 { scene.glide(goal, 0.016) }
  expect scene == goal
}

test "the bulbs flare when the determinant changes, and only then" {
  var scene = Scene(three_twist(), Turn { yaw: 0.0, pitch: 0.0 })
  goal = Scene(stevedore(), scene.turn)
  scene.glide(goal, 0.016)
  expect scene.flare == 0.0
  scene.glide(Scene { ..goal, determinant: 9 }, 0.016)
  expect scene.flare == 1.0
  scene.glide(Scene { ..goal, determinant: 9 }, 1.0)
  expect scene.flare == 0.0
}
