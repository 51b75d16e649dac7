import ./samples { stevedore, three_twist }

test "a glide takes a moment, and then arrives exactly" {
  var scene = Scene(three_twist(), Turn { yaw: 0.0, pitch: 0.0 })
  goal = Scene(stevedore(), Turn { yaw: 90.0, pitch: 0.0 })
  scene.glide(goal, 0.016)
  expect 0.0 < scene.turn.yaw < 45.0 and scene.points != goal.points
  for _ in 0..60 { scene.glide(goal, 0.016) }
  expect scene == goal
}
