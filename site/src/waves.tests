import ./samples { setting_of, three_twist }

expect phase_of(360) == 0 and phase_of(-1) == 359 and phase_of(725) == 5

test "each wave moves the point along its own axis" {
  // A twelfth of a lap is 30 degrees, so the angles are 60, 180 and 360 degrees.
  point = setting_of((2, 3, 5), (0, 90, 210)).point_at(1.0 / 12.0)
  expect point.distance_to(Point { x: 0.5, y: -1.0, z: 1.0 }) < 1e-9
}

test "the path closes" (setting: Setting) {
  expect setting.point_at(0.0).distance_to(setting.point_at(1.0)) < 1e-9
}

test "a string touches itself when two frequencies share a factor or two waves are in step" {
  expect three_twist().touch() is none
  expect setting_of((6, 5, 9), (1, 2, 4)).touch() == some(:shared_factor(:width, :depth, 3))
  expect setting_of((2, 7, 7), (1, 2, 4)).touch() == some(:shared_factor(:height, :depth, 7))
  expect setting_of((3, 2, 7), (30, 20, 1)).touch() == some(:in_step(:width, :height))
  expect setting_of((3, 2, 7), (60, 11, 20)).touch() == some(:in_step(:width, :depth))
  expect setting_of((3, 2, 7), (41, 0, 90)).touch() == some(:in_step(:height, :depth))
}

test "the passing phases are the ones at which the string touches itself" {
  setting = setting_of((3, 2, 5), (0, 20, 15))
  phases = setting.passing_phases(:width)
  expect phases.map(phase => phase.to_int_clamped())
    == [9, 30, 45, 81, 117, 120, 153, 189, 210, 225, 261, 297, 300, 333]
  for phase in 0..360 {
    turned = setting.with_wave(:width, Wave { frequency: 3, phase })
    expect (turned.touch() is not none) == phases.has(F64(phase))
  }
}
