import ./samples { likely_knot, setting_of, square_knot, stevedore, three_twist }

// The slow way: try every two of many points. They're on different stretches of the string if they
// get further apart when each takes a step along it toward the other.
fn nearest_of_all_pairs(setting: Setting, count: Int) -> F64 {
  points = List.filled_by(count, i => setting.point_at(F64(i) / F64(count)))
  var nearest = F64.infinity()
  for i in 0..count {
    for apart in 3..=count / 2 {
      gap = points[i].distance_to(points[(i + apart) % count])
      if gap < nearest
          and gap < points[(i + 1) % count].distance_to(points[(i + apart - 1) % count]) {
        nearest = gap
      }
    }
  }

  nearest * 500.0
}

test "the gap is within a few millimeters of what trying every pair finds" {
  setting = each(three_twist(), stevedore(), square_knot(), setting_of((7, 8, 9), (10, 25, 0)))
  gap = F64(closest_pass(setting).millimeters)
  expect gap <= nearest_of_all_pairs(setting, 3000) < gap + 3.0
}

test "no two stretches of the string are nearer than the gap" {
  setting = likely_knot(u32(each(0..40)))
  expect F64(closest_pass(setting).millimeters) <= nearest_of_all_pairs(setting, 700)
}

test "a string that touches itself has no gap" {
  setting = each(
    setting_of((2, 4, 5), (10, 33, 71)),
    setting_of((3, 5, 9), (10, 33, 71)),
    setting_of((4, 4, 4), (0, 0, 0)),
    setting_of((3, 2, 7), (30, 20, 1)),
    setting_of((3, 2, 7), (60, 11, 20)),
    setting_of((3, 2, 7), (41, 0, 90)),
  )
  expect closest_pass(setting).millimeters == 0
}

test "the exact test for touching agrees with the search, for any setting" (setting: Setting) {
  if setting.touch() is not none { expect closest_pass(setting).millimeters == 0 }
}

test "the place of a touch is on the string" {
  setting = setting_of((3, 2, 7), (60, 11, 20))
  place = closest_pass(setting).place
  expect List
    .filled_by(4000, i => setting.point_at(F64(i) / 4000.0))
    .any(it => it.distance_to(place) < 0.01)
}
