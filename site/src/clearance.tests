import ./samples { likely_knot, setting_of, square_knot, stevedore, three_twist }

// The slow way: try every two of many points. They're on different stretches of the string if they
// get further apart when each takes a step along it toward the other.
fn nearest_of_all_pairs(setting: Setting, count: Int) -> F64 {
  points = List.filled_by(count, i => setting.point_at(F64(i) / F64(count)))
  var nearest = F64.infinity()
  for i in 0..count {
    for apart in 3..=count / 2 {
      gap = points[i].distance_to(points[(i + apart) % count])
      if gap < nearest
          and gap < points[(i + 1) % count].distance_to(points[(i + apart - 1) % count]) {
        nearest = gap
      }
    }
  }

  nearest * 500.0
}

test "the gap is within a few millimeters of what trying every pair finds" {
  setting = each(three_twist(), stevedore(), square_knot(), setting_of((7, 8, 9), (10, 25, 0)))
  gap = F64(closest_pass(setting).millimeters)
  expect gap <= nearest_of_all_pairs(setting, 3000) < gap + 3.0
}

test "no two stretches of the string are nearer than the gap" {
  setting = likely_knot(u32(each(0..40)))
  expect F64(closest_pass(setting).millimeters) <= nearest_of_all_pairs(setting, 700)
}

fn millimeters_between(setting: Setting, start: F64, apart: F64) -> F64 {
  500.0 * setting.point_at(start).distance_to(setting.point_at(start + apart))
}

// Slides two points along the string, in ever smaller steps, for as long as that brings them
// nearer.
fn slid_together(setting: Setting, start: F64, apart: F64, least_apart: F64) -> F64 {
  var best = (millimeters_between(setting, start, apart), start, apart), step = 0.002
  while step > 1e-7 {
    (gap, from, span) = best
    for first in [-step, 0.0, step] {
      for second in [-step, 0.0, step] {
        moved = (span + second - first).clamp(least_apart, 1.0 - least_apart)
        tried = millimeters_between(setting, from + first, moved)
        if tried < best.0 - 1e-6 { best = (tried, from + first, moved) }
      }
    }

    if best.0 == gap { step /= 2.0 }
  }

  best.0
}

// Trying pairs of points is coarse, since on a long string they're centimeters apart. This finds
// the gap itself, from every pair that's nearer than the pairs round it.
fn nearest_by_sliding(setting: Setting) -> F64 {
  fastest =
    [setting.width.frequency, setting.height.frequency, setting.depth.frequency].max() else 9
  half_swing = 24
  count = 2 * fastest * half_swing
  points = List.filled_by(count, i => setting.point_at(F64(i) / F64(count)))
  var nearest = F64.infinity()
  for i in count..2 * count {
    for apart in half_swing..=count / 2 {
      gap = points[i % count].distance_to(points[(i + apart) % count])
      has_nearer = [(-1, 0), (1, 0), (0, -1), (0, 1)].any(((first, second)) => {
        apart + second - first >= half_swing
          and points[(i + first) % count].distance_to(points[(i + apart + second) % count]) < gap
      })

      if has_nearer { continue }
      lap = F64(count)
      nearest =
        min(nearest, slid_together(setting, F64(i) / lap, F64(apart) / lap, F64(half_swing) / lap))
    }
  }

  nearest
}

// The search may stop half a millimeter short, and its answer is then rounded down.
test "the gap is never more than the true one, and less by under 1.5 mm" (seed: u32) {
  setting = likely_knot(seed)
  gap = F64(closest_pass(setting).millimeters)
  expect gap <= nearest_by_sliding(setting) < gap + 1.5
}

test "a string that touches itself has no gap" {
  setting = each(
    setting_of((2, 4, 5), (10, 33, 71)),
    setting_of((3, 5, 9), (10, 33, 71)),
    setting_of((4, 4, 4), (0, 0, 0)),
    setting_of((3, 2, 7), (30, 20, 1)),
    setting_of((3, 2, 7), (60, 11, 20)),
    setting_of((3, 2, 7), (41, 0, 90)),
  )
  expect closest_pass(setting).millimeters == 0
}

test "the exact test for touching agrees with the search, for any setting" (setting: Setting) {
  if setting.touch() is not none { expect closest_pass(setting).millimeters == 0 }
}

test "a string that isn't said to touch itself has some gap" (seed: u32) {
  setting = likely_knot(seed)
  expect (setting.touch() is none) == (nearest_by_sliding(setting) > 0.1)
}

test "the place of a touch is on the string" {
  setting = setting_of((3, 2, 7), (60, 11, 20))
  place = closest_pass(setting).place
  expect List
    .filled_by(4000, i => setting.point_at(F64(i) / 4000.0))
    .any(it => it.distance_to(place) < 0.01)
}
