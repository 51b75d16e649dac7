import math { pi }
import ./samples { coprime_frequencies, likely_knot, setting_of, square_knot, three_twist }
import ./space { Point }

expect find(setting_of((2, 4, 5), (1, 2, 3))) is none

// The claims are all about levels, so this is what ties them to the curve that's drawn.
test "a level gives its wave's cosine, at every degree and beside it" (wave: Wave, nudge: Tick) {
  for degree in 0..360 {
    for tick in [degree * ticks_per_degree, (degree * ticks_per_degree + nudge) % ticks_per_lap] {
      height = level(wave, tick)
      expect 0 <= height <= half_lap
      expect wave.at(laps(tick)).is_near(-(pi * F64(height) / F64(half_lap)).cos(), 1e-9)
    }
  }
}

test "there are as many crossings as the theory says, all at different instants" (seed: u32) {
  setting = likely_knot(seed)
  found = find(setting) else return
  (a, b) = (setting.width.frequency, setting.height.frequency)
  expect found.size == 2 * a * b - a - b
  expect Set.of(found.flat_map(crossing => [crossing.over, crossing.under])).size == 2 * found.size
}

test "at each crossing one strand is right in front of the other, from left to right" (seed: u32) {
  setting = likely_knot(seed)
  var left = -1.0
  for crossing in (find(setting) else return) {
    over = setting.point_at(laps(crossing.over))
    under = setting.point_at(laps(crossing.under))
    expect over.x.is_near(under.x, 1e-9) and over.y.is_near(under.y, 1e-9)
    expect over.z > under.z + 1e-6
    expect over.x > left - 1e-9
    left = over.x
  }
}

// Which side of the line from `start` to `end` a point is on, in the picture.
fn is_left_of(point: Point, start: Point, end: Point) -> Bool {
  (end.x - start.x) * (point.y - start.y) > (end.y - start.y) * (point.x - start.x)
}

// The slow way: cut the string into short straight pieces, and try every two. This gives the pieces
// that pass over and under.
fn crossings_of_pieces(setting: Setting, count: Int) -> List<(Int, Int)> {
  points = List.filled_by(count + 1, i => setting.point_at(F64(i) / F64(count)))
  var found = List<(Int, Int)>()
  for i in 0..count {
    for j in i + 2..(if i == 0 { count - 1 } else { count }) {
      (a, b, c, d) = (points[i], points[i + 1], points[j], points[j + 1])
      if is_left_of(a, c, d) != is_left_of(b, c, d) and is_left_of(c, a, b) != is_left_of(d, a, b) {
        found.push(if a.z > c.z { (i, j) } else { (j, i) })
      }
    }
  }

  found
}

test "they're the crossings that a search of short straight pieces finds" {
  setting = each(three_twist(), square_knot())
  count = 997
  found = find(setting) else panic("the sample touches itself")
  pieces = found.map(it => (it.over * count / ticks_per_lap, it.under * count / ticks_per_lap))
  expect pieces.sorted() == crossings_of_pieces(setting, count).sorted()
}

// The proof is about whole ticks, and this search isn't.
test "no crossing falls between two ticks, for any two frequencies in the picture" {
  var searched = Set<(Int, Int)>()
  for frequencies in coprime_frequencies() {
    (width, height, _) = frequencies
    if searched.has((width, height)) { continue }
    searched.add((width, height))
    setting = setting_of(frequencies, (0, 80 / width, 7))
    found = find(setting) else panic("the sample touches itself")
    expect crossings_of_pieces(setting, 997).size == found.size
  }

  expect searched.size == 38
}
