// The string as it's drawn: a closed run of short straight pieces, with bulbs along it.
import ./space { Point, Turn }
import ./waves { Setting }

// The bulbs' colors repeat in fives, and so they match where the loop closes.
pub const bulbs_in_a_run = 5

pub data Strand { points: List<Point>, bulbs: List<Point> }

// The count doesn't depend on the setting, so that one path can melt into another.
pub fn path(setting: Setting, count: Size = 1080) -> List<Point> {
  List.filled_by(count, i => setting.point_at(F64(i) / F64(count)))
}

// A longer string has more bulbs. The count doesn't depend on the phases, or they'd jump as a dial
// is turned.
pub fn bulb_count(setting: Setting, spacing: F64 = 2.4) -> Int {
  bulbs_in_a_run * (setting.top_speed() / spacing).to_int_clamped(1, 60)
}

pub fn Strand.new(points: [Point], bulb_count: Int, turn: Turn) -> Strand {
  Strand { points: turn.apply(points), bulbs: turn.apply(evenly_spaced(points, bulb_count)) }
}

// How far the strand reaches from the middle of the picture, across or up.
pub fn Strand.half_width(self) -> F64 {
  @points.map(point => max(point.x.abs(), point.y.abs())).max() else 1.0
}

fn evenly_spaced(points: [Point], count: Int) -> List<Point> {
  ends = List.filled_by(points.size, i => points[(i + 1) % points.size])
  lengths = List.filled_by(points.size, i => points[i].distance_to(ends[i]))
  spacing = lengths.sum() / F64(count)

  var spaced = List<Point>(), until_next = spacing / 2.0
  for i, length in lengths {
    while until_next < length {
      spaced.push(points[i].toward(ends[i], until_next / length))
      until_next += spacing
    }

    until_next -= length
  }

  spaced
}

test "bulbs are evenly spaced, however unevenly the points are" {
  corners = [(0.0, 0.0), (0.5, 0.0), (4.0, 0.0), (4.0, 2.0), (0.0, 2.0)]
  bulbs = evenly_spaced(corners.map(((x, y)) => Point { x, y, z: 0.0 }), 6)
  expect bulbs.map(it => (it.x.round_to(6), it.y.round_to(6)))
    == [(1.0, 0.0), (3.0, 0.0), (4.0, 1.0), (3.0, 2.0), (1.0, 2.0), (0.0, 1.0)]
}

test "every setting gets all its bulbs" (setting: Setting) {
  expect evenly_spaced(path(setting), bulb_count(setting)).size == bulb_count(setting)
}
