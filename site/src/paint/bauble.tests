// If two points could be bent onto each other, a bauble might show another knot than its tag says.
test "rounding a knot to fill its ball keeps its depth, and never brings two points together" {
  steps = List.filled_by(21, i => F64(i - 10) / 10.0)
  points = steps.flat_map(x => steps.map(y => Point { x, y, z: 0.3 }))
  for i, point in points {
    expect rounded(point).z == point.z
    for other in points[..i] {
      expect rounded(point).distance_to(rounded(other)) > 0.3 * point.distance_to(other)
    }
  }
}
