// Points in the ornament's box, which runs from -1 to 1 each way.

// Seen from the front, x runs to the right, y runs up and z comes toward the viewer.
pub data Point { x: F64, y: F64, z: F64 }
pub Point is vector

pub fn Point.distance_to(self, other: Point) -> F64 {
  step = other - self
  (step.x * step.x + step.y * step.y + step.z * step.z).sqrt()
}

// The point that's this fraction of the way to another.
pub fn Point.toward(self, other: Point, fraction: F64) -> Point { self + (other - self) * fraction }

// How the ornament is turned, in degrees: first about the upright, and then tipped forward.
pub data Turn { yaw: F64, pitch: F64 }
pub Turn is vector

pub fn Turn.apply(self, points: [Point]) -> List<Point> {
  (yaw_sin, yaw_cos) = (@yaw.to_radians().sin(), @yaw.to_radians().cos())
  (pitch_sin, pitch_cos) = (@pitch.to_radians().sin(), @pitch.to_radians().cos())
  points.map(point => {
    depth = point.x * yaw_sin + point.z * yaw_cos
    Point {
      x: point.x * yaw_cos - point.z * yaw_sin,
      y: point.y * pitch_cos - depth * pitch_sin,
      z: point.y * pitch_sin + depth * pitch_cos,
    }
  })
}
