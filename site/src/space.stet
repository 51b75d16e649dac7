// Points in the ornament's box, which runs from -1 to 1 each way.

// Seen from the front, x runs to the right, y runs up and z comes toward the viewer.
pub data Point { x: F64, y: F64, z: F64 }
pub Point is vector

pub fn Point.distance_to(self, other: Point) -> F64 {
  step = other - self
  (step.x * step.x + step.y * step.y + step.z * step.z).sqrt()
}
