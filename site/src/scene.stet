// What the stage shows, as it glides after the dials and the viewer's hand.
import ./space { Point, Turn }
import ./strand { Strand }
import ./waves { Setting }

// How long a glide takes to cover about two thirds of the way.
const glide_seconds = 0.09

// How long the bulbs' flare takes to die down.
const flare_seconds = 0.9

pub data Scene {
  points: List<Point>,
  bulb_count: Int,
  turn: Turn,
  // Where the string touches itself, or nearly does.
  danger: Point? = none,
  // The bulbs flare up, from 0 to 1, whenever the determinant changes.
  determinant: Int = 1,
  flare: F64 = 0.0,
}

pub fn Scene.new(setting: Setting, turn: Turn) -> Scene {
  Scene { points: strand.path(setting), bulb_count: strand.bulb_count(setting), turn }
}

// Moves toward the goal, and arrives exactly once the difference is too small to see.
pub fn Scene.glide(edit self, goal: Scene, seconds: F64) {
  fraction = 1.0 - (-seconds / glide_seconds).exp()
  var stray = (goal.turn.yaw - @turn.yaw).hypot(goal.turn.pitch - @turn.pitch).to_radians()
  for i, point in goal.points {
    stray = max(stray, @points[i].distance_to(point))
    @points[i] = @points[i].toward(point, fraction)
  }

  @turn += (goal.turn - @turn) * fraction
  if stray < 0.004 { (@points, @turn) = (goal.points, goal.turn) }

  @flare = if goal.determinant == @determinant {
    max(@flare - seconds / flare_seconds, 0.0)
  } else {
    1.0
  }

  (@bulb_count, @danger, @determinant) = (goal.bulb_count, goal.danger, goal.determinant)
}

pub fn Scene.strand(self) -> Strand { Strand(@points, @bulb_count, @turn) }

// The gentle swing of an ornament on its thread.
pub fn sway(seconds: F64) -> Turn {
  Turn { yaw: 7.0 * (seconds * 0.45).sin(), pitch: 3.0 * (seconds * 0.31).sin() }
}
