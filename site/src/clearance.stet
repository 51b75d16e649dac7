// How near the string comes to touching itself.
import ./space { Point }
import ./waves { Setting }

// Gaps are given as if the ornament were a meter wide. Its box is 2 units wide.
const millimeters_per_unit = 500.0

// The search stops when its answer is this near to the truth.
const tolerance = 0.5 / millimeters_per_unit

// The place where two stretches of the string are nearest, and the gap between them. The gap is
// rounded down, so the true one is never smaller.
pub data Pass { millimeters: Int, place: Point }

// Pairs of instants, each written as the instant halfway between and the time to either one, in
// laps. A patch has all the pairs whose two numbers are within `radius` of these.
data Patch { middle: F64, reach: F64, radius: F64 }

// Splits the patches that might still hold a nearer pair than the best so far, until none might.
pub fn closest_pass(setting: Setting) -> Pass {
  speed = setting.top_speed()
  var patches = first_patches(setting)
  var best = patches[0], best_gap = F64.infinity()
  while not patches.is_empty() {
    gaps = patches.map(patch => patch.gap(setting))
    for i, gap in gaps {
      if gap < best_gap { (best, best_gap) = (patches[i], gap) }
    }

    var promising = List<Patch>()
    for i, patch in patches {
      // Between them, the two points can't stray further than this from the patch's own pair.
      least = max(gaps[i] - 2.0 * speed * patch.radius, 0.0)
      if least < best_gap - tolerance { promising.extend(patch.quarters()) }
    }

    patches = promising
  }

  (first, second) = best.points(setting)
  Pass {
    millimeters: ((best_gap - tolerance) * millimeters_per_unit).floor().to_int_clamped(0, 2000),
    place: (first + second) / 2.0,
  }
}

// Points that are less than half a swing of the fastest wave apart are just neighbors on the
// string. Up to there, the gap between two points only grows as they part, so no close pass is
// missed. By symmetry, the middles of half a lap and reaches up to a quarter give every other pair.
fn first_patches(setting: Setting) -> List<Patch> {
  fastest = max(setting.width.frequency, max(setting.height.frequency, setting.depth.frequency))
  side = 0.25 / F64(fastest)
  var patches = List<Patch>()
  for column in 0..2 * fastest {
    for row in 1..fastest {
      patches.push(Patch {
        middle: (F64(column) + 0.5) * side,
        reach: (F64(row) + 0.5) * side,
        radius: side / 2.0,
      })
    }
  }

  patches
}

fn Patch.points(self, setting: Setting) -> (Point, Point) {
  (setting.point_at(@middle - @reach), setting.point_at(@middle + @reach))
}

fn Patch.gap(self, setting: Setting) -> F64 {
  (first, second) = @points(setting)
  first.distance_to(second)
}

fn Patch.quarters(self) -> [Patch; 4] {
  radius = @radius / 2.0
  [
    Patch { middle: @middle - radius, reach: @reach - radius, radius },
    Patch { middle: @middle - radius, reach: @reach + radius, radius },
    Patch { middle: @middle + radius, reach: @reach - radius, radius },
    Patch { middle: @middle + radius, reach: @reach + radius, radius },
  ]
}
