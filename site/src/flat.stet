// The knot as a flat diagram, drawn from its crossing list. The string is broken wherever it passes
// under itself, so the pieces are just the arcs that the determinant is computed from.
import ./crossings { Crossing, Tick, laps, ticks_per_lap }
import ./diagram { ticks_between }
import ./space { Point }
import ./waves { Setting }

// About how many ticks apart an arc's points are.
const step = ticks_per_lap / 5000

// Where a crossing is, and whether its strands run more up than across.
pub data Mark { place: Point, is_steep: Bool }

// Arc number i begins at crossing number i.
pub data Flat { arcs: List<List<Point>>, crossings: List<Mark> }

pub fn Flat.new(setting: Setting, crossings: [Crossing]) -> Flat {
  // A busier diagram has less room for its breaks.
  break_radius = min(0.05, 0.28 / F64(crossings.size).sqrt())
  Flat {
    arcs: crossings.map(
      crossing => trimmed(arc_from(setting, crossings, crossing.under), break_radius)
    ),
    crossings: crossings.map(crossing => mark(setting, crossing)),
  }
}

fn flat_point(setting: Setting, lap: F64) -> Point { Point { ..setting.point_at(lap), z: 0.0 } }

fn mark(setting: Setting, crossing: Crossing) -> Mark {
  (over, under) = (heading(setting, crossing.over), heading(setting, crossing.under))
  Mark {
    place: flat_point(setting, laps(crossing.under)),
    is_steep: (over.y * under.y).abs() > (over.x * under.x).abs(),
  }
}

fn heading(setting: Setting, tick: Tick) -> Point {
  setting.point_at(laps(tick) + 0.0001) - setting.point_at(laps(tick))
}

// The string from one underpass to the next.
fn arc_from(setting: Setting, crossings: [Crossing], start: Tick) -> List<Point> {
  length = crossings.map(next => ticks_between(start, next.under)).min() else ticks_per_lap
  pieces = max(length / step, 8)
  List.filled_by(pieces + 1, i => {
    ticks = F64(start) + F64(length * i) / F64(pieces)
    flat_point(setting, ticks / F64(ticks_per_lap))
  })
}

// Cuts back both ends of an arc, but always leaves its middle third.
fn trimmed(arc: [Point], radius: F64) -> List<Point> {
  (start, end) = (arc[0], arc[arc.size - 1])
  third = arc.size / 3
  from = arc[..third].find_where(point => point.distance_to(start) > radius) else third
  skipped = arc[arc.size - third..].reversed().find_where(point => point.distance_to(end) > radius)
    else third
  arc[from..arc.size - skipped]
}
