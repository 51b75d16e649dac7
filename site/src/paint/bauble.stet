// Paints a knot inside a glass ball.
import browser
import ../space { Point, Turn }
import ../strand { Strand }
import ../waves { Setting }
import ./lights { Look }
import ./pen { Color, Frame, Spot, circle, disc, gold, stroke, white }

pub fn paint(
  pen: CanvasRenderingContext2D,
  setting: Setting,
  center: Spot,
  radius: F64,
  colors: [Color],
  glass: Color,
) {
  disc(pen, center, radius, glass.css())
  points = strand.path(setting, count: 540).map(rounded)
  bulb_count = strand.bulb_count(setting, spacing: 4.4)
  look = Look { colors, shadow: glass, bulb_radius: radius * 0.25 / F64(bulb_count).sqrt() }
  lights.paint(
    pen,
    Strand(points, bulb_count, Turn { yaw: 0.0, pitch: 0.0 }),
    Frame { center, scale: 0.8 * radius },
    look,
  )
  paint_glass(pen, center, radius)
}

// Draws in the corners so that the knot fills the ball. That's only a bend, and moves no strand
// across another.
fn rounded(point: Point) -> Point {
  Point {
    x: point.x * (1.0 - 0.36 * point.y * point.y).sqrt(),
    y: point.y * (1.0 - 0.36 * point.x * point.x).sqrt(),
    z: point.z,
  }
}

fn paint_glass(pen: CanvasRenderingContext2D, center: Spot, radius: F64) {
  circle(pen, center, radius)
  stroke(pen, 0.02 * radius, gold.css(alpha: 0.7))
  pen.begin_path()
  pen.arc(center.x, center.y, 0.94 * radius, 3.6, 4.35)
  stroke(pen, 0.03 * radius, white.css(alpha: 0.4))
}
