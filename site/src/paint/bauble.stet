// Paints a knot inside a glass ball.
import browser
import ../space { Point, Turn }
import ../strand { Strand }
import ../waves { Setting }
import ./lights { Look }
import ./pen { Color, Frame, Spot, circle, disc, rgb, stroke, white }

// Each ball has one color, so that they can be told apart even when they're small.
pub fn paint(
  pen: CanvasRenderingContext2D,
  setting: Setting,
  center: Spot,
  radius: F64,
  color: Color,
) {
  glass = rgb(0x05070f).toward(color, 0.13)
  disc(pen, center, radius, glass.css())

  points = strand.path(setting, count: 540).map(rounded)
  bulb_count = strand.bulb_count(setting, spacing: 4.4)
  look = Look {
    colors: [color],
    shadow: glass,
    wire: color,
    bulb_radius: 0.3 * radius / F64(bulb_count).sqrt(),
  }

  facing = Strand(points, bulb_count, Turn { yaw: 0.0, pitch: 0.0 })
  lights.paint(pen, facing, Frame { center, scale: 0.8 * radius }, look)
  paint_glass(pen, center, radius, color)
}

// Draws in the corners so that the knot fills the ball. That's only a bend, and moves no strand
// across another.
fn rounded(point: Point) -> Point {
  Point {
    x: point.x * (1.0 - 0.36 * point.y * point.y).sqrt(),
    y: point.y * (1.0 - 0.36 * point.x * point.x).sqrt(),
    z: point.z,
  }
}

fn paint_glass(pen: CanvasRenderingContext2D, center: Spot, radius: F64, color: Color) {
  circle(pen, center, radius)
  stroke(pen, 0.02 * radius, color.css(alpha: 0.8))
  pen.begin_path()
  pen.arc(center.x, center.y, 0.94 * radius, 3.6, 4.35)
  stroke(pen, 0.03 * radius, white.css(alpha: 0.4))
}
