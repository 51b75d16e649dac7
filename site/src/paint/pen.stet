// Colors and small shapes that all the pictures use.
import browser
import math { tau }
import ../space { Point }

pub data Color { red: Int, green: Int, blue: Int }

pub const white = rgb(0xffffff)
pub const gold = rgb(0xf3c877)

pub fn rgb(hex: Int) -> Color {
  Color { red: hex >> 16, green: (hex >> 8) & 255, blue: hex & 255 }
}

pub fn Color.css(self, alpha: F64 = 1.0) -> Text {
  "rgb({@red} {@green} {@blue} / {alpha.to_fixed(3)})"
}

pub fn Color.toward(self, other: Color, fraction: F64) -> Color {
  Color {
    red: blend(@red, other.red, fraction),
    green: blend(@green, other.green, fraction),
    blue: blend(@blue, other.blue, fraction),
  }
}

fn blend(from: Int, to: Int, fraction: F64) -> Int {
  (F64(from) + F64(to - from) * fraction).round().to_int_clamped(0, 255)
}

// A place on a canvas, in pixels.
pub data Spot { x: F64, y: F64 }
pub Spot is vector

// One pixel in this direction, which is in radians clockwise from the right.
pub fn toward_angle(angle: F64) -> Spot { Spot { x: angle.cos(), y: angle.sin() } }

// Where an ornament's middle is on a canvas, and how many pixels one of its units takes.
pub data Frame { center: Spot, scale: F64 }

pub fn Frame.spot(self, point: Point) -> Spot {
  @center + Spot { x: point.x, y: -point.y } * @scale
}

pub fn circle(pen: CanvasRenderingContext2D, center: Spot, radius: F64) {
  pen.begin_path()
  pen.arc(center.x, center.y, radius, 0, tau)
}

pub fn disc(pen: CanvasRenderingContext2D, center: Spot, radius: F64, color: Str) {
  pen.fill_style = color
  circle(pen, center, radius)
  pen.fill()
}

pub fn trace(pen: CanvasRenderingContext2D, spots: [Spot]) {
  pen.begin_path()
  for spot in spots { pen.line_to(spot.x, spot.y) }
}

pub fn stroke(pen: CanvasRenderingContext2D, width: F64, color: Str) {
  pen.line_width = width
  pen.stroke_style = color
  pen.stroke()
}

// Adds a soft light to whatever is there.
pub fn glow(pen: CanvasRenderingContext2D, center: Spot, radius: F64, color: Color, strength: F64) {
  light = pen.create_radial_gradient(center.x, center.y, 0, center.x, center.y, radius)
  for (distance, share) in [(0.0, 1.0), (0.18, 0.55), (0.45, 0.16), (1.0, 0.0)] {
    light.add_color_stop(distance, color.css(alpha: min(strength * share, 1.0)))
  }

  pen.global_composite_operation = :lighter
  pen.fill_style = light
  pen.fill_rect(center.x - radius, center.y - radius, 2.0 * radius, 2.0 * radius)
  pen.global_composite_operation = :source_over
}

// Words go on a canvas through this port, so that a test can read them back.
pub port Lettering {
  write(pen: CanvasRenderingContext2D, text: Str, spot: Spot)
}

pub data Ink {}

pub Ink is Lettering {
  fn write(self, pen: CanvasRenderingContext2D, text: Str, spot: Spot) {
    pen.fill_text(text, spot.x, spot.y)
  }
}
