// Paints the large picture of the ornament that's on the dials.
import browser
import ../scene { Scene }
import ./lights { Look }
import ./pen { Frame, Spot, glow, rgb }

// The canvas is square, and has enough pixels for a sharp screen.
pub const size = 1200.0

const center = Spot { x: size / 2.0, y: size / 2.0 }
const night = rgb(0x0a1224)

pub fn paint(pen: CanvasRenderingContext2D, scene: Scene, seconds: F64) {
  pen.fill_style = night.css()
  pen.fill_rect(0, 0, size, size)
  strand = scene.strand()
  frame = Frame { center, scale: 0.42 * size / strand.half_width() }
  look = Look { colors: lights.festive, shadow: night, bulb_radius: 12.0, seconds }
  lights.paint(pen, strand, frame, look)
  glow(pen, center, 0.75 * size, rgb(0x3a4f9a), 0.22)
}
