// Paints the large picture of the ornament that's on the dials.
import browser
import ../flat { Flat }
import ../scene { Scene }
import ./arcs
import ./lights { Look }
import ./pen { Frame, Spot, circle, glow, rgb, stroke, white }

// The canvas is square, and has enough pixels for a sharp screen.
pub const size = 1200.0

const center = Spot { x: size / 2.0, y: size / 2.0 }
const alarm = rgb(0xff3b30)
const night = rgb(0x0c162e)

// All that one picture depends on. It shows the flat diagram if there's one, and otherwise the
// bulbs, twinkling as they would at this time.
pub data Shot { scene: Scene, flat: Flat?, seconds: F64 }

pub fn paint(pen: CanvasRenderingContext2D, shot: Shot) {
  Shot { scene, flat, seconds } = shot
  pen.fill_style = night.css()
  pen.fill_rect(0, 0, size, size)
  strand = scene.strand()
  frame = Frame { center, scale: 0.42 * size / strand.half_width() }
  if flat is some(diagram) {
    arcs.paint(pen, diagram, frame, lights.colors(:festive))
  } else {
    look = Look {
      colors: lights.colors(:festive),
      shadow: night,
      bulb_radius: 12.0,
      seconds,
      flare: scene.flare,
    }

    lights.paint(pen, strand, frame, look)
  }

  if scene.danger is some(place) { paint_warning(pen, frame.spot(scene.turn.apply([place])[0])) }
}

fn paint_warning(pen: CanvasRenderingContext2D, spot: Spot) {
  glow(pen, spot, 130.0, alarm, 0.6)
  circle(pen, spot, 46.0)
  stroke(pen, 6.0, alarm.toward(white, 0.25).css())
}
