// Paints a string of lights.
import browser
import ../design { Bulbs }
import ../space { Point }
import ../strand { Strand }
import ./pen { Color, Frame, disc, glow, rgb, stroke, trace, white }

pub fn colors(bulbs: Bulbs) -> List<Color> {
  hexes = match bulbs {
    :festive => [0xff5468, 0xffc247, 0x4fe08f, 0x55b4ff, 0xe583ff]
    :candle => [0xffd98a, 0xffb454, 0xffe9c2, 0xffc56b, 0xff9c45]
    :frost => [0xbfe6ff, 0x6fb9ff, 0xeaf6ff, 0x8fe9f2, 0xa9a6ff]
  }

  hexes.map(hex => rgb(hex))
}

pub data Look {
  colors: List<Color>,
  // The color behind the string, which edges the wire so that it's plain which strand is in front.
  shadow: Color,
  wire: Color = rgb(0xe6bd7e),
  bulb_radius: F64,
  // The clock that the bulbs twinkle by.
  seconds: F64 = 0.0,
  // From 0 to 1, how much brighter than usual they all are.
  flare: F64 = 0.0,
}

type Part = wire(Int) | bulb(Int)

pub fn paint(pen: CanvasRenderingContext2D, strand: Strand, frame: Frame, look: Look) {
  for (_, part) in back_to_front(strand, look.bulb_radius / frame.scale) {
    match part {
      :wire(i) =>
        paint_wire(pen, strand.points[i], strand.points[(i + 1) % strand.points.size], frame, look)
      :bulb(i) => paint_bulb(pen, strand.bulbs[i], i, frame, look)
    }
  }

  for i, bulb in strand.bulbs {
    strength = (0.3 + 0.5 * nearness(bulb)) * twinkle(i, look.seconds) + 0.5 * look.flare
    radius = look.bulb_radius * (5.0 + 2.5 * nearness(bulb) + 4.0 * look.flare)
    glow(pen, frame.spot(bulb), radius, look.colors[i % look.colors.size], strength)
  }
}

// A bulb counts as a little nearer than it is, so that it covers the wire that it's on.
fn back_to_front(strand: Strand, bulb_radius: F64) -> List<(F64, Part)> {
  var parts = List<(F64, Part)>()
  for i, point in strand.points { parts.push((point.z, :wire(i))) }
  for i, bulb in strand.bulbs { parts.push((bulb.z + 3.0 * bulb_radius, :bulb(i))) }
  parts.sort_with((first, second) => first.0 < second.0)
  parts
}

fn paint_wire(pen: CanvasRenderingContext2D, start: Point, end: Point, frame: Frame, look: Look) {
  width = look.bulb_radius * (0.36 + 0.3 * nearness(start))
  trace(pen, [frame.spot(start), frame.spot(end)])
  pen.line_cap = :butt
  stroke(pen, 3.4 * width, look.shadow.css())
  pen.line_cap = :round
  stroke(pen, width, look.shadow.toward(look.wire, 0.3 + 0.7 * nearness(start)).css())
}

fn paint_bulb(pen: CanvasRenderingContext2D, bulb: Point, index: Int, frame: Frame, look: Look) {
  color = look.shadow.toward(look.colors[index % look.colors.size], 0.55 + 0.45 * nearness(bulb))
  radius = look.bulb_radius * (0.7 + 0.45 * nearness(bulb))
  disc(pen, frame.spot(bulb), radius, color.css())
  disc(pen, frame.spot(bulb), 0.5 * radius, color.toward(white, 0.3 + 0.5 * nearness(bulb)).css())
}

// This is 0 at the back of the ornament and 1 at the front.
fn nearness(point: Point) -> F64 { (0.5 + point.z / 2.4).clamp(0.0, 1.0) }

// Each bulb keeps its own time, so that no pattern shows.
fn twinkle(index: Int, seconds: F64) -> F64 {
  0.8 + 0.2 * (seconds * (1.2 + F64(index % 7) * 0.3) + F64(index) * 2.4).sin()
}
