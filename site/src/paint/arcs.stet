// Paints a flat diagram as tubes of light, with a number at each crossing.
import browser
import ../flat { Flat, Mark }
import ./pen { Color, Frame, Lettering, Spot, stroke, trace, white }

// With more crossings than this, their numbers would cover the picture.
const most_numbered = 60

pub fn paint(pen: CanvasRenderingContext2D, flat: Flat, frame: Frame, colors: [Color]) {
  width = min(10.0, 50.0 / F64(flat.arcs.size).sqrt())
  pen.line_cap = :round
  pen.line_join = :round
  for i, arc in flat.arcs {
    color = colors[i % colors.size]
    trace(pen, arc.map(point => frame.spot(point)))
    pen.save()
    pen.shadow_color = color.css()
    pen.shadow_blur = 2.5 * width
    stroke(pen, width, color.css())
    pen.restore()
    stroke(pen, 0.3 * width, color.toward(white, 0.7).css())
  }

  if flat.crossings.size <= most_numbered { paint_numbers(pen, flat, frame, colors) }
}

// Each number has the color of the arc that begins there.
fn paint_numbers(pen: CanvasRenderingContext2D, flat: Flat, frame: Frame, colors: [Color]) {
  pen.font = "600 28px system-ui, sans-serif"
  pen.text_align = :center
  pen.text_baseline = :middle
  pen.line_width = 8
  pen.stroke_style = "#0c162e"
  var taken = List<Spot>()
  for i, crossing in flat.crossings {
    // Where crossings crowd together, a number tries the other side, and then is left out.
    choices = [1.0, -1.0].map(way => frame.spot(crossing.place) + room_by(crossing) * way)
    spot =
      choices.first_where(choice => not taken.any(other => overlap(choice, other))) else continue
    taken.push(spot)
    pen.fill_style = colors[i % colors.size].toward(white, 0.35).css()
    number = "{i + 1}"
    pen.stroke_text(number, spot.x, spot.y)
    Lettering.write(pen, number, spot)
  }
}

fn overlap(first: Spot, second: Spot) -> Bool {
  (first.x - second.x).abs() < 42.0 and (first.y - second.y).abs() < 28.0
}

// The way to the wider gap between a crossing's strands, on the side that's toward the middle.
fn room_by(crossing: Mark) -> Spot {
  if crossing.is_steep {
    Spot { x: if crossing.place.x > 0.01 { -44.0 } else { 44.0 }, y: 0.0 }
  } else {
    Spot { x: 0.0, y: if crossing.place.y > 0.01 { 38.0 } else { -38.0 } }
  }
}
