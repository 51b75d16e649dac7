// Paints the holiday card.
import browser
import random { Rng }
import ../design { Arrangement, Bulbs, Design, Paper }
import ../knot { Knot }
import ../layout { Circle, height, middle, width }
import ./bauble
import ./greenery
import ./lights
import ./pen { Color, Lettering, Spot, disc, glow, gold, rgb, stroke, trace, white }

const words_top = layout.picture_bottom + 10.0
const serif = `"Iowan Old Style", "Palatino Linotype", Palatino, Georgia, serif`

// All that the card's picture depends on, which leaves out its words.
pub data Picture { knots: List<Knot>, arrangement: Arrangement, paper: Paper, bulbs: Bulbs }

pub fn Picture.new(knots: [Knot], design: Design) -> Picture {
  Picture { knots, arrangement: design.arrangement, paper: design.paper, bulbs: design.bulbs }
}

// Covers the whole card, and leaves bare paper for the words.
pub fn Picture.paint(self, pen: CanvasRenderingContext2D) {
  var rng = random.new(1224)
  paper = rgb(@paper.color)
  pen.fill_style = paper.css()
  pen.fill_rect(0, 0, width, height)
  glow(pen, Spot { x: middle, y: 850.0 }, 850.0, paper.toward(gold, 0.3), 0.6)
  snow(pen, edit rng)

  match @arrangement {
    :tree => greenery.tree(pen, edit rng)
    :wreath => greenery.wreath(pen, edit rng)
    :garland => for rope in layout.swags(@knots.size) { greenery.swag(pen, edit rng, rope) }
  }

  @paint_baubles(pen)
  pen.fill_style = paper.css()
  pen.fill_rect(0, words_top, width, height - words_top)
}

fn Picture.paint_baubles(self, pen: CanvasRenderingContext2D) {
  circles = layout.baubles(@arrangement, @knots.size)
  colors = lights.colors(@bulbs)
  for i, circle in circles {
    glow(pen, Spot { x: circle.x, y: circle.y }, 1.7 * circle.radius, colors[i % colors.size], 1.0)
  }

  fade_out(pen, rgb(@paper.color))
  for i, circle in circles {
    hanger(pen, circle, @arrangement)
    bauble.paint(
      pen,
      @knots[i].setting,
      Spot { x: circle.x, y: circle.y },
      circle.radius,
      colors[i % colors.size],
    )
  }

  for i, circle in circles { tag(pen, circle, @knots[i].determinant) }
}

// The words go on bare paper, so the light has to die away above them.
fn fade_out(pen: CanvasRenderingContext2D, paper: Color) {
  top = words_top - 90.0
  fade = pen.create_linear_gradient(0, top, 0, words_top)
  fade.add_color_stop(0, paper.css(alpha: 0.0))
  fade.add_color_stop(1, paper.css())
  pen.fill_style = fade
  pen.fill_rect(0, top, width, words_top - top)
}

// It rubs nothing out, so it needs a picture that has no words yet.
pub fn words(pen: CanvasRenderingContext2D, knot_count: Size, design: Design) {
  is_signed = not design.signature.is_blank()
  line(pen, design.greeting, if is_signed { 1800.0 } else { 1840.0 }, 132.0, gold)
  line(pen, design.signature, 1918.0, 58.0, white)
  line(pen, footnote(knot_count), 2010.0, 32.0, gold.toward(white, 0.5))
}

// It goes on last, over any letter that reaches it.
pub fn border(pen: CanvasRenderingContext2D) {
  pen.begin_path()
  pen.rect(36, 36, width - 72.0, height - 72.0)
  stroke(pen, 4.0, gold.css())
}

fn footnote(knot_count: Size) -> Text {
  match knot_count {
    0 => ""
    1 => "A loop of lights, tied by three waves. Its number is its determinant."
    else => "{knot_count} knots, all provably different: no two have the same determinant."
  }
}

// A long line is made smaller until it fits.
fn line(pen: CanvasRenderingContext2D, text: Str, y: F64, size: F64, color: Color) {
  pen.font = "italic {size}px {serif}"
  fit = min((width - 220.0) / max(pen.measure_text(text).width, 1.0), 1.0)
  pen.font = "italic {size * fit}px {serif}"
  pen.text_align = :center
  pen.text_baseline = :middle
  pen.fill_style = color.css()
  Lettering.write(pen, text, Spot { x: middle, y })
}

fn snow(pen: CanvasRenderingContext2D, edit rng: Rng) {
  for _ in 0..260 {
    flake = Spot { x: width * rng.float(), y: (layout.picture_bottom - 10.0) * rng.float() }
    disc(pen, flake, 1.5 + 5.0 * rng.float().powi(3), white.css(alpha: 0.2 + 0.5 * rng.float()))
  }
}

// The cap on top of a bauble, and its thread if it hangs from a garland.
fn hanger(pen: CanvasRenderingContext2D, circle: Circle, arrangement: Arrangement) {
  top = Spot { x: circle.x, y: circle.y - circle.radius }
  if arrangement == :garland {
    trace(pen, [top, Spot { ..top, y: top.y - 0.4 * circle.radius }])
    stroke(pen, 3.0, gold.css())
  }

  pen.fill_style = gold.css()
  pen.fill_rect(
    top.x - 0.13 * circle.radius,
    top.y - 0.11 * circle.radius,
    0.26 * circle.radius,
    0.2 * circle.radius,
  )
}

fn tag(pen: CanvasRenderingContext2D, circle: Circle, determinant: Int) {
  size = (0.27 * circle.radius).clamp(32.0, 52.0)
  text = determinant.with_commas()
  y = circle.y + circle.radius - 0.1 * size
  pen.font = "600 {size}px {serif}"
  reach = pen.measure_text(text).width / 2.0 + 0.5 * size
  pen.begin_path()
  pen.round_rect(circle.x - reach, y - 0.62 * size, 2.0 * reach, 1.24 * size, 0.62 * size)
  pen.fill_style = gold.css()
  pen.fill()
  pen.text_align = :center
  pen.text_baseline = :middle
  pen.fill_style = "#2a1c05"
  Lettering.write(pen, text, Spot { x: circle.x, y: y + 0.06 * size })
}
