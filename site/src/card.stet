// The holiday card, on its canvas.
import browser
import ./design { Design }
import ./knot { Knot }
import ./layout
import ./paint/card as painting { Picture }

pub view Card(knots: List<Knot>, design: Design) {
  // The picture without the words. It's slow to paint, and they can reach any part of it.
  var backdrop = blank_canvas()

  // How often the browser has given a canvas back empty, as it does when its graphics restart.
  var wipes = 0

  // What's on the backdrop, and how many wipes there had been when it was painted.
  var painted: Picture? = none, painted_after = 0

  task paint {
    restart on knots, design, @wipes

    await next_draw()
    pen = canvas()?.get_context("2d") else return
    backdrop_pen = @backdrop.get_context("2d") else return
    picture = Picture(knots, design)
    if @painted != picture or @painted_after != @wipes { picture.paint(backdrop_pen) }

    // If the backdrop has been lost, the card mustn't keep an older picture.
    pen.clear_rect(0, 0, layout.width, layout.height)
    pen.draw_image(@backdrop, 0, 0)
    painting.words(pen, knots.size, design)
    painting.border(pen)
    (@painted, @painted_after) = (picture, @wipes)
  }

  <canvas
    id="card-picture"
    class="holiday-card"
    width={layout.width}
    height={layout.height}
    role="img"
    aria-label={describe(knots, design)}
    on.mount={for it in [element, @backdrop] { it.on_contextrestored(_ => @wipes += 1) }}
  ></canvas>
}

pub fn canvas() -> HTMLCanvasElement? { document.element("canvas#card-picture") }

pub fn blank_canvas() -> HTMLCanvasElement {
  blank = document.create_element("canvas")
  blank.width = layout.width
  blank.height = layout.height
  blank
}

fn describe(knots: [Knot], design: Design) -> Text {
  numbers = knots.map(it => "{it.determinant}").join(", ")
  hung = if knots.is_empty() { "no knots" } else { "knots whose determinants are {numbers}" }
  "A card of a {design.arrangement.name} with {hung}. {design.greeting} {design.signature}".trim()
}
