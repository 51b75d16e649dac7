// The holiday card, on its canvas.
import browser
import ./design { Design }
import ./graphics
import ./knot { Knot }
import ./layout
import ./paint/card as painting { Picture }

pub view Card(knots: List<Knot>, design: Design) {
  // The picture without the words. It's slow to paint, and they can reach any part of it.
  var backdrop = blank_canvas()

  // What's on the backdrop.
  var painted: Picture? = none

  fn paint_backdrop() {
    pen = @backdrop.get_context("2d") else return
    picture = Picture(knots, design)
    picture.paint(pen)
    @painted = picture
  }

  fn paint_card() {
    pen = canvas()?.get_context("2d") else return

    // If the backdrop has been lost, the card mustn't go on showing an older picture.
    pen.clear_rect(0, 0, layout.width, layout.height)
    pen.draw_image(@backdrop, 0, 0)
    painting.words(pen, knots.size, design)
    painting.border(pen)
  }

  fn guard_against_wipes(shown: HTMLCanvasElement) {
    graphics.repaint_when_wiped(shown, () => paint_card())
    graphics.repaint_when_wiped(@backdrop, () => {
      paint_backdrop()
      paint_card()
    })
  }

  task follow_changes {
    restart on knots, design

    await next_draw()
    if @painted != Picture(knots, design) { paint_backdrop() }
    paint_card()
  }

  <canvas
    id="card-picture"
    class="holiday-card"
    width={layout.width}
    height={layout.height}
    role="img"
    aria-label={describe(knots, design)}
    on.mount={guard_against_wipes(element)}
  ></canvas>
}

pub fn canvas() -> HTMLCanvasElement? { document.element("canvas#card-picture") }

pub fn blank_canvas() -> HTMLCanvasElement {
  blank = document.create_element("canvas")
  blank.width = layout.width
  blank.height = layout.height
  blank
}

fn describe(knots: [Knot], design: Design) -> Text {
  numbers = knots.map(it => "{it.determinant}").join(", ")
  hung = if knots.is_empty() { "no knots" } else { "knots whose determinants are {numbers}" }
  "A card of a {design.arrangement.name} with {hung}. {design.greeting} {design.signature}".trim()
}
