// The holiday card, on its canvas.
import browser
import icons { Icon }
import widgets/toasts
import ./design { Design }
import ./knot { Knot }
import ./layout
import ./paint/card as painting

pub view Card(knots: List<Knot>, design: Design) {
  // The picture without the words. It's slow to paint, and they can reach any part of it.
  var backdrop = blank_card()

  // How often the browser has given a canvas back empty, as it does when its graphics restart.
  var wipes = 0

  // What's on the backdrop.
  var painted: (List<Knot>, Design, Int)? = none

  task paint {
    restart on knots, design, @wipes

    await next_draw()
    pen = canvas()?.get_context("2d") else return
    backdrop_pen = @backdrop.get_context("2d") else return
    picture = (copy knots, Design { ..design, greeting: "", signature: "" }, @wipes)
    if @painted != picture { painting.picture(backdrop_pen, knots, design) }

    // If the backdrop has been lost, the card mustn't keep an older picture.
    pen.clear_rect(0, 0, layout.width, layout.height)
    pen.draw_image(@backdrop, 0, 0)
    painting.words(pen, knots.size, design)
    @painted = picture
  }

  <canvas
    id="card-picture"
    class="holiday-card"
    width={layout.width}
    height={layout.height}
    role="img"
    aria-label={describe(knots, design)}
    on.mount={for it in [element, @backdrop] { it.on_contextrestored(_ => @wipes += 1) }}
  ></canvas>
}

fn canvas() -> HTMLCanvasElement? { document.element("canvas#card-picture") }

fn blank_card() -> HTMLCanvasElement {
  blank = document.create_element("canvas")
  blank.width = layout.width
  blank.height = layout.height
  blank
}

fn describe(knots: [Knot], design: Design) -> Text {
  numbers = knots.map(it => "{it.determinant}").join(", ")
  hung = if knots.is_empty() { "no knots" } else { "knots whose determinants are {numbers}" }
  "A card of a {design.arrangement.name} with {hung}. {design.greeting} {design.signature}".trim()
}

action save_picture() {
  skip if running

  png = if whole_copy() is some(picture) { await picture.blob("image/png") } else { none }
  if png is some(bytes) {
    Files.download(File([bytes], "knots-of-fairy-lights.png", type: "image/png"))
  } else {
    toasts.show("This browser wouldn't save the picture.", kind: :error)
  }
}

// Returns none if the card is blank. The copy is kept off the GPU, so it can't be lost once it's
// been looked at.
fn whole_copy() -> HTMLCanvasElement? {
  picture = blank_card()
  pen = try picture.get_context("2d", will_read_frequently: true)
  pen.draw_image(try canvas(), 0, 0)

  // The paper goes on first, so it's missing if anything is.
  if pen.get_image_data(0, 0, 1, 1).data.list() is [_, _, _, 255] { picture } else { none }
}

pub view SaveButton() {
  <button on.click={save_picture()}><Icon name={icons.download}/>"Save as a picture"</button>
}
