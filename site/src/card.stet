// The holiday card, on its canvas.
import browser
import icons { Icon }
import widgets/toasts
import ./design { Design }
import ./knot { Knot }
import ./layout
import ./paint/card as painting

pub view Card(knots: List<Knot>, design: Design) {
  // The picture that's on the canvas, which doesn't depend on the words.
  var painted: (List<Knot>, Design)? = none

  task paint {
    restart on knots, design

    await next_draw()
    pen = canvas()?.get_context("2d") else return
    picture = (copy knots, Design { ..design, greeting: "", signature: "" })
    if @painted != picture { painting.picture(pen, knots, design) }
    painting.words(pen, knots.size, design)
    @painted = picture
  }

  <canvas
    id="card-picture"
    class="holiday-card"
    width={layout.width}
    height={layout.height}
    role="img"
    aria-label={describe(knots, design)}
  ></canvas>
}

fn canvas() -> HTMLCanvasElement? { document.element("canvas#card-picture") }

fn describe(knots: [Knot], design: Design) -> Text {
  numbers = knots.map(it => "{it.determinant}").join(", ")
  hung = if knots.is_empty() { "no knots" } else { "knots whose determinants are {numbers}" }
  "A card of a {design.arrangement.name} with {hung}. {design.greeting} {design.signature}".trim()
}

action save_picture() {
  skip if running

  picture = canvas() else return
  png = await picture.blob("image/png")
  if png is some(bytes) {
    Files.download(File([bytes], "knots-of-fairy-lights.png", type: "image/png"))
  } else {
    toasts.show("This browser wouldn't save the picture.", kind: :error)
  }
}

pub view SaveButton() {
  <button on.click={save_picture()}><Icon name={icons.download}/>"Save as a picture"</button>
}
