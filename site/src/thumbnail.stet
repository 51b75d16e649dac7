// A small picture of a knot, for the card's list, the album and a friend's list.
import browser
import ./graphics
import ./knot { Knot }
import ./paint/bauble
import ./paint/pen { Color, Spot, gold }

const size = 200.0

// It goes on showing the knot that it was first given, so give it a key if that can change.
pub view Thumbnail(knot: Knot, color: Color = gold) {
  <canvas
    width={size}
    height={size}
    aria-hidden="true"
    on.mount={show(element, knot, color)}
  ></canvas>
}

fn show(canvas: HTMLCanvasElement, knot: Knot, color: Color) {
  paint(canvas, knot, color)
  graphics.repaint_when_wiped(canvas, () => paint(canvas, knot, color))
}

fn paint(canvas: HTMLCanvasElement, knot: Knot, color: Color) {
  pen = canvas.get_context("2d") else return
  middle = size / 2.0
  bauble.paint(pen, knot.setting, Spot { x: middle, y: middle }, 0.94 * middle, color)
}
