// Paints the stage frame by frame, as it follows the dials and the viewer's hand.
import browser
import ./flat { Flat }
import ./graphics
import ./paint/stage as picture { Shot }
import ./scene { Scene, sway }
import ./turning
import ./workshop

var is_on_screen = true

// What's on the canvas.
var painted: Shot? = none

live goal = Scene {
  ..Scene(workshop.setting, turning.turn),
  danger: if workshop.is_too_close { workshop.pass.place } else { none },
  determinant: workshop.watch.latest.determinant,
}

live flat: Flat? = if workshop.side is not none and workshop.crossing_list is some(found) {
  Flat(workshop.facing, found)
} else {
  none
}

pub fn run(canvas: HTMLCanvasElement) {
  pen = canvas.get_context("2d") else return
  IntersectionObserver(entries => @is_on_screen = entries.last()?.is_intersecting else true)
    .observe(canvas)

  @painted = none
  graphics.repaint_when_wiped(canvas, () => if @painted is some(shot) { picture.paint(pen, shot) })

  var scene = copy @goal
  var last_frame = await Window.next_frame()
  loop {
    now = await Window.next_frame()
    advance(edit scene, now / 1000.0, (now - last_frame) / 1000.0)
    last_frame = now

    // The diagram takes over once the ornament has swung round to face the viewer.
    shot = Shot {
      scene: copy scene,
      flat: if scene.turn == turning.turn { copy @flat } else { none },
      seconds: if @flat is none and not prefers_stillness() { now / 1000.0 } else { 0.0 },
    }

    if @is_on_screen and not (@painted is some(last) and last == shot) {
      picture.paint(pen, shot)
      @painted = shot
    }
  }
}

fn prefers_stillness() -> Bool { Window.matches_media("(prefers-reduced-motion: reduce)") }

fn advance(edit scene: Scene, seconds: F64, elapsed: F64) {
  // A diagram is exact, so once it's showing it doesn't glide.
  is_flat = workshop.side is not none and scene.turn == turning.turn
  if is_flat or prefers_stillness() {
    scene = @goal
  } else if workshop.side is none {
    scene.glide(Scene { ..@goal, turn: turning.turn + sway(seconds) }, elapsed)
  } else {
    scene.glide(@goal, elapsed)
  }
}
