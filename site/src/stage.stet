// The large picture of the ornament, which can be turned by hand.
import browser
import extra/gestures
import ./paint/stage as picture
import ./scene { Scene, sway }
import ./space { Turn }
import ./workshop

// Dragging right across the picture turns the ornament this many degrees.
const degrees_across = 180.0

var turn = Turn { yaw: 2.0, pitch: 2.0 }
var pointers = gestures.Pointers.new()

live goal = Scene {
  ..Scene(workshop.setting, @turn),
  danger: if workshop.is_too_close { workshop.pass.place } else { none },
  determinant: workshop.watch.latest.determinant,
}

// The motion is given as shares of the picture's width.
fn turn_by(right: F64, down: F64) {
  @turn = Turn {
    yaw: @turn.yaw - right * degrees_across,
    pitch: (@turn.pitch + down * degrees_across).clamp(-90.0, 90.0),
  }
}

fn drag(event: PointerEvent) {
  motion = @pointers.move(event) else return
  turn_by(motion.dx / event.width, motion.dy / event.width)
}

fn press_key(event: KeyEvent) {
  match event.key {
    "ArrowLeft" => turn_by(-0.05, 0.0)
    "ArrowRight" => turn_by(0.05, 0.0)
    "ArrowUp" => turn_by(0.0, -0.05)
    "ArrowDown" => turn_by(0.0, 0.05)
    else => return
  }

  event.prevent_default()
}

fn animate(canvas: HTMLCanvasElement) {
  pen = canvas.get_context("2d") else return
  var scene = @goal, painted: Scene? = none
  var last_frame = await Window.next_frame()
  loop {
    now = await Window.next_frame()
    is_still = Window.matches_media("(prefers-reduced-motion: reduce)")
    seconds = if is_still { 0.0 } else { now / 1000.0 }
    if is_still {
      scene = @goal
    } else {
      scene.glide(Scene { ..@goal, turn: @turn + sway(seconds) }, (now - last_frame) / 1000.0)
    }

    last_frame = now
    if is_still and painted == scene { continue }
    picture.paint(pen, scene, seconds)
    painted = scene
  }
}

pub view Stage() {
  <div class="stage">
    <canvas
      id="stage"
      width={picture.size}
      height={picture.size}
      tabindex="0"
      role="img"
      aria-label="The string of lights"
      on.pointerdown={@pointers.press(event)}
      on.pointermove={drag(event)}
      on.pointerup={@pointers.lift(event)}
      on.pointercancel={@pointers.cancel(event)}
      on.keydown={press_key(event)}
      on.mount={await animate(element)}
    ></canvas>
  </div>
}
