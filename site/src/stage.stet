// The large picture of the ornament, which can be turned by hand or laid flat.
import browser
import extra/gestures
import ./diagram
import ./finger { Hand, Shift }
import ./flat { Flat }
import ./paint/stage as picture { Shot }
import ./scene { Scene, sway }
import ./sides { Pose, Side }
import ./space { Turn }
import ./workshop

// Dragging right across the picture turns the ornament this many degrees.
const degrees_across = 180.0

const first_turn = Turn { yaw: 2.0, pitch: 2.0 }

var free_turn = first_turn
var is_on_screen = true
var is_wiped = false
var pointers = gestures.Pointers.new()
var hand = Hand()

live turn = workshop.side?.turn else @free_turn

live goal = Scene {
  ..Scene(workshop.setting, @turn),
  danger: if workshop.is_too_close { workshop.pass.place } else { none },
  determinant: workshop.watch.latest.determinant,
}

live flat: Flat? = if workshop.side is not none and workshop.crossing_list is some(found) {
  Flat(workshop.facing, found)
} else {
  none
}

// The motion is given as shares of the picture's width. It lifts a flat diagram back into space.
fn turn_by(right: F64, down: F64) {
  @free_turn = Turn {
    yaw: @turn.yaw - right * degrees_across,
    pitch: (@turn.pitch + down * degrees_across).clamp(-90.0, 90.0),
  }

  workshop.read_from(none)
}

fn show_lights() {
  @free_turn = first_turn
  workshop.read_from(none)
}

fn turn_by_pixels(shift: Shift, event: PointerEvent) {
  turn_by(shift.right / event.width, shift.down / event.width)
}

fn press(event: PointerEvent) {
  @pointers.press(event)
  if event.touch or event.pen {
    @hand.land(Pose { free_turn: @free_turn, side: workshop.side })
  }
}

fn drag(event: PointerEvent) {
  motion = @pointers.move(event) else return
  shift = @hand.move(Shift { right: motion.dx, down: motion.dy }) else return
  turn_by_pixels(shift, event)
}

fn lift(event: PointerEvent) {
  @pointers.lift(event)
  if @pointers.count() > 0 { return }
  if @hand.lift() is some(shift) { turn_by_pixels(shift, event) }
}

fn cancel(event: PointerEvent) {
  @pointers.cancel(event)
  pose = @hand.cancel() else return
  @free_turn = pose.free_turn
  workshop.read_from(pose.side)
}

fn press_key(event: KeyEvent) {
  if event.alt or event.ctrl or event.meta { return }
  match event.key {
    "ArrowLeft" => turn_by(-0.05, 0.0)
    "ArrowRight" => turn_by(0.05, 0.0)
    "ArrowUp" => turn_by(0.0, -0.05)
    "ArrowDown" => turn_by(0.0, 0.05)
    else => return
  }

  event.prevent_default()
}

fn animate(canvas: HTMLCanvasElement) {
  pen = canvas.get_context("2d") else return
  IntersectionObserver(entries => @is_on_screen = entries.last()?.is_intersecting else true)
    .observe(canvas)

  // When the browser's graphics restart, it gives each canvas back empty.
  canvas.on_contextrestored(_ => @is_wiped = true)

  var scene = copy @goal, painted: Shot? = none
  var last_frame = await Window.next_frame()
  loop {
    now = await Window.next_frame()
    advance(edit scene, now / 1000.0, (now - last_frame) / 1000.0)
    last_frame = now

    // The diagram takes over once the ornament has swung round to face the viewer.
    shot = Shot {
      scene: copy scene,
      flat: if scene.turn == @turn { copy @flat } else { none },
      seconds: if @flat is none and not prefers_stillness() { now / 1000.0 } else { 0.0 },
    }

    if @is_wiped or (@is_on_screen and not (painted is some(last) and last == shot)) {
      picture.paint(pen, shot)
      painted = shot
      @is_wiped = false
    }
  }
}

fn prefers_stillness() -> Bool { Window.matches_media("(prefers-reduced-motion: reduce)") }

fn advance(edit scene: Scene, seconds: F64, elapsed: F64) {
  // A diagram is exact, so once it's showing it doesn't glide.
  is_flat = workshop.side is not none and scene.turn == @turn
  if is_flat or prefers_stillness() {
    scene = @goal
  } else if workshop.side is none {
    scene.glide(Scene { ..@goal, turn: @turn + sway(seconds) }, elapsed)
  } else {
    scene.glide(@goal, elapsed)
  }
}

pub view Stage() {
  <div class="stage">
    <canvas
      id="stage"
      width={picture.size}
      height={picture.size}
      tabindex="0"
      role="img"
      aria-label="The string of lights"
      on.pointerdown={press(event)}
      on.pointermove={drag(event)}
      on.pointerup={lift(event)}
      on.pointercancel={cancel(event)}
      on.keydown={press_key(event)}
      on.mount={await animate(element)}
    ></canvas>
    <div class="views">
      <div class="segmented" role="group" aria-label="View">
        <button aria-pressed={workshop.side is none} on.click={show_lights()}>"Lights"</button>
        for side in Side.all {
          <button aria-pressed={workshop.side == side} on.click={workshop.read_from(side)}>
            {side.label}
          </button>
        }
      </div>
      <p class="hint" id="caption">{caption()}</p>
    </div>
  </div>
}

// Each side's determinant is computed from its own crossings, so that they can be seen to agree.
fn caption() -> Text {
  if workshop.side is none {
    return "Drag to turn it, or pick a side to see its crossings."
  }

  found = workshop.crossing_list else return "The string touches itself inside the red ring."
  "These {found.size} crossings give the determinant {diagram.determinant(found).with_commas()}."
}
