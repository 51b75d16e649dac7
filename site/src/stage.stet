// The large picture of the ornament, which can be turned by hand or laid flat.
import browser
import extra/gestures
import ./diagram
import ./flat { Flat }
import ./paint/stage as picture { Shot }
import ./scene { Scene, sway }
import ./sides { Side }
import ./space { Turn }
import ./workshop

// Dragging right across the picture turns the ornament this many degrees.
const degrees_across = 180.0

// By the time that a finger has gone this many pixels, Chromium has decided whether it's scrolling.
const scroll_slack = 16.0

const first_turn = Turn { yaw: 2.0, pitch: 2.0 }

// A finger or a pen may be about to scroll the page. So its motion is held back, in pixels, until
// it's plainly going sideways or is lifted. The turn and the side are those that it landed on.
data Touch { turn: Turn, side: Side?, right: F64 = 0.0, down: F64 = 0.0, is_turning: Bool = false }

var free_turn = first_turn
var is_on_screen = true
var is_wiped = false
var pointers = gestures.Pointers.new()
var touch: Touch? = none

live turn = workshop.side?.turn else @free_turn

live goal = Scene {
  ..Scene(workshop.setting, @turn),
  danger: if workshop.is_too_close { workshop.pass.place } else { none },
  determinant: workshop.watch.latest.determinant,
}

live flat: Flat? = if workshop.side is not none and workshop.crossing_list is some(found) {
  Flat(workshop.facing, found)
} else {
  none
}

// The motion is given as shares of the picture's width. It lifts a flat diagram back into space.
fn turn_by(right: F64, down: F64) {
  @free_turn = Turn {
    yaw: @turn.yaw - right * degrees_across,
    pitch: (@turn.pitch + down * degrees_across).clamp(-90.0, 90.0),
  }

  workshop.read_from(none)
}

fn show_lights() {
  @free_turn = first_turn
  workshop.read_from(none)
}

fn press(event: PointerEvent) {
  @pointers.press(event)
  if @touch is none and (event.touch or event.pen) {
    @touch = Touch { turn: @free_turn, side: workshop.side }
  }
}

fn drag(event: PointerEvent) {
  motion = @pointers.move(event) else return
  if @touch is some(held) and not held.is_turning {
    (right, down) = (held.right + motion.dx, held.down + motion.dy)
    is_turning = right.abs() > max(down.abs(), scroll_slack)
    @touch = Touch { ..held, right, down, is_turning }
    if is_turning { turn_by(right / event.width, down / event.width) }
  } else {
    turn_by(motion.dx / event.width, motion.dy / event.width)
  }
}

fn lift(event: PointerEvent) {
  @pointers.lift(event)
  if @pointers.count() > 0 { return }
  if @touch.take() is some(held) and not held.is_turning and (held.right, held.down) != (0.0, 0.0) {
    turn_by(held.right / event.width, held.down / event.width)
  }
}

// The browser has taken the touch, and some do that to scroll even after it has gone sideways.
fn cancel(event: PointerEvent) {
  @pointers.cancel(event)
  if @touch.take() is some(held) and held.is_turning {
    @free_turn = held.turn
    workshop.read_from(held.side)
  }
}

fn press_key(event: KeyEvent) {
  if event.alt or event.ctrl or event.meta { return }
  match event.key {
    "ArrowLeft" => turn_by(-0.05, 0.0)
    "ArrowRight" => turn_by(0.05, 0.0)
    "ArrowUp" => turn_by(0.0, -0.05)
    "ArrowDown" => turn_by(0.0, 0.05)
    else => return
  }

  event.prevent_default()
}

fn animate(canvas: HTMLCanvasElement) {
  pen = canvas.get_context("2d") else return
  IntersectionObserver(entries => @is_on_screen = entries.last()?.is_intersecting else true)
    .observe(canvas)

  // When the browser's graphics restart, it gives each canvas back empty.
  canvas.on_contextrestored(_ => @is_wiped = true)

  var scene = copy @goal, painted: Shot? = none
  var last_frame = await Window.next_frame()
  loop {
    now = await Window.next_frame()
    advance(edit scene, now / 1000.0, (now - last_frame) / 1000.0)
    last_frame = now

    // The diagram takes over once the ornament has swung round to face the viewer.
    shot = Shot {
      scene: copy scene,
      flat: if scene.turn == @turn { copy @flat } else { none },
      seconds: if @flat is none and not prefers_stillness() { now / 1000.0 } else { 0.0 },
    }

    if @is_wiped or (@is_on_screen and not (painted is some(last) and last == shot)) {
      picture.paint(pen, shot)
      painted = shot
      @is_wiped = false
    }
  }
}

fn prefers_stillness() -> Bool { Window.matches_media("(prefers-reduced-motion: reduce)") }

fn advance(edit scene: Scene, seconds: F64, elapsed: F64) {
  // A diagram is exact, so once it's showing it doesn't glide.
  is_flat = workshop.side is not none and scene.turn == @turn
  if is_flat or prefers_stillness() {
    scene = @goal
  } else if workshop.side is none {
    scene.glide(Scene { ..@goal, turn: @turn + sway(seconds) }, elapsed)
  } else {
    scene.glide(@goal, elapsed)
  }
}

pub view Stage() {
  <div class="stage">
    <canvas
      id="stage"
      width={picture.size}
      height={picture.size}
      tabindex="0"
      role="img"
      aria-label="The string of lights"
      on.pointerdown={press(event)}
      on.pointermove={drag(event)}
      on.pointerup={lift(event)}
      on.pointercancel={cancel(event)}
      on.keydown={press_key(event)}
      on.mount={await animate(element)}
    ></canvas>
    <div class="views">
      <div class="segmented" role="group" aria-label="View">
        <button aria-pressed={workshop.side is none} on.click={show_lights()}>"Lights"</button>
        for side in Side.all {
          <button aria-pressed={workshop.side == side} on.click={workshop.read_from(side)}>
            {side.label}
          </button>
        }
      </div>
      <p class="hint" id="caption">{caption()}</p>
    </div>
  </div>
}

// Each side's determinant is computed from its own crossings, so that they can be seen to agree.
fn caption() -> Text {
  if workshop.side is none {
    return "Drag to turn it, or pick a side to see its crossings."
  }

  found = workshop.crossing_list else return "The string touches itself inside the red ring."
  "These {found.size} crossings give the determinant {diagram.determinant(found).with_commas()}."
}
