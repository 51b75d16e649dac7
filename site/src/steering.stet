// Turns the ornament by the pointer and the keys.
import extra/gestures
import ./finger { Hand, Shift }
import ./turning { turn_by }

var pointers = gestures.Pointers.new()
var hand = Hand()

pub fn press(event: PointerEvent) {
  @pointers.press(event)
  if event.touch or event.pen { @hand.land(turning.pose) }
}

pub fn drag(event: PointerEvent) {
  motion = @pointers.move(event) else return
  shift = @hand.move(Shift { right: motion.dx, down: motion.dy }) else return
  turn_by_pixels(shift, event.width)
}

pub fn lift(event: PointerEvent) {
  @pointers.lift(event)
  if @pointers.count() > 0 { return }
  if @hand.lift() is some(shift) { turn_by_pixels(shift, event.width) }
}

pub fn cancel(event: PointerEvent) {
  @pointers.cancel(event)
  if @hand.cancel() is some(pose) { turning.set(pose) }
}

fn turn_by_pixels(shift: Shift, width: F64) { turn_by(shift.right / width, shift.down / width) }

pub fn press_key(event: KeyEvent) {
  if event.alt or event.ctrl or event.meta { return }
  match event.key {
    "ArrowLeft" => turn_by(-0.05, 0.0)
    "ArrowRight" => turn_by(0.05, 0.0)
    "ArrowUp" => turn_by(0.0, -0.05)
    "ArrowDown" => turn_by(0.0, 0.05)
    else => return
  }

  event.prevent_default()
}
