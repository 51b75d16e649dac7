// Tells a finger that turns the ornament from one that scrolls the page.
//
// A finger's motion is held back until it has plainly gone sideways, or else is lifted. If the
// browser takes the touch over, any turn is undone. A pen counts as a finger. A mouse never lands
// here, so its motion goes straight through.
import ./sides { Pose }

// By the time that a finger has gone this many pixels, Chromium has decided whether it's scrolling.
const scroll_slack = 16.0

// A motion on the screen, in pixels.
pub data Shift { right: F64, down: F64 }
pub Shift is vector

const no_shift = Shift { right: 0.0, down: 0.0 }

data Finger { landed_on: Pose, held_back: Shift = no_shift, is_turning: Bool = false }

// It follows one touch at a time. More fingers that land meanwhile are part of that touch.
pub type Hand { finger: Finger? = none }

pub fn Hand.new() -> Hand { Hand {} }

pub fn Hand.land(edit self, pose: Pose) {
  if @finger is none { @finger = Finger { landed_on: pose } }
}

// Returns how far to turn the ornament now, if at all.
pub fn Hand.move(edit self, shift: Shift) -> Shift? {
  edit finger = @finger else return shift
  if finger.is_turning { return shift }
  finger.held_back += shift
  finger.is_turning = finger.held_back.right.abs() > max(finger.held_back.down.abs(), scroll_slack)
  if finger.is_turning { finger.held_back } else { none }
}

// The last finger has left, and the page hasn't scrolled. Returns any turn that was held back.
pub fn Hand.lift(edit self) -> Shift? {
  finger = try @finger.take()
  if finger.is_turning or finger.held_back == no_shift { none } else { finger.held_back }
}

// The browser has taken the touch, and some do that to scroll even after it has gone sideways.
// Returns the pose to go back to, if the ornament has been turned.
pub fn Hand.cancel(edit self) -> Pose? {
  finger = try @finger.take()
  if finger.is_turning { finger.landed_on } else { none }
}
