// The state of how the ornament is turned.
import ./sides { Pose }
import ./space { Turn }
import ./workshop

// Dragging right across the picture turns the ornament this many degrees.
const degrees_across = 180.0

const first_turn = Turn { yaw: 2.0, pitch: 2.0 }

var free_turn = first_turn

pub live turn = workshop.side?.turn else @free_turn
pub live pose = Pose { free_turn: @free_turn, side: workshop.side }

pub fn set(pose: Pose) {
  @free_turn = pose.free_turn
  workshop.read_from(pose.side)
}

pub fn show_lights() { set(Pose { free_turn: first_turn, side: none }) }

// The motion is given as shares of the picture's width. It lifts a flat diagram back into space.
pub fn turn_by(right: F64, down: F64) {
  turned = Turn {
    yaw: @turn.yaw - right * degrees_across,
    pitch: (@turn.pitch + down * degrees_across).clamp(-90.0, 90.0),
  }

  set(Pose { free_turn: turned, side: none })
}
