// The three sides from which the ornament can be read. Each shows other crossings of the same knot.
import ./space { Turn }
import ./waves { Setting, Wave, phase_of }

// A side's turn brings it round to face the viewer.
pub table Side | label: Str | turn: Turn {
  front        | "Front"    | Turn { yaw: 0.0, pitch: 0.0 }
  side         | "Side"     | Turn { yaw: 90.0, pitch: 0.0 }
  top          | "Top"      | Turn { yaw: 0.0, pitch: 90.0 }
}

// How the ornament is shown: flat from a side if there's one, and otherwise as lights, at the turn
// that they were last given.
pub data Pose { free_turn: Turn, side: Side? }

// The setting that looks from the front just as this one does from that side.
pub fn seen_from(setting: Setting, side: Side) -> Setting {
  match side {
    :front => setting
    :side => Setting { ..setting, width: flipped(setting.depth), depth: setting.width }
    :top => Setting { ..setting, height: flipped(setting.depth), depth: setting.height }
  }
}

fn flipped(wave: Wave) -> Wave { Wave { ..wave, phase: phase_of(wave.phase + 180) } }

test "the setting that's read is the one that's drawn" (setting: Setting, side: Side) {
  drawn = side.turn.apply([setting.point_at(0.137)])[0]
  expect drawn.distance_to(seen_from(setting, side).point_at(0.137)) < 1e-9
}
