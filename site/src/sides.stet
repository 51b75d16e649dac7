// The three sides from which the ornament can be read. Each shows other crossings of the same knot.
import ./waves { Setting, Wave, phase_of }

// Yaw and pitch are the turns, in degrees, that bring a side round to face the viewer.
pub table Side | label: Str | yaw: F64 | pitch: F64 {
  front        | "Front"    | 0.0      | 0.0
  side         | "Side"     | 90.0     | 0.0
  top          | "Top"      | 0.0      | 90.0
}

// The setting that looks from the front just as this one does from that side.
pub fn seen_from(setting: Setting, side: Side) -> Setting {
  match side {
    :front => setting
    :side => Setting { ..setting, width: flipped(setting.depth), depth: setting.width }
    :top => Setting { ..setting, height: flipped(setting.depth), depth: setting.height }
  }
}

fn flipped(wave: Wave) -> Wave { Wave { ..wave, phase: phase_of(wave.phase + 180) } }
