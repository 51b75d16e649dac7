// Settings that several files' tests share.
import ./waves { Frequency, Phase, Setting, Wave }

pub fn setting_of(
  frequencies: (Frequency, Frequency, Frequency),
  phases: (Phase, Phase, Phase),
) -> Setting {
  Setting {
    width: Wave { frequency: frequencies.0, phase: phases.0 },
    height: Wave { frequency: frequencies.1, phase: phases.1 },
    depth: Wave { frequency: frequencies.2, phase: phases.2 },
  }
}

// These are published examples, with their phases rounded to degrees. The names are those of the
// knot tables.
pub fn three_twist() -> Setting { setting_of((3, 2, 7), (40, 11, 0)) }
pub fn stevedore() -> Setting { setting_of((3, 2, 5), (86, 11, 0)) }
pub fn square_knot() -> Setting { setting_of((3, 5, 7), (40, 57, 0)) }
pub fn knot_8_21() -> Setting { setting_of((3, 4, 7), (6, 40, 0)) }
