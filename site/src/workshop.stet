// The state of the dials.
import ./waves { Setting, Wave }

const first_setting = Setting {
  width: Wave { frequency: 3, phase: 40 },
  height: Wave { frequency: 2, phase: 11 },
  depth: Wave { frequency: 7, phase: 0 },
}

pub var setting = first_setting
