// The album's places: one for each determinant that a clear knot can have.
import ./waves { Frequency, Phase, Setting, Wave }

// A rare place is one that under one in 1,000 random settings would fill. The hint is a knot with
// another determinant, from which the depth dial alone reaches a clear knot for this place.
pub data Place { key determinant: Int, hint: Setting, is_rare: Bool }

// Smallest first. The hints were picked from a survey of all the settings, to leave as many depth
// phases as possible that fill the place. For 14,641 that's just one in each half turn.
pub const all: List<Place> = [
  place(1, (2, 1), (3, 46), (5, 300)),
  place(7, (2, 0), (3, 24), (7, 286)),
  place(9, (2, 0), (3, 35), (5, 251)),
  place(15, (2, 0), (3, 45), (7, 351)),
  place(17, (2, 0), (5, 22), (7, 312)),
  place(23, (3, 1), (4, 6), (7, 277), is_rare: true),
  place(25, (3, 2), (4, 19), (7, 253)),
  place(33, (3, 0), (5, 6), (8, 246), is_rare: true),
  place(49, (2, 1), (5, 42), (7, 351)),
  place(63, (4, 2), (5, 25), (7, 261)),
  place(65, (3, 2), (4, 27), (7, 312)),
  place(73, (2, 1), (5, 37), (9, 309)),
  place(89, (2, 0), (7, 31), (9, 318)),
  place(105, (3, 2), (5, 24), (8, 320)),
  place(121, (5, 4), (7, 0), (9, 286)),
  place(145, (4, 2), (7, 26), (9, 268)),
  place(153, (3, 0), (5, 28), (8, 254)),
  place(169, (4, 3), (5, 18), (9, 335)),
  place(209, (3, 1), (7, 32), (8, 349)),
  place(249, (4, 3), (5, 0), (7, 226)),
  place(289, (2, 0), (7, 42), (9, 283)),
  place(423, (4, 1), (7, 9), (9, 239)),
  place(441, (4, 0), (5, 19), (9, 258)),
  place(455, (4, 0), (5, 9), (9, 279)),
  place(505, (4, 1), (7, 8), (9, 234), is_rare: true),
  place(639, (4, 1), (7, 8), (9, 324)),
  place(681, (4, 2), (5, 8), (9, 298), is_rare: true),
  place(1_025, (5, 3), (6, 18), (7, 324)),
  place(1_849, (5, 0), (7, 16), (9, 281)),
  place(2_009, (5, 3), (7, 9), (8, 238), is_rare: true),
  place(2_415, (5, 3), (6, 8), (7, 306)),
  place(3_425, (5, 3), (6, 8), (7, 276), is_rare: true),
  place(3_479, (5, 1), (7, 21), (8, 285)),
  place(4_095, (5, 0), (6, 17), (7, 271)),
  place(8_281, (5, 0), (7, 5), (8, 259)),
  place(14_641, (5, 0), (7, 5), (9, 312), is_rare: true),
  place(16_225, (5, 4), (8, 0), (9, 318)),
  place(26_257, (5, 2), (8, 21), (9, 347)),
  place(35_055, (7, 0), (8, 44), (9, 315)),
  place(43_681, (5, 4), (7, 15), (9, 342)),
  place(81_345, (7, 0), (8, 64), (9, 193)),
  place(83_647, (7, 0), (8, 21), (9, 298), is_rare: true),
  place(129_761, (7, 0), (8, 36), (9, 297)),
]

fn place(
  determinant: Int,
  width: (Frequency, Phase),
  height: (Frequency, Phase),
  depth: (Frequency, Phase),
  is_rare: Bool = false,
) -> Place {
  hint = Setting { width: wave(width), height: wave(height), depth: wave(depth) }
  Place { determinant, hint, is_rare }
}

fn wave(dial: (Frequency, Phase)) -> Wave { Wave { frequency: dial.0, phase: dial.1 } }

// Whether the depth dial alone leads from the hint to this setting.
pub fn Place.hint_reaches(self, setting: Setting) -> Bool {
  claim result
    == (setting.width == @hint.width
      and setting.height == @hint.height
      and setting.depth.frequency == @hint.depth.frequency)

  setting == @hint.with_wave(:depth, Wave { ..@hint.depth, phase: setting.depth.phase })
}

pub fn has(determinant: Int) -> Bool { all.any(it => it.determinant == determinant) }
