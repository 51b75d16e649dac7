// Settings that several files' tests share.
import random
import ./knot { Knot }
import ./waves { Frequency, Phase, Setting, Wave, highest_frequency, lowest_frequency, phase_of }

pub fn setting_of(
  frequencies: (Frequency, Frequency, Frequency),
  phases: (Phase, Phase, Phase),
) -> Setting {
  Setting {
    width: Wave { frequency: frequencies.0, phase: phases.0 },
    height: Wave { frequency: frequencies.1, phase: phases.1 },
    depth: Wave { frequency: frequencies.2, phase: phases.2 },
  }
}

// These are published examples, with their phases rounded to degrees. The names are those of the
// knot tables.
pub fn three_twist() -> Setting { setting_of((3, 2, 7), (40, 11, 0)) }
pub fn stevedore() -> Setting { setting_of((3, 2, 5), (86, 11, 0)) }
pub fn square_knot() -> Setting { setting_of((3, 5, 7), (40, 57, 0)) }

// The frequencies that have no common factors, in every order. Most others just touch themselves.
pub fn coprime_frequencies() -> List<(Frequency, Frequency, Frequency)> {
  var triples = List<(Frequency, Frequency, Frequency)>()
  for a in lowest_frequency..=highest_frequency {
    for b in lowest_frequency..=highest_frequency {
      for c in lowest_frequency..=highest_frequency {
        if a.gcd(b) == 1 and a.gcd(c) == 1 and b.gcd(c) == 1 { triples.push((a, b, c)) }
      }
    }
  }

  triples
}

// Turns a generated seed into a setting that's usually a knot.
pub fn likely_knot(seed: u32) -> Setting {
  var rng = random.new(seed)
  frequencies = rng.choice(coprime_frequencies()) else panic("there are no frequencies")
  setting_of(frequencies, (rng.below(360), rng.below(360), rng.below(360)))
}

pub fn tied(setting: Setting) -> Knot { knot.tie(setting) else panic("the sample touches itself") }

// Its determinant is 1,025, and its string passes within 10 mm of itself.
pub fn near_miss() -> Setting { setting_of((5, 6, 7), (13, 50, 0)) }

// Both have the determinant 65. The dials start at the first.
pub fn starting_65() -> Setting { setting_of((3, 4, 7), (0, 30, 75)) }
pub fn other_65() -> Setting { setting_of((3, 4, 7), (6, 40, 0)) }

pub fn knot_25() -> Setting { setting_of((3, 4, 7), (0, 30, 110)) }
pub fn knot_1849() -> Setting { setting_of((5, 7, 9), (10, 30, 0)) }
pub fn knot_14641() -> Setting { setting_of((5, 7, 9), (0, 5, 138)) }

// A full card, of the fifteen rarest determinants.
pub fn rarest() -> List<Setting> {
  [
    setting_of((9, 7, 8), (147, 85, 60)),
    setting_of((7, 4, 9), (181, 162, 17)),
    setting_of((8, 9, 7), (130, 226, 167)),
    setting_of((9, 7, 8), (107, 213, 202)),
    setting_of((9, 5, 8), (191, 136, 201)),
    setting_of((5, 7, 8), (153, 131, 218)),
    setting_of((5, 7, 9), (6, 236, 180)),
    setting_of((9, 7, 4), (62, 244, 132)),
    setting_of((5, 6, 7), (147, 205, 143)),
    setting_of((5, 9, 8), (230, 41, 53)),
    setting_of((5, 7, 4), (120, 213, 125)),
    setting_of((6, 7, 5), (204, 21, 294)),
    setting_of((7, 4, 3), (287, 33, 333)),
    setting_of((4, 9, 5), (140, 97, 258)),
    setting_of((8, 5, 7), (223, 189, 235)),
  ]
}

// The clear knots with this determinant that the depth dial alone can reach.
pub fn found_by_depth(from: Setting, determinant: Int) -> List<Setting> {
  List
    .filled_by(360, phase => from.with_wave(:depth, Wave { ..from.depth, phase: phase_of(phase) }))
    .filter(
      it => knot.tie(it) is some(found)
        and found.determinant == determinant
        and found.pass.millimeters >= 20
    )
}

// A clear knot for each of the album's places, in their order.
pub fn whole_album() -> List<Setting> {
  [
    setting_of((2, 3, 5), (0, 135, 315)),
    setting_of((2, 3, 7), (1, 153, 217)),
    setting_of((2, 3, 5), (1, 145, 219)),
    setting_of((3, 4, 5), (0, 91, 270)),
    setting_of((2, 5, 7), (1, 156, 211)),
    setting_of((3, 4, 7), (2, 114, 194)),
    setting_of((3, 4, 7), (2, 100, 206)),
    setting_of((3, 5, 8), (2, 71, 298)),
    setting_of((2, 5, 7), (0, 140, 221)),
    setting_of((4, 5, 7), (2, 70, 296)),
    setting_of((3, 4, 7), (2, 90, 219)),
    setting_of((2, 5, 9), (1, 148, 221)),
    setting_of((2, 7, 9), (1, 152, 216)),
    setting_of((3, 5, 8), (0, 96, 323)),
    setting_of((5, 7, 9), (3, 66, 233)),
    setting_of((4, 7, 9), (2, 71, 207)),
    setting_of((3, 5, 8), (0, 92, 207)),
    setting_of((4, 5, 9), (3, 75, 339)),
    setting_of((3, 7, 8), (0, 90, 270)),
    setting_of((4, 5, 7), (2, 84, 327)),
    setting_of((2, 7, 9), (1, 142, 227)),
    setting_of((4, 7, 9), (3, 64, 217)),
    setting_of((4, 5, 9), (3, 70, 212)),
    setting_of((4, 5, 9), (3, 65, 307)),
    setting_of((4, 7, 9), (0, 83, 232)),
    setting_of((4, 7, 9), (3, 62, 265)),
    setting_of((4, 5, 9), (3, 86, 330)),
    setting_of((5, 6, 7), (3, 60, 238)),
    setting_of((5, 7, 9), (0, 55, 342)),
    setting_of((5, 7, 8), (3, 69, 228)),
    setting_of((5, 6, 7), (3, 68, 193)),
    setting_of((5, 6, 7), (3, 70, 227)),
    setting_of((5, 7, 8), (4, 58, 206)),
    setting_of((5, 6, 7), (0, 56, 198)),
    setting_of((5, 7, 8), (3, 51, 246)),
    setting_of((5, 7, 9), (3, 71, 191)),
    setting_of((5, 8, 9), (4, 53, 357)),
    setting_of((5, 8, 9), (0, 54, 342)),
    setting_of((7, 8, 9), (0, 350, 295)),
    setting_of((5, 7, 9), (4, 64, 203)),
    setting_of((7, 8, 9), (0, 272, 270)),
    setting_of((7, 8, 9), (0, 329, 186)),
    setting_of((7, 8, 9), (0, 349, 270)),
  ]
}
