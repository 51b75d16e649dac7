// Looks for new knots among random settings.
import random { Rng }
import ./collection { Collection }
import ./knot { Knot }
import ./waves { Setting, Wave, highest_frequency, lowest_frequency }

// What one random setting came to.
pub type Outcome = found(Knot) | too_close | not_new

pub data Tally { found: Int = 0, too_close: Int = 0, not_new: Int = 0 }

pub fn Tally.tried(self) -> Int { @found + @too_close + @not_new }

pub fn Tally.count(edit self, outcome: Outcome) {
  claim @found == old @found + Int(outcome is :found(_))
  claim @too_close == old @too_close + Int(outcome is :too_close)
  claim @not_new == old @not_new + Int(outcome is :not_new)

  match outcome {
    :found(_) => @found += 1
    :too_close => @too_close += 1
    :not_new => @not_new += 1
  }
}

// A knot is found if it would belong in the collection, whether or not there's room for it.
pub fn judge(setting: Setting, collection: Collection) -> Outcome {
  claim if result is :found(new) {
    new.setting == setting
      and new.pass.millimeters >= 20
      and every it in collection.knots { it.determinant != new.determinant }
  }

  // A setting is turned down only for the reason that's given.
  claim (result is :too_close)
    == not (knot.tie(setting) is some(tied) and tied.pass.millimeters >= 20)
  claim if result is :not_new {
    knot.tie(setting) is some(tied)
      and any it in collection.knots { it.determinant == tied.determinant }
  }

  tied = knot.tie(setting) else return :too_close
  match collection.refusal(tied) {
    some(:nearly_touches) => :too_close
    some(:determinant_taken) => :not_new
    some(:full) | none => :found(tied)
  }
}

// The rules here are handed their random numbers, so that a test can choose the seed.
pub fn fresh_rng() -> Rng { random.new(Random.bytes(8).load_le64(0)) }

// The frequencies have no factor in common, since those strings always touch. The fastest goes to
// the depth, which gives the clearest picture from the front.
pub fn random_setting(edit rng: Rng) -> Setting {
  loop {
    var waves = [random_wave(edit rng), random_wave(edit rng), random_wave(edit rng)]
    waves.sort_by(wave => wave.frequency)
    if rng.chance(0.5) { waves.swap(0, 1) }
    setting = Setting { width: waves[0], height: waves[1], depth: waves[2] }
    if setting.touch() is not some(:shared_factor(_, _, _)) { return setting }
  }
}

fn random_wave(edit rng: Rng) -> Wave {
  Wave {
    frequency: lowest_frequency + rng.below(highest_frequency - lowest_frequency + 1),
    phase: rng.below(360),
  }
}

// A knot that's provably different from the one on the dials, from all that are collected, and from
// a plain loop. There are dozens of determinants to be had, so only very bad luck gives none.
pub fn surprise(edit rng: Rng, collection: Collection, current: Knot) -> Knot? {
  claim if result is some(new) {
    new.determinant != 1
      and new.determinant != current.determinant
      and new.pass.millimeters >= 20
      and every it in collection.knots { it.determinant != new.determinant }
  }

  for _ in 0..500 {
    :found(new) = judge(random_setting(edit rng), collection) else continue
    if new.determinant != 1 and knot.compare(current, new) is :different(_, _) { return new }
  }

  none
}
