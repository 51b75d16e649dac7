// The three waves that move a point round the loop, and the settings at which it meets itself.
import json { Json }
import math { tau }
import ./space { Point }

// A wave of frequency 1 can never tie a knot, so the dials start at 2.
pub const lowest_frequency = 2
pub const highest_frequency = 9

pub type Frequency = Int where lowest_frequency <= it <= highest_frequency
pub type Phase = Int where 0 <= it < 360

// A wave swings back and forth `frequency` times in a lap, and has a head start of `phase` degrees.
pub data Wave { frequency: Frequency, phase: Phase }
pub Wave is Json

pub data Setting { width: Wave, height: Wave, depth: Wave }
pub Setting is Json

pub table Axis | label: Str {
  width        | "Width"
  height       | "Height"
  depth        | "Depth"
}

// The phase that any number of degrees comes to.
pub fn phase_of(degrees: Int) -> Phase { degrees.floor_mod(360) }

// Where the wave is, from -1 to 1, when this fraction of a lap has gone by.
pub fn Wave.at(self, laps: F64) -> F64 {
  (tau * F64(@frequency) * laps + F64(@phase).to_radians()).cos()
}

pub fn Setting.point_at(self, laps: F64) -> Point {
  Point { x: @width.at(laps), y: @height.at(laps), z: @depth.at(laps) }
}

// The point never moves faster than this, in units a lap.
pub fn Setting.top_speed(self) -> F64 {
  tau * F64(Axis.all.sum(axis => Int(@wave(axis).frequency).pow(2))).sqrt()
}

pub fn Setting.wave(self, axis: Axis) -> Wave {
  match axis {
    :width => @width
    :height => @height
    :depth => @depth
  }
}

pub fn Setting.with_wave(self, axis: Axis, wave: Wave) -> Setting {
  claim every other: Axis {
    result.wave(other) == if other == axis { wave } else { @wave(other) }
  }

  match axis {
    :width => Setting { ..self, width: wave }
    :height => Setting { ..self, height: wave }
    :depth => Setting { ..self, depth: wave }
  }
}

// Why a string runs right through itself, and so is no knot at all.
pub type Touch =
  // These two frequencies have a common factor, which no phase can mend.
  | shared_factor(first: Axis, second: Axis, factor: Int)
  // These two waves turn back at the same instant.
  | in_step(first: Axis, second: Axis)

const pairs: List<(Axis, Axis)> = [(:width, :height), (:width, :depth), (:height, :depth)]

// These are the only two ways for such a curve to meet itself (Bogle, Hearst, Jones and Stoilov,
// "Lissajous knots", 1994). Both are questions about whole numbers, so nothing here is rounded.
pub fn Setting.touch(self) -> Touch? {
  claim (result is none)
    == (are_independent(@width, @height)
      and are_independent(@width, @depth)
      and are_independent(@height, @depth))

  for (first, second) in pairs {
    factor = @wave(first).frequency.gcd(@wave(second).frequency)
    if factor > 1 { return :shared_factor(first, second, factor) }
  }

  for (first, second) in pairs {
    if are_in_step(@wave(first), @wave(second)) { return :in_step(first, second) }
  }

  none
}

// The two waves have no factor in common, and never turn back at the same instant.
pub spec fn are_independent(a: Wave, b: Wave) -> Bool {
  a.frequency.gcd(b.frequency) == 1 and (a.frequency * b.phase - b.frequency * a.phase) % 180 != 0
}

fn are_in_step(first: Wave, second: Wave) -> Bool {
  (first.frequency * second.phase - second.frequency * first.phase) % 180 == 0
}

// Whether this frequency for one wave would have a factor in common with another wave's.
pub fn Setting.clashes(self, axis: Axis, frequency: Frequency) -> Bool {
  Axis.all.any(other => other != axis and @wave(other).frequency.gcd(frequency) > 1)
}

// The phases of one wave, in degrees, at which it's in step with another. They needn't be whole.
// As that wave's dial is turned, the knot can change only at these.
pub fn Setting.passing_phases(self, axis: Axis) -> List<F64> {
  own = @wave(axis)
  var phases = List<F64>()
  for other in Axis.all.filter(other => other != axis).map(other => @wave(other)) {
    for half_turns in 0..2 * other.frequency {
      degrees = F64(own.frequency * other.phase + 180 * half_turns) / F64(other.frequency)
      phases.push(degrees.floor_mod(360.0))
    }
  }

  phases.sorted()
}
