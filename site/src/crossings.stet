// Finds where the string crosses itself, as seen from the front.
//
// A wave is at the same place at two instants if they're a whole number of swings apart, or if they
// lie evenly on either side of one of its turning points. At a crossing, one of the two waves in
// the picture does the first, and the other does the second. So every crossing is at a whole number
// of ticks, and which strand is on top is settled without any rounding.
import ./waves { Frequency, Setting, Wave, are_independent }

part proofs/crossings

// Every frequency divides this.
const ticks_per_degree = 2520
const half_lap = 180 * ticks_per_degree
pub const ticks_per_lap = 2 * half_lap

// An instant of the point's lap, and so a place on the string.
pub type Tick = Int where 0 <= it < ticks_per_lap

// The instants at which the point passes over and under one spot in the picture.
pub data Crossing { over: Tick, under: Tick }

pub fn laps(tick: Tick) -> F64 { F64(tick) / F64(ticks_per_lap) }

// How far along its axis a wave is, as a whole number that rises and falls just as its cosine does.
fn level(wave: Wave, tick: Tick) -> Int {
  ((wave.frequency * tick + wave.phase * ticks_per_degree) % ticks_per_lap - half_lap).abs()
}

// The point is at one spot in the picture at both instants, and nearer to the viewer at one.
pub spec fn is_crossing(setting: Setting, crossing: Crossing) -> Bool {
  level(setting.width, crossing.over) == level(setting.width, crossing.under)
    and level(setting.height, crossing.over) == level(setting.height, crossing.under)
    and level(setting.depth, crossing.over) > level(setting.depth, crossing.under)
}

// The list has every crossing and nothing else, and no instant is in it twice.
pub spec fn is_whole(setting: Setting, found: [Crossing]) -> Bool {
  (every crossing in found { is_crossing(setting, crossing) })
    and (every crossing: Crossing {
      if is_crossing(setting, crossing) { found.has(crossing) }
    })
    and every later in 0..found.size {
      every earlier in 0..later { share_no_instant(found[earlier], found[later]) }
    }
}

pub spec fn share_no_instant(a: Crossing, b: Crossing) -> Bool {
  a.over != b.over and a.over != b.under and a.under != b.over and a.under != b.under
}

// The point is at one place in space at two instants of its lap.
pub spec fn touches_itself(setting: Setting) -> Bool {
  any first: Tick {
    any second: Tick {
      first != second
        and level(setting.width, first) == level(setting.width, second)
        and level(setting.height, first) == level(setting.height, second)
        and level(setting.depth, first) == level(setting.depth, second)
    }
  }
}

// The crossings from left to right, or none if the string touches itself.
pub fn find(setting: Setting) -> List<Crossing>? {
  spec a = setting.width.frequency
  spec b = setting.height.frequency
  claim (result is none) == (setting.touch() is not none)
  claim (result is none) == touches_itself(setting)
  claim if result is some(found) { is_whole(setting, found) and found.size == 2 * a * b - a - b }

  proof touching_is_exact(setting)
  if setting.touch() is not none { return none }
  pairs = meetings(setting.width, setting.height) + meetings(setting.height, setting.width)
  var found = pairs.map(((first, second)) => stacked(setting.depth, first, second))
  prove every pair: (Tick, Tick) {
    not (is_listed(setting.width, setting.height, pair)
      and is_listed(setting.height, setting.width, pair))
  } by {
    paired_once(setting, pair.0, pair.1)
  }

  proof stacked_pairs_are_whole(setting, pairs, found)
  found.sort_by(
    crossing => (level(setting.width, crossing.over), -level(setting.height, crossing.over))
  )
  found
}

// The pairs of instants that are whole swings of one wave apart, round a turning point of the
// other. Each is listed once, one way round or the other.
fn meetings(swinging: Wave, turning: Wave) -> List<(Tick, Tick)> {
  claim result.size == (swinging.frequency - 1) * turning.frequency
  claim result.all_distinct(pair => pair)
  claim every pair: (Tick, Tick) { result.has(pair) == is_listed(swinging, turning, pair) }

  prove every pair: (Tick, Tick) {
    if is_meeting(swinging, turning, pair) {
      1 <= swings_in(swinging, pair) < swinging.frequency and 0 <= turn_in(turning, pair)
    }
  }

  var pairs = List<(Tick, Tick)>()
  for swings in 1..swinging.frequency {
    for turn in 0..turning.frequency {
      invariant are_listed_before(swinging, turning, pairs, swings, turn)

      pair = meeting(swinging, swings, turning, turn)
      prove every other: (Tick, Tick) {
        if is_meeting(swinging, turning, other)
            and swings_in(swinging, other) == swings
            and turn_in(turning, other) == turn {
          other == pair
        }
      } by {
        numbers_name_one(swinging, turning, other, pair)
      }

      pairs.push(pair)
    }
  }

  pairs
}

fn meeting(swinging: Wave, swings: Int, turning: Wave, turn: Int) -> (Tick, Tick) {
  proved require 1 <= swings < swinging.frequency and 0 <= turn < turning.frequency
  claim is_meeting(swinging, turning, result)
  claim swings_in(swinging, result) == swings and turn_in(turning, result) == turn

  middle = (180 * turn - turning.phase) * (ticks_per_degree / turning.frequency)
  reach = 180 * swings * (ticks_per_degree / swinging.frequency)
  proof around_a_turn(swinging, swings, turning, turn, middle, reach)
  ((middle - reach).floor_mod(ticks_per_lap), (middle + reach).floor_mod(ticks_per_lap))
}

fn stacked(depth: Wave, first: Tick, second: Tick) -> Crossing {
  if level(depth, first) > level(depth, second) {
    Crossing { over: first, under: second }
  } else {
    Crossing { over: second, under: first }
  }
}
