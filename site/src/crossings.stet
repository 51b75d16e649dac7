// Finds where the string crosses itself, as seen from the front.
//
// A wave is at the same place at two instants if they're a whole number of swings apart, or if they
// lie evenly on either side of one of its turning points. At a crossing, one of the two waves in
// the picture does the first, and the other does the second. So every crossing is at a whole number
// of ticks, and which strand is on top is settled without any rounding.
import ./waves { Setting, Wave }

// Every frequency divides this.
const ticks_per_degree = 2520
const half_lap = 180 * ticks_per_degree
pub const ticks_per_lap = 2 * half_lap

// An instant of the point's lap, and so a place on the string.
pub type Tick = Int where 0 <= it < ticks_per_lap

// The instants at which the point passes over and under one spot in the picture.
pub data Crossing { over: Tick, under: Tick }

pub fn laps(tick: Tick) -> F64 { F64(tick) / F64(ticks_per_lap) }

// How far along its axis a wave is, as a whole number that rises and falls just as its cosine does.
fn level(wave: Wave, tick: Tick) -> Int {
  ((wave.frequency * tick + wave.phase * ticks_per_degree) % ticks_per_lap - half_lap).abs()
}

pub spec fn is_crossing(setting: Setting, crossing: Crossing) -> Bool {
  level(setting.width, crossing.over) == level(setting.width, crossing.under)
    and level(setting.height, crossing.over) == level(setting.height, crossing.under)
    and level(setting.depth, crossing.over) >= level(setting.depth, crossing.under)
}

// The crossings from left to right, or none if the string touches itself.
pub fn find(setting: Setting) -> List<Crossing>? {
  claim (result is none) == (setting.touch() is not none)
  claim if result is some(found) {
    every crossing in found { is_crossing(setting, crossing) }
  }

  if setting.touch() is not none { return none }
  pairs = meetings(setting.width, setting.height) + meetings(setting.height, setting.width)
  var found = pairs.map(((first, second)) => stacked(setting.depth, first, second))
  found.sort_by(
    crossing => (level(setting.width, crossing.over), -level(setting.height, crossing.over))
  )
  found
}

// The pairs of instants that are whole swings of one wave apart, round a turning point of the
// other.
fn meetings(swinging: Wave, turning: Wave) -> List<(Tick, Tick)> {
  claim every pair in result { is_level(swinging, pair) and is_level(turning, pair) }

  var pairs = List<(Tick, Tick)>()
  for swings in 1..swinging.frequency {
    for turn in 0..turning.frequency { pairs.push(meeting(swinging, swings, turning, turn)) }
  }

  pairs
}

fn meeting(swinging: Wave, swings: Int, turning: Wave, turn: Int) -> (Tick, Tick) {
  claim is_level(swinging, result) and is_level(turning, result)

  middle = (180 * turn - turning.phase) * (ticks_per_degree / turning.frequency)
  reach = 180 * swings * (ticks_per_degree / swinging.frequency)
  prove swinging.frequency * reach == half_lap * swings
  prove angle(swinging, middle + reach) == angle(swinging, middle - reach) + ticks_per_lap * swings
  prove angle(turning, middle + reach) + angle(turning, middle - reach) == ticks_per_lap * turn
  proof laps_repeat(swinging, middle - reach)
  proof laps_repeat(swinging, middle + reach)
  proof laps_repeat(turning, middle - reach)
  proof laps_repeat(turning, middle + reach)
  ((middle - reach).floor_mod(ticks_per_lap), (middle + reach).floor_mod(ticks_per_lap))
}

spec fn is_level(wave: Wave, pair: (Tick, Tick)) -> Bool {
  level(wave, pair.0) == level(wave, pair.1)
}

spec fn angle(wave: Wave, tick: Int) -> Int {
  wave.frequency * tick + wave.phase * ticks_per_degree
}

proof fn laps_repeat(wave: Wave, tick: Int) {
  claim angle(wave, tick.floor_mod(ticks_per_lap)) % ticks_per_lap
    == angle(wave, tick).floor_mod(ticks_per_lap)
}

fn stacked(depth: Wave, first: Tick, second: Tick) -> Crossing {
  if level(depth, first) > level(depth, second) {
    Crossing { over: first, under: second }
  } else {
    Crossing { over: second, under: first }
  }
}
