// Why the crossing list is whole, and why the test for touching is exact. Nothing here runs.
//
// Where two strands cross, one of the picture's waves has made whole swings and the other has
// turned back. That's a meeting. Two numbers name it, and the loops in `meetings` go through all of
// those.
part of crossings

spec fn angle(wave: Wave, tick: Int) -> Int {
  wave.frequency * tick + wave.phase * ticks_per_degree
}

spec fn are_swings_apart(wave: Wave, first: Int, second: Int) -> Bool {
  opaque
  (angle(wave, second) - angle(wave, first)) % ticks_per_lap == 0
}

spec fn are_round_a_turn(wave: Wave, first: Int, second: Int) -> Bool {
  opaque
  (angle(wave, second) + angle(wave, first)) % ticks_per_lap == 0
}

// These are the only two ways for a wave to be at one place twice.
proof fn two_ways_to_be_level(wave: Wave, first: Tick, second: Tick) {
  claim (level(wave, first) == level(wave, second))
    == (are_swings_apart(wave, first, second) or are_round_a_turn(wave, first, second))
}

// With no common factor, two waves finish a swing together only once in a lap.
proof fn only_one_swings(a: Wave, b: Wave, first: Tick, second: Tick) {
  require a.frequency.gcd(b.frequency) == 1
  require are_swings_apart(a, first, second) and are_swings_apart(b, first, second)
  claim first == second

  no_common_prime(a, b)
  cases a.frequency, b.frequency
}

// Two waves that turn back round the same instant are in step.
proof fn only_one_turns(a: Wave, b: Wave, first: Tick, second: Tick) {
  require are_round_a_turn(a, first, second) and are_round_a_turn(b, first, second)
  claim (a.frequency * b.phase - b.frequency * a.phase) % 180 == 0
}

spec fn is_meeting(swinging: Wave, turning: Wave, pair: (Tick, Tick)) -> Bool {
  pair.0 != pair.1
    and are_swings_apart(swinging, pair.0, pair.1)
    and are_round_a_turn(turning, pair.0, pair.1)
}

spec fn ticks_in(pair: (Tick, Tick)) -> Int { (pair.1 - pair.0).floor_mod(ticks_per_lap) }

// A meeting's first number is how many swings lie between its instants.
spec fn swings_in(wave: Wave, pair: (Tick, Tick)) -> Int {
  opaque
  wave.frequency * ticks_in(pair) / ticks_per_lap
}

// Its second says which of the other wave's turning points is halfway between them.
spec fn turn_in(wave: Wave, pair: (Tick, Tick)) -> Int {
  opaque
  ((angle(wave, pair.0) + angle(wave, pair.0 + ticks_in(pair))) / ticks_per_lap)
    % (2 * wave.frequency)
}

// Going the other way round, the halfway point is half a lap on. So the turning points of half a
// lap give each meeting once.
spec fn is_listed(swinging: Wave, turning: Wave, pair: (Tick, Tick)) -> Bool {
  is_meeting(swinging, turning, pair) and turn_in(turning, pair) < turning.frequency
}

// What `meetings` has found when its loops reach these two numbers.
spec fn are_listed_before(
  swinging: Wave,
  turning: Wave,
  pairs: [(Tick, Tick)],
  swings: Int,
  turn: Int,
) -> Bool {
  pairs.all_distinct(pair => pair) and every pair: (Tick, Tick) {
    pairs.has(pair)
      == (is_listed(swinging, turning, pair)
        and (swings_in(swinging, pair) < swings
          or swings_in(swinging, pair) == swings and turn_in(turning, pair) < turn))
  }
}

proof fn around_a_turn(
  swinging: Wave,
  swings: Int,
  turning: Wave,
  turn: Int,
  middle: Int,
  reach: Int,
) {
  require 1 <= swings < swinging.frequency and 0 <= turn < turning.frequency
  require swinging.frequency * reach == half_lap * swings
    and angle(turning, middle) == half_lap * turn

  spec pair = ((middle - reach).floor_mod(ticks_per_lap), (middle + reach).floor_mod(ticks_per_lap))
  claim is_meeting(swinging, turning, pair)
  claim swings_in(swinging, pair) == swings and turn_in(turning, pair) == turn
}

proof fn numbers_name_one(swinging: Wave, turning: Wave, a: (Tick, Tick), b: (Tick, Tick)) {
  require is_meeting(swinging, turning, a) and is_meeting(swinging, turning, b)
  require swings_in(swinging, a) == swings_in(swinging, b)
    and turn_in(turning, a) == turn_in(turning, b)
  claim a == b

  prove ticks_in(a) == ticks_in(b) by { cases swinging.frequency }

  cases turning.frequency
}

proof fn listed_one_way_round(swinging: Wave, turning: Wave, first: Tick, second: Tick) {
  require is_meeting(swinging, turning, (first, second))
  claim is_meeting(swinging, turning, (second, first))
  claim is_listed(swinging, turning, (first, second))
    != is_listed(swinging, turning, (second, first))
}

// Two waves that are out of step are both level only if one swings and the other turns.
proof fn one_swings_and_one_turns(a: Wave, b: Wave, first: Tick, second: Tick) {
  require are_independent(a, b)
  claim are_independent(b, a)
  claim (first != second
      and level(a, first) == level(a, second)
      and level(b, first) == level(b, second))
    == (is_meeting(a, b, (first, second)) or is_meeting(b, a, (first, second)))
  claim first == second
    or not (are_swings_apart(a, first, second) and are_swings_apart(b, first, second))
  claim not (are_round_a_turn(a, first, second) and are_round_a_turn(b, first, second))

  // The first wave swings or turns.
  two_ways_to_be_level(a, first, second)

  // So does the second, and they can't both do the same.
  two_ways_to_be_level(b, first, second)
  if are_swings_apart(a, first, second) and are_swings_apart(b, first, second) {
    only_one_swings(a, b, first, second)
  }

  if are_round_a_turn(a, first, second) and are_round_a_turn(b, first, second) {
    only_one_turns(a, b, first, second)
  }
}

spec fn overlap(setting: Setting, first: Tick, second: Tick) -> Bool {
  first != second
    and level(setting.width, first) == level(setting.width, second)
    and level(setting.height, first) == level(setting.height, second)
}

// Of three level waves, two would have to do the same thing.
proof fn one_is_in_front(setting: Setting, first: Tick, second: Tick) {
  require setting.touch() is none and overlap(setting, first, second)
  claim level(setting.depth, first) != level(setting.depth, second)

  one_swings_and_one_turns(setting.width, setting.height, first, second)
  one_swings_and_one_turns(setting.width, setting.depth, first, second)
  one_swings_and_one_turns(setting.height, setting.depth, first, second)
}

// Three strands never cross at one spot, since two of their three meetings would be of one kind.
proof fn only_two_strands(setting: Setting, a: Tick, b: Tick, c: Tick) {
  require setting.touch() is none and overlap(setting, a, b) and overlap(setting, a, c)
  claim b == c

  one_swings_and_one_turns(setting.width, setting.height, a, b)
  one_swings_and_one_turns(setting.width, setting.height, a, c)
  one_swings_and_one_turns(setting.width, setting.height, b, c)
  no_two_of_a_kind(setting.width, setting.height, a, b, c)
  no_two_of_a_kind(setting.height, setting.width, a, b, c)
}

proof fn no_two_of_a_kind(swinging: Wave, turning: Wave, a: Tick, b: Tick, c: Tick) {
  require swinging.frequency.gcd(turning.frequency) == 1 and a != b and a != c
  claim b == c
    or Int(is_meeting(swinging, turning, (a, b)))
        + Int(is_meeting(swinging, turning, (a, c)))
        + Int(is_meeting(swinging, turning, (b, c)))
      <= 1

  if are_swings_apart(swinging, a, b) and are_swings_apart(turning, a, b) {
    only_one_swings(swinging, turning, a, b)
  }

  if are_swings_apart(swinging, a, c) and are_swings_apart(turning, a, c) {
    only_one_swings(swinging, turning, a, c)
  }

  if are_swings_apart(swinging, b, c) and are_swings_apart(turning, b, c) {
    only_one_swings(swinging, turning, b, c)
  }
}

spec fn is_paired(setting: Setting, pair: (Tick, Tick)) -> Bool {
  is_listed(setting.width, setting.height, pair) or is_listed(setting.height, setting.width, pair)
}

// Two instants that overlap in the picture are in just one of the two lists, just one way round.
proof fn paired_once(setting: Setting, first: Tick, second: Tick) {
  require setting.touch() is none
  claim overlap(setting, first, second)
    == (is_paired(setting, (first, second)) or is_paired(setting, (second, first)))
  claim not (is_paired(setting, (first, second)) and is_paired(setting, (second, first)))
  claim not (is_listed(setting.width, setting.height, (first, second))
    and is_listed(setting.height, setting.width, (first, second)))

  one_swings_and_one_turns(setting.width, setting.height, first, second)
  one_swings_and_one_turns(setting.width, setting.height, second, first)
  if is_meeting(setting.width, setting.height, (first, second)) {
    listed_one_way_round(setting.width, setting.height, first, second)
  }

  if is_meeting(setting.height, setting.width, (first, second)) {
    listed_one_way_round(setting.height, setting.width, first, second)
  }
}

proof fn stacked_pairs_are_whole(setting: Setting, pairs: [(Tick, Tick)], found: [Crossing]) {
  require setting.touch() is none and pairs.all_distinct(pair => pair)
  require every pair: (Tick, Tick) { pairs.has(pair) == is_paired(setting, pair) }
  require found.size == pairs.size
  require every i, pair in pairs { found[i] == stacked(setting.depth, pair.0, pair.1) }
  claim is_whole(setting, found)

  prove every i in 0..found.size { is_crossing(setting, found[i]) } by {
    paired_once(setting, pairs[i].0, pairs[i].1)
    one_is_in_front(setting, pairs[i].0, pairs[i].1)
  }

  prove every crossing: Crossing {
    if is_crossing(setting, crossing) { found.has(crossing) }
  } by {
    paired_once(setting, crossing.over, crossing.under)
    prove pairs.has((crossing.over, crossing.under)) or pairs.has((crossing.under, crossing.over))
  }

  prove every later in 0..found.size {
    every earlier in 0..later { share_no_instant(found[earlier], found[later]) }
  } by {
    paired_once(setting, pairs[later].0, pairs[later].1)
    others_share_no_instant(setting, found[earlier], found[later])
  }
}

proof fn others_share_no_instant(setting: Setting, a: Crossing, b: Crossing) {
  require setting.touch() is none and is_crossing(setting, a) and is_crossing(setting, b) and a != b
  claim share_no_instant(a, b)

  if a.over == b.over { only_two_strands(setting, a.over, a.under, b.under) }
  if a.over == b.under { only_two_strands(setting, a.over, a.under, b.over) }
  if a.under == b.over { only_two_strands(setting, a.under, a.over, b.under) }
  if a.under == b.under { only_two_strands(setting, a.under, a.over, b.over) }
}

// The other way round: where `touch` gives a reason, the string really does meet itself.
proof fn a_shared_factor_touches(a: Wave, b: Wave, third: Wave) {
  require a.frequency.gcd(b.frequency) > 1
  claim meet(a, b, third)

  spec factor = a.frequency.gcd(b.frequency)
  spec middle = -third.phase * (ticks_per_degree / third.frequency)
  spec reach = half_lap / factor
  prove a.frequency * reach % half_lap == 0 and b.frequency * reach % half_lap == 0

  all_are_level(a, b, third, middle, reach)
}

proof fn waves_in_step_touch(a: Wave, b: Wave, third: Wave) {
  require a.frequency.gcd(b.frequency) == 1
  require (a.frequency * b.phase - b.frequency * a.phase) % 180 == 0
  claim meet(a, b, third)

  spec x = inverse(a.frequency, b.frequency)
  turning_together(a, b, third, x, -(a.frequency * x / b.frequency))
}

// What one frequency is multiplied by, to leave 1 when it's divided by another.
spec fn inverse(a: Frequency, b: Frequency) -> Int {
  claim if every prime in [2, 3, 5, 7] { a % prime != 0 or b % prime != 0 } {
    a * result % b == 1
  } by {
    cases a, b
  }

  for x in 1..8 {
    if a * x % b == 1 { return x }
  }

  8
}

proof fn no_common_prime(a: Wave, b: Wave) {
  require a.frequency.gcd(b.frequency) == 1
  claim every prime in [2, 3, 5, 7] { a.frequency % prime != 0 or b.frequency % prime != 0 }
}

// Bezout's identity gives an instant at which both waves turn back.
proof fn turning_together(a: Wave, b: Wave, third: Wave, x: Int, y: Int) {
  require a.frequency * x + b.frequency * y == 1
  require (a.frequency * b.phase - b.frequency * a.phase) % 180 == 0
  claim meet(a, b, third)

  spec middle = -ticks_per_degree * (x * a.phase + y * b.phase)
  spec reach = half_lap / third.frequency
  all_are_level(a, b, third, middle, reach)
}

// There are two instants at which all three waves are level.
spec fn meet(a: Wave, b: Wave, c: Wave) -> Bool {
  any first: Tick {
    any second: Tick {
      first != second
        and level(a, first) == level(a, second)
        and level(b, first) == level(b, second)
        and level(c, first) == level(c, second)
    }
  }
}

spec fn swings_or_turns(wave: Wave, middle: Int, reach: Int) -> Bool {
  wave.frequency * reach % half_lap == 0 or angle(wave, middle) % half_lap == 0
}

proof fn all_are_level(a: Wave, b: Wave, c: Wave, middle: Int, reach: Int) {
  require 0 < reach < half_lap
  require swings_or_turns(a, middle, reach)
    and swings_or_turns(b, middle, reach)
    and swings_or_turns(c, middle, reach)
  claim meet(a, b, c)

  level_on_either_side(a, middle, reach)
  level_on_either_side(b, middle, reach)
  level_on_either_side(c, middle, reach)
}

proof fn level_on_either_side(wave: Wave, middle: Int, reach: Int) {
  require swings_or_turns(wave, middle, reach)
  claim level(wave, (middle - reach).floor_mod(ticks_per_lap))
    == level(wave, (middle + reach).floor_mod(ticks_per_lap))
}

proof fn touching_is_exact(setting: Setting) {
  claim (setting.touch() is not none) == touches_itself(setting)

  if setting.touch() is none {
    prove every first: Tick {
      every second: Tick {
        if overlap(setting, first, second) {
          level(setting.depth, first) != level(setting.depth, second)
        }
      }
    } by {
      one_is_in_front(setting, first, second)
    }
  }

  touch_unless_independent(setting.width, setting.height, setting.depth)
  touch_unless_independent(setting.width, setting.depth, setting.height)
  touch_unless_independent(setting.height, setting.depth, setting.width)
}

proof fn touch_unless_independent(a: Wave, b: Wave, third: Wave) {
  claim are_independent(a, b) or meet(a, b, third)

  if a.frequency.gcd(b.frequency) > 1 {
    a_shared_factor_touches(a, b, third)
  } else if not are_independent(a, b) {
    waves_in_step_touch(a, b, third)
  }
}
