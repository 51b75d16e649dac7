// Every diagram that the dials can reach. There are billions of settings, but they fall into few
// enough regions, each with one diagram, that a setting from every region can be tried.
import ./clearance
import ./crossings { Crossing }
import ./diagram { Junction }
import ./places
import ./samples { coprime_frequencies, likely_knot, setting_of }
import ./sides { seen_from }
import ./waves { Frequency, Setting, Wave, phase_of }

// How far one wave is ahead of another, in degrees. It doesn't depend on where the lap starts.
fn lead(first: Wave, second: Wave) -> Int {
  (first.frequency * second.phase - second.frequency * first.phase).floor_mod(360)
}

// Strands pass through each other only where a lead is 0 or 180. Crossings trade places in the list
// only where the picture's own lead is 90 or 270, and they're tied there. Several regions can lie
// between the same limits, and `sheet` tells those apart.
data Region { picture: Int, is_tied: Bool, width: Int, height: Int, sheet: Int }

fn region(setting: Setting) -> Region? {
  Setting { width, height, depth } = setting
  (u, v, w) = (lead(width, height), lead(width, depth), lead(height, depth))
  if u % 180 == 0 or v % 180 == 0 or w % 180 == 0 { return none }
  Region {
    picture: u / 90,
    is_tied: u % 90 == 0,
    width: v / 180,
    height: w / 180,
    sheet: (depth.frequency * u - height.frequency * v + width.frequency * w) / 360,
  }
}

// Any other phases are some of these, with the lap started later.
fn settings_with(frequencies: (Frequency, Frequency, Frequency)) -> List<Setting> {
  starts = frequencies.0.gcd(360)
  var settings = List<Setting>()
  for width in 0..starts {
    for height in 0..360 / starts {
      for depth in 0..360 {
        settings.push(setting_of(frequencies, (width, height, depth)))
      }
    }
  }

  settings
}

// One setting from each region.
fn atlas(frequencies: (Frequency, Frequency, Frequency)) -> Map<Region, Setting> {
  var found = Map<Region, Setting>()
  for setting in settings_with(frequencies) {
    if region(setting) is some(it) { found[it] = setting }
  }

  found
}

fn crossings_of(setting: Setting) -> List<Crossing> {
  crossings.find(setting) else panic("the setting touches itself")
}

// All that the determinant is worked out from.
fn junctions(setting: Setting) -> List<Junction> {
  found = crossings_of(setting)
  List.filled_by(found.size, i => diagram.junction(found, i))
}

test "any setting has the same diagram as its region's" (seed: u32) {
  setting = likely_knot(seed)
  expect (region(setting) is none) == (setting.touch() is not none)
  its_region = region(setting) else return
  chosen = atlas((setting.width.frequency, setting.height.frequency, setting.depth.frequency))
  expect junctions(chosen[its_region]) == junctions(setting)
}

// Works each diagram's determinant out just once.
fn determinant_of(setting: Setting, edit known: Map<List<Junction>, Int>) -> Int {
  arcs = junctions(setting)
  if known.get(arcs) is some(value) { return value }
  value = diagram.determinant(crossings_of(setting))
  known[arcs] = value
  value
}

// Any knot's determinant is odd. A Lissajous knot's is within 1 of a multiple of 8, and it's a
// square if all the frequencies are odd.
test "every diagram obeys the theorems and agrees with its other sides, without overflowing" {
  set_time_limit(5m)
  var known = Map<List<Junction>, Int>()
  for frequencies in coprime_frequencies() {
    for _, setting in atlas(frequencies) {
      value = determinant_of(setting, edit known)
      expect value % 8 is 1 | 7
      if (frequencies.0 * frequencies.1 * frequencies.2) % 2 == 1 {
        expect F64(value).sqrt() == F64(value).sqrt().round()
      }

      expect determinant_of(seen_from(setting, :side), edit known) == value
      expect determinant_of(seen_from(setting, :top), edit known) == value
    }
  }

  // slow/count_diagrams.stet gets this number without using regions.
  expect known.size == 15_416
  expect known.values().max() == 259_233
}

// The same string, with its lap started this many degrees later.
fn started_later(setting: Setting, degrees: Int) -> Setting {
  [width, height, depth] = [setting.width, setting.height, setting.depth].map(it => Wave {
    ..it,
    phase: phase_of(it.phase + it.frequency * degrees),
  }) else panic("there are three waves")

  Setting { width, height, depth }
}

test "every knot whose determinant has no place in the album nearly touches itself" {
  set_time_limit(10m)
  var known = Map<List<Junction>, Int>(), widest = (0, 0)
  for frequencies in coprime_frequencies() {
    var unplaced = Map<Region, Int>()
    for its_region, setting in atlas(frequencies) {
      value = determinant_of(setting, edit known)
      if places.all.all(it => it.determinant != value) { unplaced[its_region] = value }
    }

    for setting in settings_with(frequencies) {
      value = unplaced.get(region(setting) else continue) else continue

      // The measured gap can vary by a millimeter with the start, so near misses try every start.
      starts = if clearance.closest_pass(setting).millimeters >= 18 { 360 } else { 1 }
      for degrees in 0..starts {
        gap = clearance.closest_pass(started_later(setting, degrees)).millimeters
        if gap > widest.0 { widest = (gap, value) }
      }
    }
  }

  expect widest == (19, 259_233)
}
