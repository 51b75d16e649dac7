// Every diagram that the dials can reach. There are billions of settings, but they fall into few
// enough regions, each with one diagram, that a setting from every region can be tried.
import ./crossings { Crossing }
import ./diagram { Junction }
import ./samples { coprime_frequencies, likely_knot, setting_of }
import ./sides { seen_from }
import ./waves { Frequency, Setting, Wave }

// How far one wave is ahead of another, in degrees. It doesn't depend on where the lap starts.
fn lead(first: Wave, second: Wave) -> Int {
  (first.frequency * second.phase - second.frequency * first.phase).floor_mod(360)
}

// Strands pass through each other only where a lead is 0 or 180. Crossings trade places in the list
// only where the picture's own lead is 90 or 270, and they're tied there. Several regions can lie
// between the same limits, and `sheet` tells those apart.
data Region { picture: Int, is_tied: Bool, width: Int, height: Int, sheet: Int }

fn region(setting: Setting) -> Region? {
  Setting { width, height, depth } = setting
  (u, v, w) = (lead(width, height), lead(width, depth), lead(height, depth))
  if u % 180 == 0 or v % 180 == 0 or w % 180 == 0 { return none }
  Region {
    picture: u / 90,
    is_tied: u % 90 == 0,
    width: v / 180,
    height: w / 180,
    sheet: (depth.frequency * u - height.frequency * v + width.frequency * w) / 360,
  }
}

// One setting from each region. Any other phases are some of these, with the lap started later.
fn atlas(frequencies: (Frequency, Frequency, Frequency)) -> Map<Region, Setting> {
  starts = frequencies.0.gcd(360)
  var found = Map<Region, Setting>()
  for width in 0..starts {
    for height in 0..360 / starts {
      for depth in 0..360 {
        setting = setting_of(frequencies, (width, height, depth))
        if region(setting) is some(it) { found[it] = setting }
      }
    }
  }

  found
}

fn crossings_of(setting: Setting) -> List<Crossing> {
  crossings.find(setting) else panic("the setting touches itself")
}

// All that the determinant is worked out from.
fn junctions(setting: Setting) -> List<Junction> {
  found = crossings_of(setting)
  List.filled_by(found.size, i => diagram.junction(found, i))
}

test "any setting has the same diagram as its region's" (seed: u32) {
  setting = likely_knot(seed)
  expect (region(setting) is none) == (setting.touch() is not none)
  its_region = region(setting) else return
  chosen = atlas((setting.width.frequency, setting.height.frequency, setting.depth.frequency))
  expect junctions(chosen[its_region]) == junctions(setting)
}

// Works each diagram's determinant out just once.
fn determinant_of(setting: Setting, edit known: Map<List<Junction>, Int>) -> Int {
  arcs = junctions(setting)
  if known.get(arcs) is some(value) { return value }
  value = diagram.determinant(crossings_of(setting))
  known[arcs] = value
  value
}

// Any knot's determinant is odd. A Lissajous knot's is within 1 of a multiple of 8, and it's a
// square if all the frequencies are odd.
test "every diagram obeys the theorems and agrees with its other sides, without overflowing" {
  set_time_limit(5m)
  var known = Map<List<Junction>, Int>()
  for frequencies in coprime_frequencies() {
    for _, setting in atlas(frequencies) {
      value = determinant_of(setting, edit known)
      expect value % 8 is 1 | 7
      if (frequencies.0 * frequencies.1 * frequencies.2) % 2 == 1 {
        expect F64(value).sqrt() == F64(value).sqrt().round()
      }

      expect determinant_of(seen_from(setting, :side), edit known) == value
      expect determinant_of(seen_from(setting, :top), edit known) == value
    }
  }

  // slow/count_diagrams.stet gets this number without using regions.
  expect known.size == 15_416
  expect known.values().max() == 259_233
}
