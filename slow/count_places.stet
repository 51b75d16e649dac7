// Works out how often a random setting gives a clear knot with each determinant, and compares that
// with the album's places and their marks. Run this after a change to the gap or to the draw:
//
//     stet build slow/count_places.stet && tmp/count_places
import parallel
import /site/src/knot
import /site/src/places
import /site/src/waves { Frequency, Setting, Wave, highest_frequency, lowest_frequency }

// Any other phases are some of these, with the lap started later.
const settings_each = 360 * 360

// The determinant of each clear knot among those settings.
fn clear_determinants(frequencies: (Frequency, Frequency, Frequency)) -> List<Int> {
  starts = frequencies.0.gcd(360)
  var found = List<Int>()
  for width in 0..starts {
    for height in 0..360 / starts {
      for depth in 0..360 {
        setting = Setting {
          width: Wave { frequency: frequencies.0, phase: width },
          height: Wave { frequency: frequencies.1, phase: height },
          depth: Wave { frequency: frequencies.2, phase: depth },
        }

        tied = knot.tie(setting) else continue
        if not tied.nearly_touches() { found.push(tied.determinant) }
      }
    }
  }

  found
}

fn main() -> u8 {
  // A random setting is as likely to have any of these, and their order only mirrors the knot.
  var choices = List<(Frequency, Frequency, Frequency)>()
  for a in lowest_frequency..=highest_frequency {
    for b in a + 1..=highest_frequency {
      for c in b + 1..=highest_frequency {
        if a.gcd(b) == 1 and a.gcd(c) == 1 and b.gcd(c) == 1 { choices.push((a, b, c)) }
      }
    }
  }

  var counts = Map<Int, Int>()
  for some_of_them in parallel.map(choices, it => clear_determinants(it)) {
    for determinant in some_of_them { counts.get_or_insert(determinant, 0) += 1 }
  }

  total = choices.size * settings_each
  for it in counts.keys().sorted() { Console.print("{it}: {counts[it]} of {total}") }
  found = counts.keys().sorted().map(it => (it, counts[it] * 1000 < total))
  if found == places.all.map(it => (it.determinant, it.is_rare)) { return 0 }
  Console.print("The album has other places, or marks others as rare.")
  1
}
