// Counts the diagrams that the dials can reach, without the regions that site/src/atlas.tests
// relies on. That test expects the same count. Run this after a change to the crossing list or its
// order:
//
//     stet build slow/count_diagrams.stet && tmp/count_diagrams
import parallel
import /site/src/crossings
import /site/src/diagram { Junction }
import /site/src/waves { Frequency, Setting, Wave, highest_frequency, lowest_frequency }

const expected = 15_416

// Starting the lap a degree later adds each frequency to its phase, and changes no diagram. So the
// first two phases needn't go all the way round.
fn diagrams_of(frequencies: (Frequency, Frequency, Frequency)) -> Set<List<Junction>> {
  starts = frequencies.0.gcd(360)
  var diagrams = Set<List<Junction>>()
  for width in 0..starts {
    for height in 0..360 / starts {
      for depth in 0..360 {
        setting = Setting {
          width: Wave { frequency: frequencies.0, phase: width },
          height: Wave { frequency: frequencies.1, phase: height },
          depth: Wave { frequency: frequencies.2, phase: depth },
        }

        found = crossings.find(setting) else continue
        diagrams.add(List.filled_by(found.size, i => diagram.junction(found, i)))
      }
    }
  }

  diagrams
}

fn main() -> u8 {
  var choices = List<(Frequency, Frequency, Frequency)>()
  for a in lowest_frequency..=highest_frequency {
    for b in lowest_frequency..=highest_frequency {
      for c in lowest_frequency..=highest_frequency { choices.push((a, b, c)) }
    }
  }

  var diagrams = Set<List<Junction>>()
  for some_of_them in parallel.map(choices, it => diagrams_of(it)) {
    for junctions in some_of_them { diagrams.add(junctions) }
  }

  Console.print("There are {diagrams.size} diagrams, and the tests try {expected}.")
  if diagrams.size == expected { 0 } else { 1 }
}
