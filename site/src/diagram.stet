// From a list of crossings to the knot's determinant.
//
// Cut the string wherever it passes under itself, and it falls into one arc for each crossing. An
// arc has the number of the crossing that it comes out from under. Each crossing then gives an
// equation: twice the arc on top, less the two that end there, is 0. The knot's determinant is that
// of these equations, with any one equation and any one arc left out.
import ./crossings { Crossing, Tick, ticks_per_lap }
import ./laplace
import ./matrix

// The arcs that meet at a crossing.
pub data Junction { over: Int, incoming: Int, outgoing: Int }

pub fn determinant(crossings: [Crossing]) -> Int {
  claim result == laplace.determinant(equations(crossings)).abs()

  matrix.absolute_determinant(equations(crossings))
}

// The coefficients of the equations, without the last crossing and the last arc.
fn equations(crossings: [Crossing]) -> List<List<Int>> {
  claim result.size == max(crossings.size - 1, 0)
  claim every i, row in result {
    row.size == result.size
      and every arc, value in row { value == coefficient(junction(crossings, i), arc) }
  }

  size = max(crossings.size - 1, 0)
  List.filled_by(size, i => equation(junction(crossings, i), size))
}

fn equation(junction: Junction, size: Size) -> List<Int> {
  List.filled_by(size, arc => coefficient(junction, arc))
}

// One arc can play two parts at a crossing, as it does in a kink.
fn coefficient(junction: Junction, arc: Int) -> Int {
  (if arc == junction.over { 2 } else { 0 })
    - (if arc == junction.incoming { 1 } else { 0 })
    - (if arc == junction.outgoing { 1 } else { 0 })
}

pub fn junction(crossings: [Crossing], index: Int) -> Junction {
  require 0 <= index < crossings.size
  claim is_on_arc(crossings, crossings[index].over, result.over)
  claim is_on_arc(crossings, crossings[index].under, result.incoming)
  claim result.outgoing == index

  Junction {
    over: arc_at(crossings, crossings[index].over),
    incoming: arc_at(crossings, crossings[index].under),
    outgoing: index,
  }
}

// A point is on the arc that began at the last underpass before it.
pub spec fn is_on_arc(crossings: [Crossing], tick: Tick, arc: Int) -> Bool {
  0 <= arc < crossings.size and every other in crossings {
    ticks_between(crossings[arc].under, tick) <= ticks_between(other.under, tick)
  }
}

// The arc that the point is on as it arrives at this tick.
pub fn arc_at(crossings: [Crossing], tick: Tick) -> Int {
  require not crossings.is_empty()
  claim is_on_arc(crossings, tick, result)

  var latest = 0
  for arc, crossing in crossings {
    if ticks_between(crossing.under, tick) < ticks_between(crossings[latest].under, tick) {
      latest = arc
    }
  }

  latest
}

// How long the point takes from one tick to another. Back to the same tick is a whole lap.
pub fn ticks_between(start: Tick, end: Tick) -> Int {
  claim 0 < result <= ticks_per_lap and (start + result) % ticks_per_lap == end

  if start < end { end - start } else { end - start + ticks_per_lap }
}
