import ./crossings as finding
import ./samples {
  knot_1849, likely_knot, other_65, setting_of, square_knot, stevedore, three_twist,
}
import ./sides { seen_from }
import ./waves { Setting, Wave, phase_of }

fn crossings_at(ticks: [(Tick, Tick)]) -> List<Crossing> {
  ticks.map(((over, under)) => Crossing { over, under })
}

fn determinant_of(setting: Setting) -> Int? { determinant(try finding.find(setting)) }

test "knots that are drawn by hand have the determinants in the tables" {
  ring = crossings_at([])
  kink = crossings_at([(0, 1)])
  trefoil = crossings_at([(0, 3), (4, 1), (2, 5)])
  undone_trefoil = crossings_at([(3, 0), (4, 1), (2, 5)])
  figure_eight = crossings_at([(0, 3), (6, 1), (2, 5), (4, 7)])
  expect [ring, kink, trefoil, undone_trefoil, figure_eight].map(it => determinant(it))
    == [1, 1, 3, 1, 5]
}

test "a trefoil's three arcs meet at every crossing" {
  trefoil = crossings_at([(0, 3), (4, 1), (2, 5)])
  expect junction(trefoil, 0) == Junction { over: 2, incoming: 1, outgoing: 0 }
  expect junction(trefoil, 1) == Junction { over: 0, incoming: 2, outgoing: 1 }
}

test "published Lissajous knots have the determinants in the tables" {
  expect determinant_of(three_twist()) == 7
  expect determinant_of(stevedore()) == 9
  expect determinant_of(square_knot()) == 9
}

// These answers come from a separate program, which looks at short straight pieces from a random
// direction, and eliminates with fractions.
test "larger knots have the determinants that another method finds" {
  expect determinant_of(setting_of((3, 4, 5), (6, 40, 0))) == 15
  expect determinant_of(other_65()) == 65
  expect determinant_of(setting_of((5, 6, 7), (13, 50, 0))) == 1025
  expect determinant_of(knot_1849()) == 1849
  expect determinant_of(setting_of((7, 8, 9), (10, 25, 0))) == 35_055
  expect determinant_of(setting_of((9, 8, 7), (33, 5, 71))) == 259_233
}

test "the three sides have different crossings and the same determinant" (seed: u32) {
  setting = likely_knot(seed)
  expect determinant_of(seen_from(setting, :side)) == determinant_of(setting)
  expect determinant_of(seen_from(setting, :top)) == determinant_of(setting)
}

test "the order of the list makes no difference" (seed: u32) {
  found = finding.find(likely_knot(seed)) else return
  expect determinant(found.reversed()) == determinant(found)
}

test "the determinant changes only where the string passes through itself" (seed: u32) {
  setting = likely_knot(seed)
  Wave { frequency, phase } = setting.depth
  if setting.passing_phases(:depth).any(it => F64(phase) <= it <= F64(phase + 1)) or phase == 359 {
    return
  }

  turned = setting.with_wave(:depth, Wave { frequency, phase: phase_of(phase + 1) })
  expect determinant_of(turned) == determinant_of(setting)
}
