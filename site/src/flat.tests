import ./crossings as finding
import ./samples { starting_65 }

fn distance(arc: [Point], point: Point) -> F64 {
  arc.map(it => it.distance_to(point)).min() else panic("the arc is empty")
}

test "at each crossing the arc on top runs through, and the two below stop just short" {
  setting = starting_65()
  found = finding.find(setting) else panic("the sample touches itself")
  flat = Flat(setting, found)
  expect flat.arcs.size == 17
  for i, crossing in flat.crossings {
    place = crossing.place
    junction = diagram.junction(found, i)
    (incoming, outgoing) = (flat.arcs[junction.incoming], flat.arcs[junction.outgoing])
    expect distance(flat.arcs[junction.over], place) < 0.005
    expect 0.04 < incoming[incoming.size - 1].distance_to(place) < 0.06
    expect 0.04 < outgoing[0].distance_to(place) < 0.06
  }
}
