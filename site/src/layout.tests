import ./collection { capacity }

expect tree_rows(15) == [1, 2, 3, 4, 5]
expect tree_rows(8) == [1, 2, 2, 3]

test "every knot has a place on the card, clear of the words and of the others" {
  count = each(0..=capacity)
  found = places(each(Arrangement.tree, Arrangement.wreath, Arrangement.garland), count)
  expect found.size == count
  for i, place in found {
    expect place.radius > 100.0
    expect 60.0 < place.x - place.radius and place.x + place.radius < width - 60.0
    expect 60.0 < place.y - place.radius and place.y + place.radius < picture_bottom
    for other in found[..i] {
      expect (place.x - other.x).hypot(place.y - other.y) > place.radius + other.radius
    }
  }
}
