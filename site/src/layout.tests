import ./collection { capacity }

expect tree_rows(15) == [1, 2, 3, 4, 5]
expect tree_rows(8) == [1, 2, 2, 3]

test "every knot has a bauble on the card, clear of the words and of the others" {
  count = each(0..=capacity)
  found = baubles(each(Arrangement.tree, Arrangement.wreath, Arrangement.garland), count)
  expect found.size == count
  for i, circle in found {
    expect circle.radius > 100.0
    expect 60.0 < circle.x - circle.radius and circle.x + circle.radius < width - 60.0
    expect 60.0 < circle.y - circle.radius and circle.y + circle.radius < picture_bottom
    for other in found[..i] {
      expect (circle.x - other.x).hypot(circle.y - other.y) > circle.radius + other.radius
    }
  }
}
