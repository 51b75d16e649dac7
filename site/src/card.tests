import test_tabs { BrowserTab, TestColor, wait }
import ./samples { setting_of, stevedore, three_twist }
import ./strand
import ./tabs { card_picture, color_on_card, open_with }
import ./waves

with test_tabs

fn is_lit(color: TestColor) -> Bool { color.r + color.g + color.b > 150 }

// Whether the string of this setting runs through the bauble at this place. It's sampled where it
// crosses the bauble's middle lines, since there it isn't bent.
fn shows(tab: BrowserTab, place: layout.Place, setting: waves.Setting) -> Bool {
  points = strand.path(setting).filter(point => point.x.abs() < 0.01 or point.y.abs() < 0.01)
  scale = 0.8 * place.radius
  points.all(
    point => is_lit(color_on_card(tab, place.x + scale * point.x, place.y - scale * point.y))
  )
}

test "each bauble shows its own knot, and the card follows the collection" {
  tab = open_with([three_twist(), stevedore()])
  wait(50ms)
  expect tab.name_of(card_picture)
    == "A card of a tree with knots whose determinants are 7, 9. Happy Holidays"
  places = layout.places(:tree, 2)
  expect shows(tab, places[0], three_twist()) and not shows(tab, places[0], stevedore())
  expect shows(tab, places[1], stevedore()) and not shows(tab, places[1], three_twist())

  tab.click("Take down knot 7")
  wait(50ms)
  expect shows(tab, layout.places(:tree, 1)[0], stevedore())
}

test "each tag is as long as its own knot's determinant" {
  tab = open_with([three_twist(), setting_of((7, 8, 9), (10, 25, 0))])
  wait(50ms)
  are_long = layout.places(:tree, 2).map(place => {
    color = color_on_card(tab, place.x + 82.0, place.y + place.radius - 5.0)
    color.r > 230 and color.g > 190
  })

  expect are_long == [false, true]
}
