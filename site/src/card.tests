import test_tabs { BrowserTab, TestColor, wait }
import ./samples { stevedore, three_twist }
import ./strand
import ./tabs { card_picture, color_on_card, open_with }
import ./waves

with test_tabs

fn is_lit(color: TestColor) -> Bool { color.r + color.g + color.b > 150 }

// Whether the string of this setting runs through the bauble at this place. It's sampled where it
// crosses the bauble's middle lines, since there it isn't bent.
fn shows(tab: BrowserTab, place: layout.Place, setting: waves.Setting) -> Bool {
  points = strand.path(setting).filter(point => point.x.abs() < 0.01 or point.y.abs() < 0.01)
  scale = 0.8 * place.radius
  points.all(
    point => is_lit(color_on_card(tab, place.x + scale * point.x, place.y - scale * point.y))
  )
}

test "each bauble shows its own knot, and the card follows the collection" {
  tab = open_with([three_twist(), stevedore()])
  wait(50ms)
  expect tab.name_of(card_picture)
    == "A card of a tree with knots whose determinants are 7, 9. Happy Holidays"
  places = layout.places(:tree, 2)
  expect shows(tab, places[0], three_twist()) and not shows(tab, places[0], stevedore())
  expect shows(tab, places[1], stevedore()) and not shows(tab, places[1], three_twist())

  tab.click("Take down knot 7")
  wait(50ms)
  expect shows(tab, layout.places(:tree, 1)[0], stevedore())
}
