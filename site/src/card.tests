import test_tabs { BrowserTab, TestColor, wait }
import ./design
import ./lettering { NoInk, Writing, written_after }
import ./link { Sent }
import ./paint/pen { Lettering }
import ./samples { near_miss, setting_of, square_knot, stevedore, three_twist }
import ./strand
import ./tabs { card_picture, color_on_card, open_still, open_with }
import ./waves

with test_tabs

fn is_lit(color: TestColor) -> Bool { color.r + color.g + color.b > 150 }

// Whether the string of this setting runs through the bauble at this place. It's sampled where it
// crosses the bauble's middle lines, since there it isn't bent.
fn shows(tab: BrowserTab, place: layout.Place, setting: waves.Setting) -> Bool {
  points = strand.path(setting).filter(point => point.x.abs() < 0.01 or point.y.abs() < 0.01)
  scale = 0.8 * place.radius
  points.all(
    point => is_lit(color_on_card(tab, place.x + scale * point.x, place.y - scale * point.y))
  )
}

test "each bauble shows its own knot, and the card follows the collection" {
  tab = open_with([three_twist(), stevedore()])
  wait(50ms)
  expect tab.name_of(card_picture)
    == "A card of a tree with knots whose determinants are 7, 9. Happy Holidays"
  places = layout.places(:tree, 2)
  expect shows(tab, places[0], three_twist()) and not shows(tab, places[0], stevedore())
  expect shows(tab, places[1], stevedore()) and not shows(tab, places[1], three_twist())

  tab.click("Take down knot 7")
  wait(50ms)
  expect shows(tab, layout.places(:tree, 1)[0], stevedore())
}

test "each tag is as long as its own knot's determinant" {
  tab = open_with([three_twist(), setting_of((7, 8, 9), (10, 25, 0))])
  wait(50ms)
  are_long = layout.places(:tree, 2).map(place => {
    color = color_on_card(tab, place.x + 82.0, place.y + place.radius - 5.0)
    color.r > 230 and color.g > 190
  })

  expect are_long == [false, true]
}

test "a tag's figure is dark against its gold" {
  tab = open_with([three_twist()])
  wait(50ms)
  place = layout.places(:tree, 1)[0]
  across = List.filled_by(
    15,
    i => color_on_card(tab, place.x - 14.0 + 2.0 * F64(i), place.y + place.radius - 5.0),
  )
  expect across.any(color => color.r > 230) and across.any(color => color.r < 120)
}

fn texts(written: [Writing]) -> List<Text> { written.map(it => it.text) }

// Their determinants are 9, 1,849 and 7.
fn three_knots() -> List<waves.Setting> {
  [stevedore(), setting_of((5, 7, 9), (10, 30, 0)), three_twist()]
}

test "each tag prints its own knot's determinant, at the foot of its bauble"
    with Lettering = NoInk {} {
  tab = open_with(three_knots())
  for arrangement in [design.Arrangement.wreath, :garland, :tree] {
    written = written_after(() => tab.click(arrangement.label))
    expect texts(written) == [
      "9",
      "1,849",
      "7",
      "Happy Holidays",
      "3 knots, all provably different: no two have the same determinant.",
    ]
    for i, place in layout.places(arrangement, 3) {
      expect written[i].spot.x == place.x and written[i].spot.y.is_near(place.y + place.radius, 5.0)
    }
  }
}

test "the footnote counts the knots that are on the card" with Lettering = NoInk {} {
  tab = open_with(three_knots())
  expect texts(written_after(() => tab.click("Take down knot 9"))) == [
    "1,849",
    "7",
    "Happy Holidays",
    "2 knots, all provably different: no two have the same determinant.",
  ]
  expect texts(written_after(() => tab.click("Take down knot 7"))) == [
    "1,849",
    "Happy Holidays",
    "A loop of lights, tied by three waves. Its number is its determinant.",
  ]
  expect texts(written_after(() => tab.click("Take down knot 1,849"))) == ["Happy Holidays"]
}

test "a card from a link prints its words, and only the knots that passed"
    with Lettering = NoInk {} {
  sent = Sent {
    settings: [near_miss(), stevedore(), square_knot(), three_twist()],
    design: design.Design { greeting: "Season's Greetings", signature: "From Emmy" },
  }

  tab = open_still()
  expect texts(written_after(() => tab.visit("/?card={link.write(sent)}"))) == [
    "9",
    "7",
    "Season's Greetings",
    "From Emmy",
    "2 knots, all provably different: no two have the same determinant.",
  ]
}
