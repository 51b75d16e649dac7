import test_tabs { BrowserTab, becomes_true, css, wait }
import ./layout
import ./samples { three_twist }
import ./tabs { card_picture, color_on_card, open_with, saved_picture }

with test_tabs

// Whether there's any lettering along a line across the card.
fn has_ink(tab: BrowserTab, y: F64) -> Bool {
  List.filled_by(40, i => color_on_card(tab, 600.0 + 7.0 * F64(i), y)).any(color => color.g > 150)
}

test "the words and the style are painted, and are still there after a reload" {
  tab = open_with([three_twist()])
  wait(50ms)
  expect not has_ink(tab, 1922.0)
  tab.type("Greeting", "Tied up with love")
  tab.type("Signature", "Emmy and Peter")
  tab.click("Wreath")
  tab.click("Berry")
  tab.click("Frost")
  wait(50ms)
  expect has_ink(tab, 1922.0)
  corner = color_on_card(tab, 15.0, 2080.0)
  expect (corner.r, corner.g, corner.b) == (0x45, 0x0f, 0x22)

  tab.reload()
  expect tab.texts(css(".choices [aria-pressed=true]")) == ["Wreath", "Berry", "Frost"]
  expect tab.name_of(card_picture)
    == "A card of a wreath with knots whose determinants are 7. Tied up with love Emmy and Peter"
}

// The picture is kept while the words are typed, and mustn't be kept when the style changes.
test "the picture is painted again for other paper or other bulbs" {
  tab = open_with([three_twist()])
  tab.click("Berry")
  wait(50ms)
  corner = color_on_card(tab, 15.0, 15.0)
  expect (corner.r, corner.g, corner.b) == (0x45, 0x0f, 0x22)

  place = layout.places(:tree, 1)[0]
  festive = color_on_card(tab, place.x + place.radius, place.y)
  tab.click("Frost")
  wait(50ms)
  frost = color_on_card(tab, place.x + place.radius, place.y)
  expect festive.r > festive.b and frost.b > frost.r
}

test "words that are deleted leave nothing behind" {
  tab = open_with([])
  wait(50ms)
  expect has_ink(tab, 1850.0)
  tab.type("Greeting", "")
  wait(50ms)
  expect not has_ink(tab, 1850.0)
}

test "the card is saved as a PNG of five inches by seven" {
  tab = open_with([three_twist()])
  file = saved_picture(tab)
  expect tab.downloads().map(it => it.name) == ["knots-of-fairy-lights.png"]
  expect file.be32(16) == 1500 and file.be32(20) == 2100
}
