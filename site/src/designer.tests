import test_tabs { BrowserTab, wait }
import ./layout
import ./png
import ./samples { stevedore, three_twist }
import ./tabs {
  as_saved, card_picture, color_on_card, notices, open_with, open_with_text, saved_picture, style,
}

with test_tabs

// Whether there's any lettering along a line across the card.
fn has_ink(tab: BrowserTab, y: F64) -> Bool {
  List.filled_by(40, i => color_on_card(tab, 600.0 + 7.0 * F64(i), y)).any(color => color.g > 150)
}

test "the words and the style are painted, and are still there after a reload" {
  tab = open_with([three_twist()])
  wait(50ms)
  expect not has_ink(tab, 1922.0)
  tab.type("Greeting", "Tied up with love")
  tab.type("Signature", "Emmy and Peter")
  tab.click("Wreath")
  tab.click("Berry")
  tab.click("Frost")
  wait(50ms)
  expect has_ink(tab, 1922.0)
  corner = color_on_card(tab, 15.0, 2080.0)
  expect (corner.r, corner.g, corner.b) == (0x45, 0x0f, 0x22)

  tab.reload()
  expect style(tab) == ["Wreath", "Berry", "Frost"]
  expect tab.name_of(card_picture)
    == "A card of a wreath with knots whose determinants are 7. Tied up with love Emmy and Peter"
}

// The picture is kept while the words are typed, and mustn't be kept when the style changes.
test "the picture is painted again for other paper or other bulbs" {
  tab = open_with([three_twist()])
  tab.click("Berry")
  wait(50ms)
  corner = color_on_card(tab, 15.0, 15.0)
  expect (corner.r, corner.g, corner.b) == (0x45, 0x0f, 0x22)

  circle = layout.baubles(:tree, 1)[0]
  festive = color_on_card(tab, circle.x + circle.radius, circle.y)
  tab.click("Frost")
  wait(50ms)
  frost = color_on_card(tab, circle.x + circle.radius, circle.y)
  expect festive.r > festive.b and frost.b > frost.r
}

test "words that are deleted leave nothing behind" {
  tab = open_with([])
  wait(50ms)
  expect has_ink(tab, 1850.0)
  tab.type("Greeting", "")
  wait(50ms)
  expect not has_ink(tab, 1850.0)
}

test "the card is saved as a PNG of five inches by seven" {
  tab = open_with([three_twist()])
  file = saved_picture(tab)
  expect tab.downloads().map(it => it.name) == ["knots-of-fairy-lights.png"]
  expect file.be32(16) == 1500 and file.be32(20) == 2100
}

test "words and style that can't be read are reset without a notice, and without a save" {
  set_time_limit(120s)
  cut_short = `{"greeting":"Merry`
  tab = open_with_text(card: as_saved([three_twist(), stevedore()]), design: cut_short)
  described = "A card of a tree with knots whose determinants are 7, 9. Happy Holidays"
  expect tab.name_of(card_picture) == described and style(tab) == ["Tree", "Midnight", "Festive"]
  expect tab.value("Greeting") == "Happy Holidays" and tab.value("Signature") == ""
  expect notices(tab).is_empty() and tab.stored(:local, "design") == cut_short

  tab.click("Pine")
  tab.reload()
  expect tab.name_of(card_picture) == described and style(tab) == ["Tree", "Pine", "Festive"]
  expect notices(tab).is_empty()
}

test "a greeting keeps 40 letters, and is made small enough to clear the card's edges" {
  set_time_limit(120s)
  tab = open_with([])
  tab.type("Greeting", "W".repeat(41))
  expect tab.value("Greeting") == "W".repeat(40)

  // This is all of the paper that's below the picture and inside the border.
  picture = png.decode(saved_picture(tab))
  var inked = List<(Int, Int)>()
  for y in 1700..2055 {
    for x in 45..1455 {
      if picture.color_at(x, y) != picture.color_at(15, 15) { inked.push((x, y)) }
    }
  }

  expect inked.all(((x, y)) => 100 <= x < 1400 and 1815 < y < 1865)
  expect inked.any(((x, _)) => x < 150) and inked.any(((x, _)) => x > 1350)
}
