// The figures here were worked out by a separate program. The page rounds its gaps down.
import test_tabs { css }
import ./tabs { click_on_ring, figures, headline, open_still, point_on_ring }

with test_tabs

test "the first knot is read, and nothing is said to have changed" {
  tab = open_still()
  expect figures(tab) == ["65", "17", "71 mm"]
  expect headline(tab) == "Turn a dial past a mark."
}

test "a drag past a mark changes the knot, and the news lasts until the next move" {
  tab = open_still()
  point_on_ring(tab, "Depth phase", 80.0)
  tab.pointer_down()
  expect headline(tab) == "The determinant is still 65."
  point_on_ring(tab, "Depth phase", 105.0)
  point_on_ring(tab, "Depth phase", 110.0)
  tab.pointer_up()
  expect figures(tab) == ["25", "17", "48 mm"]
  expect headline(tab) == "The knot has changed!"
  expect tab.has_text(css("#verdict"), "from 65 to 25,")

  tab.press_in("Depth phase", "up")
  expect headline(tab) == "The determinant is still 25."
}

test "passing through itself to an equal determinant isn't called a change, or the same knot" {
  tab = open_still()
  click_on_ring(tab, "Depth phase", 160.0)
  expect headline(tab) == "The determinant is still 65."
  expect tab.has_text(css("#verdict"), "doesn't prove that it's the same knot")
}

test "a string that touches itself has no determinant, and the page says why" {
  tab = open_still()
  tab.press_in("Depth phase", "pagedown")
  expect figures(tab) == ["–", "–", "None"]
  expect tab.has_text(css("#verdict"), "The width and depth waves turn back at the same instant")

  tab.click("Depth frequency 8")
  expect tab.has_text(css("#verdict"), "The height and depth frequencies are both multiples of 4")
}

test "a narrow gap is flagged" {
  tab = open_still()
  expect tab.count(css(".too-close")) == 0
  click_on_ring(tab, "Depth phase", 55.0)
  expect tab.texts(css(".too-close dd")) == ["18 mm"]
}
