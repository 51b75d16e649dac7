// The figures here were worked out by a separate program. The page rounds its gaps down.
import test_tabs { css }
import ./labels { hang_it }
import ./samples { setting_of }
import ./tabs { click_on_ring, figures, headline, open_still, open_with, point_on_ring }

with test_tabs

test "the first knot is read, and nothing is said to have changed" {
  tab = open_still()
  expect figures(tab) == ["65", "17", "71 mm"]
  expect headline(tab) == "Turn a dial past a mark."
}

test "a drag past a mark changes the knot, and the news lasts until the next move" {
  tab = open_still()
  point_on_ring(tab, "Depth phase", 80.0)
  tab.pointer_down()
  expect headline(tab) == "The determinant is still 65."
  point_on_ring(tab, "Depth phase", 105.0)
  point_on_ring(tab, "Depth phase", 110.0)
  tab.pointer_up()
  expect figures(tab) == ["25", "17", "48 mm"]
  expect headline(tab) == "The knot has changed!"
  expect tab.has_text(css("#verdict"), "from 65 to 25,")

  tab.press_in("Depth phase", "up")
  expect headline(tab) == "The determinant is still 25."
}

// The drag begins on the knob, in the middle of the dial, or where the string touches itself.
test "news of a change doesn't last into the next drag, wherever that begins" {
  tab = open_still()
  click_on_ring(tab, "Depth phase", 110.0)
  expect headline(tab) == "The knot has changed!"
  match each(some(110.0), none, some(120.0)) {
    some(degrees) => point_on_ring(tab, "Depth phase", degrees)
    none => tab.point_at("Depth phase", 0.0, 0.0)
  }

  tab.pointer_down()
  point_on_ring(tab, "Depth phase", 112.0)
  expect headline(tab) == "The determinant is still 25."
}

test "news of a change doesn't come back when a held key goes through a touch" {
  tab = open_still()
  click_on_ring(tab, "Depth phase", 119.0)
  expect headline(tab) == "The knot has changed!"
  tab.focus("Depth phase")
  tab.key_down("up")
  expect headline(tab) == "The string touches itself."
  tab.key_repeat("up")
  expect headline(tab) == "The determinant is still 25."
}

test "news of a change lasts while the key that made it is held" {
  tab = open_still()
  click_on_ring(tab, "Depth phase", 97.0)
  tab.focus("Depth phase")
  tab.key_down("up")
  tab.key_repeat("up")
  expect tab.attribute("Depth phase", "aria-valuenow") == "99"
  expect tab.has_text(css("#verdict"), "from 65 to 25,")
}

test "passing through itself to an equal determinant isn't called a change, or the same knot" {
  tab = open_still()
  click_on_ring(tab, "Depth phase", 160.0)
  expect headline(tab) == "The determinant is still 65."
  expect tab.has_text(css("#verdict"), "doesn't prove that it's the same knot")
}

test "a determinant of 1 isn't taken to mean a plain loop" {
  tab = open_with([setting_of((7, 5, 8), (230, 78, 192))])
  tab.click("Put knot 1 on the dials")
  tab.press_in("Depth phase", "up")
  expect headline(tab) == "The determinant is still 1."
  expect tab.texts(css("#verdict p span"))
    == ["A plain loop's is 1 too, but so are some true knots'. Equal values prove nothing."]
}

test "a string that touches itself has no determinant, and the page says why" {
  tab = open_still()
  tab.press_in("Depth phase", "pagedown")
  expect figures(tab) == ["–", "–", "None"]
  expect tab.has_text(css("#verdict"), "The width and depth waves turn back at the same instant")

  tab.click("Depth frequency 8")
  expect tab.has_text(css("#verdict"), "The height and depth frequencies are both multiples of 4")
}

test "a narrow gap is flagged" {
  tab = open_still()
  expect tab.count(css(".too-close")) == 0
  click_on_ring(tab, "Depth phase", 55.0)
  expect tab.texts(css(".too-close dd")) == ["18 mm"]
}

// The next two settings were found with the page's own measure, which clearance.tests checks.
test "a gap of just 20 mm is wide enough" {
  tab = open_still()
  click_on_ring(tab, "Width phase", 19.0)
  expect figures(tab)[2] == "20 mm" and tab.count(css(".too-close")) == 0
  expect tab.is_enabled(hang_it)
}

test "a gap that rounds down to nothing isn't shown as a touch" {
  tab = open_still()
  tab.click("Width frequency 8")
  tab.click("Height frequency 9")
  for (dial, degrees) in [("Width phase", 261.0), ("Height phase", 256.0), ("Depth phase", 26.0)] {
    click_on_ring(tab, dial, degrees)
  }

  expect figures(tab)[0] != "–" and tab.texts(css(".too-close dd")) == ["< 2 mm"]
  expect tab.is_disabled(hang_it)
}
