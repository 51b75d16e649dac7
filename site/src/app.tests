import test_tabs { css, open_tab, wait }
import ./labels { hang_it, show_working }
import ./samples { stevedore, three_twist }
import ./tabs {
  card_picture, click_on_ring, figures, headline, open_still, open_with, saved_picture,
}

with test_tabs

test "the page opens on a string of lights and a bare card" {
  tab = open_tab("/")
  wait(100ms)
  expect tab.is_visible("The string of lights")
  expect tab.name_of(css("#card-picture")) == "A card of a tree with no knots. Happy Holidays"
}

test "README.md's example goes from the dials to a saved card" {
  set_time_limit(120s)
  tab = open_still()
  expect figures(tab)[0] == "65"
  tab.click(hang_it)

  tab.click("Depth phase")
  for _ in 0..2 { tab.press("pageup") }
  expect tab.texts(css(".depth h2 span")) == ["105°"] and figures(tab)[0] == "25"
  expect headline(tab) == "The knot has changed!"
  tab.click(hang_it)

  tab.type("Signature", "Ann")
  tab.click("Wreath")
  expect tab.name_of(card_picture)
    == "A card of a wreath with knots whose determinants are 65, 25. Happy Holidays Ann"
  file = saved_picture(tab)
  expect tab.downloads()[0].name == "knots-of-fairy-lights.png"
  expect file.be32(16) == 1500 and file.be32(20) == 2100
}

test "the page fits a phone, even with its largest figures" {
  tab = open_with([three_twist(), stevedore()])
  tab.click("Width frequency 9")
  tab.click("Height frequency 8")
  for (dial, degrees) in [("Width phase", 33.0), ("Height phase", 5.0), ("Depth phase", 71.0)] {
    click_on_ring(tab, dial, degrees)
  }

  expect figures(tab) == ["259,233", "127", "4 mm"]
  tab.resize(340, 700)
  for control in ["Side", show_working, "Surprise me"] {
    tab.click(control)
    expect not tab.overflows_horizontally(css("html"))
    expect not tab.overflows_horizontally(css(".readout"))
  }
}

test "no run of clicks breaks the page" {
  set_time_limit(120s)
  tab = open_with([three_twist(), stevedore()])
  tab.set_frame_rate(4)
  tab.run_random_steps(80)
}
