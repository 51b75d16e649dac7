import test_tabs { css, open_tab, wait }
import ./samples { stevedore, three_twist }
import ./tabs { open_with }

with test_tabs

test "the page opens on a string of lights and a bare card" {
  tab = open_tab("/")
  wait(100ms)
  expect tab.is_visible("The string of lights")
  expect tab.name_of(css("#card-picture")) == "A card of a tree with no knots. Happy Holidays"
}

test "the page fits a phone, even with its largest figures" {
  tab = open_with([three_twist(), stevedore()])
  tab.resize(340, 700)
  for control in [
    "Width frequency 9",
    "Height frequency 8",
    "Surprise me",
    "How is the determinant worked out?",
  ] {
    tab.click(control)
    expect not tab.overflows_horizontally(css("html"))
  }
}

test "no run of clicks breaks the page" {
  set_time_limit(120s)
  tab = open_with([three_twist(), stevedore()])
  tab.set_frame_rate(4)
  tab.run_random_steps(80)
}
