import test_tabs { css, open_blank_tab }
import ./tabs { figures, headline, open_still, point_on_ring }

with test_tabs

test "the keys turn a dial, past the top too" {
  tab = open_still()
  tab.press_in("Width phase", "left")
  tab.press_in("Height phase", "pageup")
  tab.press_in("Depth phase", "up")
  tab.press_in("Depth phase", "ctrl+up")
  expect tab.texts(css(".dial h2 span")) == ["359°", "45°", "76°"]
  expect tab.attribute(css(".height .knob"), "transform") == "rotate(45)"
}

test "Home and End go to a dial's ends, and Page Up goes on round" {
  tab = open_still()
  tab.press_in("Depth phase", "home")
  expect tab.texts(css(".depth h2 span")) == ["0°"]
  expect headline(tab) == "The string touches itself."

  tab.press_in("Depth phase", "end")
  expect tab.texts(css(".depth h2 span")) == ["359°"] and figures(tab) == ["65", "17", "4 mm"]
  expect headline(tab) == "The determinant is still 65."

  tab.press_in("Depth phase", "pageup")
  expect tab.texts(css(".depth h2 span")) == ["14°"] and figures(tab) == ["1", "17", "47 mm"]
  expect headline(tab) == "The knot has changed!"
}

test "a ring follows the pointer only while it's held" {
  tab = open_still()
  point_on_ring(tab, "Depth phase", 200.0)
  expect tab.attribute("Depth phase", "aria-valuenow") == "75"
  tab.pointer_down()
  point_on_ring(tab, "Depth phase", 270.0)
  tab.pointer_up()
  point_on_ring(tab, "Depth phase", 10.0)
  expect tab.texts(css(".dial h2 span")) == ["0°", "30°", "270°"]
}

test "the frequencies that would share a factor are dimmed" {
  tab = open_still()
  tab.click("Depth frequency 5")
  expect tab.texts(css(".dial [aria-pressed=true]")) == ["3", "4", "5"]
  expect tab.texts(css(".width .clash")) == ["2", "4", "5", "6", "8"]
  expect tab.texts(css(".depth .clash")) == ["2", "3", "4", "6", "8", "9"]
}

test "a dial's marks are where its own wave falls in step with another" {
  tab = open_still()
  expect tab.count(css(".depth .mark")) == 14
  expect tab.attribute(css(".depth .mark:nth-of-type(2)"), "transform") == "rotate(7.5)"
}

test "two fingers can turn two dials, and a canceled touch lets go" {
  tab = open_blank_tab()
  tab.add_touch_screen()
  tab.set_reduced_motion(true)
  tab.visit("/")
  tab.finger_down("Width phase", 50.0, 0.0)
  tab.finger_down("Depth phase", 0.0, 50.0, finger: 2)
  tab.finger_move("Width phase", 35.0, 35.0)
  tab.finger_move("Depth phase", -35.0, 35.0, finger: 2)
  tab.cancel_touch()
  point_on_ring(tab, "Width phase", 10.0)
  expect tab.texts(css(".dial h2 span")) == ["135°", "30°", "225°"]
}
