import test_tabs { css }
import ./tabs { open_still, point_on_ring }

with test_tabs

test "the keys turn a dial, past the top too" {
  tab = open_still()
  tab.press_in("Width phase", "left")
  tab.press_in("Height phase", "pageup")
  tab.press_in("Depth phase", "up")
  expect tab.texts(css(".dial h2 span")) == ["359°", "45°", "76°"]
  expect tab.attribute(css(".height .knob"), "transform") == "rotate(45)"
}

test "a ring follows the pointer only while it's held" {
  tab = open_still()
  point_on_ring(tab, "Depth phase", 200.0)
  expect tab.attribute("Depth phase", "aria-valuenow") == "75"
  tab.pointer_down()
  point_on_ring(tab, "Depth phase", 270.0)
  tab.pointer_up()
  point_on_ring(tab, "Depth phase", 10.0)
  expect tab.texts(css(".dial h2 span")) == ["0°", "30°", "270°"]
}

test "the frequencies that would share a factor are dimmed" {
  tab = open_still()
  tab.click("Depth frequency 5")
  expect tab.texts(css(".dial [aria-pressed=true]")) == ["3", "4", "5"]
  expect tab.texts(css(".width .clash")) == ["2", "4", "5", "6", "8"]
  expect tab.texts(css(".depth .clash")) == ["2", "3", "4", "6", "8", "9"]
}

test "a dial's marks are where its own wave falls in step with another" {
  tab = open_still()
  expect tab.count(css(".depth .mark")) == 14
  expect tab.attribute(css(".depth .mark:nth-of-type(2)"), "transform") == "rotate(7.5)"
}
