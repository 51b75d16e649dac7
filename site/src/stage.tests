import math { pi, tau }
import random
import test_tabs { BrowserTab, TestColor, css, open_blank_tab, open_tab, wait }
import ./clearance
import ./labels { show_working }
import ./samples { setting_of, starting_65 }
import ./space { Point }
import ./tabs { click_on_ring, figures, open_still }

with test_tabs

const stage = "The string of lights"

// How bright the picture is, from 0 to 765, at a point of an ornament that faces the viewer.
fn brightness(tab: BrowserTab, point: Point) -> Int {
  size = tab.bounding_box(stage).width
  color = tab.color_at(stage, size * (0.5 + 0.42 * point.x), size * (0.5 - 0.42 * point.y))
  color.r + color.g + color.b
}

test "each side has its own crossings, and they all give one determinant" {
  tab = open_still()
  tab.click("Side")
  expect tab.texts(css("#caption")) == ["These 45 crossings give the determinant 65."]
  expect figures(tab) == ["65", "45", "71 mm"]
  tab.click("Top")
  expect tab.texts(css("#caption")) == ["These 32 crossings give the determinant 65."]
  tab.click("Front")
  expect tab.texts(css("#caption")) == ["These 17 crossings give the determinant 65."]
}

test "the diagram is drawn along the waves, and follows the dials" {
  tab = open_tab("/")
  tab.set_frame_rate(5)
  tab.click("Front")
  wait(2s)
  center = Point { x: 0.0, y: 0.0, z: 0.0 }
  expect brightness(tab, center) > 400

  tab.click("Width frequency 5")
  wait(500ms)

  setting = setting_of((5, 4, 7), (0, 30, 75))
  for lap in [0.0, 0.3, 0.71] { expect brightness(tab, setting.point_at(lap)) > 400 }
  expect brightness(tab, center) < 200
}

test "a red ring marks the place where the string nearly touches itself" {
  tab = open_still()
  tab.click("Front")
  click_on_ring(tab, "Depth phase", 55.0)
  wait(50ms)
  place = clearance.closest_pass(setting_of((3, 4, 7), (0, 30, 55))).place
  size = tab.bounding_box(stage).width
  color = tab.color_at(
    stage,
    size * (0.5 + 0.42 * place.x + 46.0 / 1200.0),
    size * (0.5 - 0.42 * place.y),
  )
  expect color.r > 240 and color.g < 130 and color.b < 130
}

test "the red ring turns with the ornament" {
  tab = open_still()
  tab.click("Top")
  click_on_ring(tab, "Depth phase", 55.0)
  wait(50ms)
  place = clearance.closest_pass(setting_of((3, 4, 7), (0, 30, 55))).place
  size = tab.bounding_box(stage).width
  color = tab.color_at(
    stage,
    size * (0.5 + 0.42 * place.x + 46.0 / 1200.0),
    size * (0.5 + 0.42 * place.z),
  )
  expect color.r > 240 and color.g < 130 and color.b < 130
}

test "dragging a diagram lifts it back into space" {
  tab = open_still()
  tab.click("Top")
  tab.point_at(stage, 200.0, 200.0)
  tab.pointer_down()
  tab.point_at(stage, 260.0, 180.0)
  tab.pointer_up()
  expect tab.texts(css(".views [aria-pressed=true]")) == ["Lights"]
  expect figures(tab) == ["65", "17", "71 mm"]
}

test "the diagram from the side has the depth running from right to left" {
  tab = open_still()
  tab.click("Side")
  wait(50ms)

  // None of these is in a break, where the string passes under itself.
  for lap in [0.0, 0.3, 0.39, 0.73, 0.99] {
    point = starting_65().point_at(lap)
    expect brightness(tab, Point { ..point, x: -point.z }) > 400
  }
}

// A string that touches itself has no diagram, so its lights are drawn face on. This one crosses
// the center twice, near the front and near the back, where the wire is dim.
test "the nearer wire covers the further one" {
  tab = open_still()
  tab.click("Front")
  click_on_ring(tab, "Depth phase", 60.0)
  wait(50ms)
  expect brightness(tab, Point { x: 0.0, y: 0.0, z: 0.0 }) > 480
}

// The table is open, and the whole picture is on the screen.
fn open_on_phone(view: Str) -> BrowserTab {
  tab = open_blank_tab()
  tab.add_touch_screen()
  tab.set_reduced_motion(true)
  tab.resize(375, 667)
  tab.visit("/")
  tab.click(show_working)
  tab.click(view)
  tab.hover(css("h1"))
  wait(50ms)
  tab
}

fn chosen(tab: BrowserTab) -> Text { tab.texts(css(".views [aria-pressed=true]")).join("") }

fn reads_top(tab: BrowserTab) -> Bool {
  chosen(tab) == "Top"
    and figures(tab)[1] == "32"
    and tab.count(css(".crossing-list tbody tr")) == 32
}

// The colors along the picture's diagonal, which the slightest turn of the lights changes.
fn diagonal(tab: BrowserTab) -> List<TestColor> {
  List.filled_by(30, i => tab.color_at(stage, 30.0 + 9.5 * F64(i), 30.0 + 9.5 * F64(i)))
}

// `views` has the view that was chosen at each point of the way, and once the finger was lifted.
data Swipe { has_scrolled: Bool, views: List<Text> }

// Moves a finger through these points, which are measured from where it lands, and lifts it.
fn swipe(tab: BrowserTab, path: [(F64, F64)]) -> Swipe {
  var views = List<Text>()
  tab.finger_down(stage, 110.0, 220.0)
  top = tab.bounding_box(stage).y
  for (right, down) in path {
    scrolled = top - tab.bounding_box(stage).y
    tab.finger_move(stage, 110.0 + right, 220.0 + down + scrolled)
    views.push(chosen(tab))
  }

  tab.finger_up()
  wait(50ms)
  Swipe { has_scrolled: tab.bounding_box(stage).y != top, views: views + [chosen(tab)] }
}

test "a finger that scrolls the page leaves the diagram and its table" {
  tab = open_on_phone("Top")
  expect swipe(tab, [(each(0.0, 20.0), -150.0)]).has_scrolled
  expect reads_top(tab)
}

test "a finger that scrolls the page doesn't turn the lights" {
  tab = open_on_phone("Lights")
  before = diagonal(tab)
  expect swipe(tab, [(each(0.0, 20.0), -150.0)]).has_scrolled
  expect diagonal(tab) == before
}

test "a finger that's dragged sideways turns the ornament, as the mouse does" {
  set_time_limit(120s)
  down = each(0.0, -20.0)
  tab = open_on_phone("Top")
  before = diagonal(tab)
  expect not swipe(tab, [(120.0, down)]).has_scrolled
  by_finger = diagonal(tab)
  expect chosen(tab) == "Lights" and by_finger != before

  tab.click("Top")
  drag_mouse(tab, 120.0, down)
  expect diagonal(tab) == by_finger
}

test "whichever way a finger goes, it either scrolls the page or turns the ornament, never both" {
  set_time_limit(240s)
  var rng = random.new(3), scrolls = 0
  tab = open_on_phone("Top")
  for _ in 0..24 {
    // It wavers as it lands, and then heads off anywhere from left, through up, to right.
    (waver, waver_angle, angle) = (14.0 * rng.float(), tau * rng.float(), pi * rng.float())
    path = [(waver * waver_angle.cos(), waver * waver_angle.sin())]
      + [20.0, 100.0].map(far => (far * angle.cos(), -far * angle.sin()))
    done = swipe(tab, path)
    if done.has_scrolled {
      expect done.views.all(it => it == "Top") and reads_top(tab)
      scrolls += 1
    } else {
      expect done.views.last() == "Lights"
      tab.click("Top")
    }

    tab.hover(css("h1"))
  }

  expect 6 <= scrolls <= 18
}

test "a short drag sideways turns the ornament, and a tap doesn't" {
  tab = open_on_phone("Top")
  tab.tap(stage)
  expect reads_top(tab)
  expect swipe(tab, [(14.0, 0.0)]).views.last() == "Lights"
}

test "a touch that the browser takes over after it has gone sideways leaves no turn behind" {
  view = each("Top", "Lights")
  tab = open_on_phone(view)
  before = diagonal(tab)
  tab.finger_down(stage, 110.0, 220.0)
  tab.finger_move(stage, 150.0, 220.0)
  wait(50ms)
  expect chosen(tab) == "Lights" and diagonal(tab) != before
  tab.cancel_touch()
  wait(50ms)
  expect chosen(tab) == view and diagonal(tab) == before
}

fn drag_mouse(tab: BrowserTab, right: F64, down: F64) {
  tab.point_at(stage, 110.0, 220.0)
  tab.pointer_down()
  tab.point_at(stage, 110.0 + right, 220.0 + down)
  tab.pointer_up()
  wait(50ms)
}

test "a mouse that's dragged straight up turns the ornament, and so does an arrow key" {
  tab = open_on_phone("Lights")
  before = diagonal(tab)
  if each(true, false) { drag_mouse(tab, 0.0, -150.0) } else { tab.press_in(stage, "up") }
  wait(50ms)
  expect diagonal(tab) != before
}

test "the lights tip no further than a quarter turn, and Lights puts them back" {
  set_time_limit(120s)
  tab = open_still()
  wait(50ms)
  var pictures = [diagonal(tab)].list()
  for _ in 1..=15 {
    tab.press_in(stage, "down")
    wait(50ms)
    pictures.push(diagonal(tab))
  }

  expect pictures[10] != pictures[9] and pictures[11..].all(it => it == pictures[10])
  tab.click("Lights")
  wait(50ms)
  expect diagonal(tab) == pictures[0] and pictures[0] != pictures[10]
}
