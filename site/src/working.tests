import test_tabs { BrowserTab, css }
import ./crossings { laps }
import ./diagram { Junction }
import ./labels { show_working }
import ./lettering { NoInk, written_after }
import ./paint/pen { Lettering }
import ./samples { setting_of, stevedore, three_twist }
import ./sides { Side, seen_from }
import ./waves { Setting }
import ./tabs { click_on_ring, open_still, open_with }

with test_tabs

fn table_rows(tab: BrowserTab) -> List<Text> {
  tab.texts(css("tbody td")).chunks(4).list().map(row => row.join(" "))
}

fn crossings_from(setting: Setting, side: Side) -> List<Crossing> {
  crossings.find(seen_from(setting, side)) else panic("the sample touches itself")
}

// These rows were worked out by a separate program.
test "the crossing list is that of the knot on the dials" {
  tab = open_with([three_twist()])
  tab.click("Put knot 7 on the dials")
  tab.click(show_working)
  expect tab.texts(css(".views [aria-pressed=true]")) == ["Front"]
  expect table_rows(tab)
    == ["1 2 7 1", "2 4 3 2", "3 4 6 3", "4 1 5 4", "5 7 2 5", "6 4 1 6", "7 5 4 7"]
}

test "the crossing list is that of the side that's chosen" {
  tab = open_with([stevedore()])
  tab.click("Put knot 9 on the dials")
  tab.click(show_working)
  for (button, side, count) in [
    ("Side", Side.side, 13),
    ("Front", :front, 7),
    ("Top", :top, 22),
    ("Lights", :front, 7),
  ] {
    tab.click(button)
    found = crossings_from(stevedore(), side)
    expect found.size == count
    expect table_rows(tab) == List.filled_by(count, i => {
      Junction { over, incoming, outgoing } = diagram.junction(found, i)
      "{i + 1} {over + 1} {incoming + 1} {outgoing + 1}"
    })
  }
}

// Chooses a side, and returns the numbers that are painted. Each has to be beside its own crossing.
fn numbers_from(tab: BrowserTab, setting: Setting, side: Side) -> List<Int> {
  places =
    side.turn.apply(crossings_from(setting, side).map(it => setting.point_at(laps(it.under))))
  written_after(() => tab.click(side.label)).map(writing => {
    number = writing.text.to_int() else panic("it isn't a number")
    expect 1 <= number <= places.size

    // The stage is 1,200 pixels wide, and the ornament fills 84% of it.
    (x, y) = (600.0 + 504.0 * places[number - 1].x, 600.0 - 504.0 * places[number - 1].y)
    expect (writing.spot.x - x).hypot(writing.spot.y - y) < 45.0
    number
  })
}

test "a diagram's crossings have the numbers of their rows" with Lettering = NoInk {} {
  tab = open_with([stevedore()])
  tab.click("Put knot 9 on the dials")
  for (side, count) in [(Side.front, 7), (:side, 13), (:top, 22)] {
    expect numbers_from(tab, stevedore(), side) == List.filled_by(count, i => i + 1)
  }
}

test "a crowded diagram leaves numbers out, and doesn't renumber the rest"
    with Lettering = NoInk {} {
  tab = open_still()
  tab.click("Width frequency 9")
  click_on_ring(tab, "Height phase", 22.0)

  // The width and height are nearly in step, so the 59 crossings lie in bunches.
  crowded = setting_of((9, 4, 7), (0, 22, 75))
  expect 0 < numbers_from(tab, crowded, :front).size < 59

  // This side has 110.
  expect numbers_from(tab, crowded, :top).is_empty()
}

test "a string that touches itself has no list" {
  tab = open_still()
  tab.click(show_working)
  tab.click("Width frequency 4")
  expect tab.is_visible("A string that touches itself has no crossing list.")
}
