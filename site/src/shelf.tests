import test_tabs { css }
import ./labels { hang_it }
import ./samples { knot_1849, near_miss, setting_of, square_knot, stevedore, three_twist }
import ./tabs {
  click_on_ring, collected, figures, headline, open_still, open_with, save_elsewhere,
  thumbnail_shows,
}
import ./waves { Setting }

with test_tabs

test "knots are hung once each, and are still there after a reload" {
  tab = open_still()
  expect collected(tab).is_empty() and tab.is_disabled("Take all down")
  tab.click(hang_it)
  expect tab.is_disabled(hang_it) and tab.is_visible("This one is on your card.")
  click_on_ring(tab, "Depth phase", 110.0)
  tab.click(hang_it)
  tab.reload()
  expect collected(tab) == ["65", "25"]
  expect tab.is_visible("Your card: 2 of 15") and tab.texts(css("h2 small")) == ["2 of 15"]
}

test "the page says why a knot can't be hung" {
  tab = open_still()
  tab.click(hang_it)
  for (degrees, reason) in [
    (160.0, "Your card has a 65 already, so this one isn't provably new."),
    (55.0, "It nearly touches itself at the red ring. The card needs a gap of 20 mm."),
    (120.0, "A string that touches itself can't go on the card."),
  ] {
    click_on_ring(tab, "Depth phase", degrees)
    expect tab.is_disabled(hang_it) and tab.texts(css("#obstacle")) == [reason]
  }
}

test "saved settings that break the rules are left out" {
  tab = open_with([near_miss(), stevedore(), square_knot(), setting_of((2, 4, 5), (1, 2, 3))])
  expect collected(tab) == ["9"]

  // The square knot was left out for good, and doesn't take the stevedore's place.
  tab.click("Take down knot 9")
  expect collected(tab).is_empty()
}

test "a collected knot can be put back on the dials" {
  tab = open_with([three_twist()])
  tab.click("Put knot 7 on the dials")
  expect tab.bounding_box("The string of lights").y > 0.0
  expect tab.texts(css(".dial h2 span")) == ["40°", "11°", "0°"]
  expect figures(tab) == ["7", "7", "109 mm"] and headline(tab) == "The knot has changed!"
}

test "Undo puts a knot back in its place" {
  tab = open_with([three_twist(), stevedore()])
  tab.click("Take down knot 7")
  tab.click(hang_it)
  tab.click("Undo")
  expect collected(tab) == ["7", "9", "65"] and tab.texts(css(".toasts")) == [""]
}

test "the knots can be put in another order" {
  tab = open_with([three_twist(), stevedore()])
  tab.drag("Put knot 7 on the dials", "Take down knot 9")
  tab.reload()
  expect collected(tab) == ["9", "7"]
}

test "two tabs can't both hang one determinant, even before they hear of each other" {
  tab = open_still()
  other = `{"settings":[{"width":{"frequency":3,"phase":6},"height":{"frequency":4,"phase":40},"depth":{"frequency":7,"phase":0}}]}`
  tab.store(:local, "knots", other, is_heard: false)
  tab.click(hang_it)
  expect collected(tab) == ["65"] and tab.stored(:local, "knots") == other
}

test "a knot's tile shows that knot" {
  tab = open_with([stevedore(), three_twist()])
  for (number, setting) in [(9, stevedore()), (7, three_twist())] {
    tile = css("[aria-label='Put knot {number} on the dials'] canvas")
    expect thumbnail_shows(tab, tile, setting, brightness: color => color.r)
  }
}

test "a saved setting that was left out doesn't come in when the knots are reordered" {
  tab = open_with([stevedore(), square_knot(), three_twist()])
  tab.drag("Put knot 9 on the dials", "Take down knot 7")
  expect collected(tab) == ["7", "9"]
  tab.click("Put knot 9 on the dials")
  expect tab.texts(css(".dial h2 span")) == ["86°", "11°", "0°"]
}

test "Undo brings back all that was taken down, even a knot that this tab hadn't heard of" {
  tab = open_with([three_twist()])
  save_elsewhere(tab, :card, [three_twist(), stevedore()], is_heard: false)
  tab.click("Take all down")
  expect collected(tab).is_empty()
  tab.click("Undo")
  expect collected(tab) == ["7", "9"]
}

// What the page shows after a click, and after Undo if that's offered, when another tab has saved.
fn aftermath(control: Str, elsewhere: [Setting], is_heard: Bool) -> List<List<Text>> {
  tab = open_with([three_twist(), stevedore()])
  save_elsewhere(tab, :card, elsewhere, is_heard: is_heard)
  tab.click(control)
  var shown = [collected(tab), tab.texts(css(".toasts"))].list()
  if tab.is_visible("Undo") { tab.click("Undo") }
  shown.extend([collected(tab), tab.texts(css(".toasts"))])
  tab.close()
  shown
}

test "a tab that missed another's save does just what it would have done had it heard" {
  set_time_limit(120s)
  control = each(hang_it, "Take down knot 7", "Take down knot 9", "Take all down")
  elsewhere: List<Setting> =
    each([knot_1849(), three_twist(), stevedore()], [stevedore(), three_twist()])
  expect aftermath(control, elsewhere, false) == aftermath(control, elsewhere, true)
}

test "no Undo is offered for knots that another tab had taken down already" {
  control = each("Take down knot 7", "Take all down")
  expect aftermath(control, [], false) == [[], [""], [], [""]]
}
