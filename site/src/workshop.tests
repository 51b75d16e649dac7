import test_tabs { BrowserTab, css }
import ./labels { hang_it, keep_it, start_searching }
import ./places
import ./samples { found_by_depth, knot_14641, three_twist }
import ./tabs {
  click_on_ring, figures, has_album, on_dials, open_still, open_with, progress, save_elsewhere,
}

with test_tabs

const find_it = "Turn the depth dial to find 14,641."

fn clue(tab: BrowserTab) -> Text { tab.texts(css("#clue")).join("") }

test "a hint stays while the depth dial turns, and goes when its knot is kept" {
  tab = open_still()
  expect clue(tab) == ""
  tab.click("Hint for 14,641")
  expect figures(tab)[0] == "43,681" and progress(tab) == "0 of 43" and clue(tab) == find_it
  expect tab.is_focused("Depth phase") and tab.stored_keys(:local).is_empty()

  // Keeping another knot on the way doesn't end it.
  tab.click(keep_it)
  click_on_ring(tab, "Depth phase", 137.0)
  expect figures(tab) == ["14,641", "58", "13 mm"] and tab.is_disabled(keep_it)
  tab.press_in("Depth phase", "right")
  expect figures(tab) == ["14,641", "58", "20 mm"] and clue(tab) == find_it
  tab.click(keep_it)
  expect progress(tab) == "2 of 43" and clue(tab) == "" and tab.count("Hint for 14,641") == 0
}

test "a hint goes when its place is filled from the card, or by another tab" {
  tab = open_still()
  tab.click("Hint for 14,641")
  click_on_ring(tab, "Depth phase", 138.0)
  expect clue(tab) == find_it
  if each(true, false) { tab.click(hang_it) } else { save_elsewhere(tab, :album, [knot_14641()]) }

  expect clue(tab) == ""
}

test "a hint goes for good when a frequency or another phase changes" {
  set_time_limit(120s)
  tab = open_with([], album: [three_twist()])
  for (axis, frequency) in [("Width", 5), ("Height", 7), ("Depth", 9)] {
    tab.click("Hint for 14,641")
    tab.click("{axis} frequency {frequency}")
    expect clue(tab) == find_it
    tab.click("{axis} frequency 2")
    tab.click("{axis} frequency {frequency}")
    expect clue(tab) == ""
  }

  for ring in ["Width phase", "Height phase"] {
    tab.click("Hint for 14,641")
    for key in ["right", "left"] { tab.press_in(ring, key) }
    expect clue(tab) == ""
  }

  for control in ["Surprise me", "Put the album's 7 on the dials"] {
    tab.click("Hint for 14,641")
    tab.click(control)
    expect clue(tab) == ""
  }

  for number in ["14,641", "23"] { tab.click("Hint for {number}") }
  expect clue(tab) == "Turn the depth dial to find 23."
}

test "a hint brings the depth dial and its line into view, on any screen" {
  (width, height) = each((1280, 800), (360, 560), (740, 340))
  tab = open_still()
  tab.resize(width, height)
  tab.click("Hint for 129,761")
  for box in [tab.bounding_box("Depth phase"), tab.bounding_box(css("#clue"))] {
    expect box.y >= 0.0 and box.y + box.height <= F64(height)
  }
}

test "the album can be completed by following its hints" {
  set_time_limit(10m)
  tab = open_still()
  tab.set_frame_rate(4)
  var kept = List<Setting>()
  for place in places.all {
    number = place.determinant.with_commas()
    tab.click("Hint for {number}")
    expect figures(tab)[0] != number and clue(tab) == "Turn the depth dial to find {number}."
    found = found_by_depth(on_dials(tab), place.determinant)[0]
    click_on_ring(tab, "Depth phase", F64(found.depth.phase))
    tab.click(keep_it)
    kept.push(found)
  }

  tab.reload()
  expect has_album(tab, kept) and progress(tab) == "43 of 43"
  expect tab.is_disabled(start_searching) and tab.has_text(css("#album"), "Congratulations!")
}
