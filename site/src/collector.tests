import test_tabs { becomes_true, css, wait }
import ./labels { hang_it, start_collecting }
import ./samples { rarest, three_twist }
import ./tabs { collected, figures, headline, open_still, open_with, save_elsewhere }

with test_tabs

test "collecting fills the card with fifteen determinants, and the tally adds up" {
  set_time_limit(120s)
  tab = open_with([three_twist()])
  tab.set_frame_rate(4)
  tab.click(start_collecting)
  expect becomes_true(30s, () => tab.is_visible(start_collecting))
  expect collected(tab)[0] == "7" and Set.of(collected(tab)).size == 15
  expect tab.is_disabled(start_collecting)

  counts = tab.texts(css("#tally"))[0].words().list().filter_map(word => word.to_int())
  expect counts[1] == 14 and counts[0] == counts[1] + counts[2] + counts[3]

  tab.click("Surprise me")
  expect tab.is_visible("Your card is full. Take a knot down to make room.")
}

test "each count in the tally has its own words" {
  expect describe(Tally { found: 2, too_close: 5, not_new: 13 })
    == "Tried 20 settings: 2 kept, 5 too close to touching, 13 with a determinant that you had."
}

// A test can't choose the page's random settings, but on an empty card no determinant is taken.
test "the first setting that's tried for an empty card is either kept or too close" {
  set_time_limit(120s)
  tab = open_still()
  tab.set_frame_rate(4)
  var counts_seen = Set<Int>()
  while counts_seen.size < 2 {
    tab.click(start_collecting)
    tab.click("Stop collecting")
    kept = collected(tab).size
    counts_seen.add(kept)
    expect tab.texts(css("#tally")) == [
      "Tried 1 setting: {kept} kept, {1 - kept} too close to touching, 0 with a determinant that you had.",
    ]
    if kept > 0 { tab.click("Take all down") }
  }
}

// The first knot that the page finds has none of the rarest determinants.
test "a new knot that finds the card filled by another tab isn't said to be one that you had" {
  tab = open_still()
  tab.set_frame_rate(4)
  save_elsewhere(tab, :card, rarest(), is_heard: false)
  tab.click(start_collecting)
  expect becomes_true(5s, () => tab.is_visible(start_collecting))
  expect collected(tab).size == 15
  expect not tab.has_text(css("#tally"), "1 with a determinant that you had")
}

test "collecting ends at Stop, and when everything is taken down" {
  tab = open_still()
  tab.set_frame_rate(4)
  tab.click(start_collecting)
  wait(1s)
  tab.click("Stop collecting")
  so_far = collected(tab)
  wait(1s)
  expect not so_far.is_empty() and collected(tab) == so_far

  tab.click(start_collecting)
  tab.click("Take all down")
  wait(1s)
  expect collected(tab).is_empty()
}

test "a surprise is another knot, which can be hung" {
  tab = open_still()
  for _ in 0..4 {
    tab.click("Surprise me")
    expect headline(tab) == "The knot has changed!"
    tab.click(hang_it)
    expect collected(tab).last() == figures(tab)[0]
  }
}
