import test_tabs { becomes_true, css, wait }
import ./samples { three_twist }
import ./tabs { collected, figures, headline, open_still, open_with }

with test_tabs

const start = "Collect from random settings"

test "collecting fills the card with fifteen determinants, and the tally adds up" {
  set_time_limit(120s)
  tab = open_with([three_twist()])
  tab.set_frame_rate(4)
  tab.click(start)
  expect becomes_true(30s, () => tab.is_visible(start))
  expect collected(tab)[0] == "7" and Set.of(collected(tab)).size == 15
  expect tab.is_disabled(start)

  counts = tab.texts(css("#tally"))[0].words().list().filter_map(word => word.to_int())
  expect counts[1] == 14 and counts[0] == counts[1] + counts[2] + counts[3]

  tab.click("Surprise me")
  expect tab.is_visible("Your card is full. Take a knot down to make room.")
}

test "collecting ends at Stop, and when everything is taken down" {
  tab = open_still()
  tab.set_frame_rate(4)
  tab.click(start)
  wait(1s)
  tab.click("Stop collecting")
  so_far = collected(tab)
  wait(1s)
  expect not so_far.is_empty() and collected(tab) == so_far

  tab.click(start)
  tab.click("Take all down")
  wait(1s)
  expect collected(tab).is_empty()
}

test "a surprise is another knot, which can be hung" {
  tab = open_still()
  for _ in 0..4 {
    tab.click("Surprise me")
    expect headline(tab) == "The knot has changed!"
    tab.click("Hang it on the card")
    expect collected(tab).last() == figures(tab)[0]
  }
}
