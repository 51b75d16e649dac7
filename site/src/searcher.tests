import test_tabs { BrowserTab, becomes_true, css, wait }
import ./labels { start_collecting, start_searching }
import ./samples { rarest, starting_65, whole_album }
import ./tabs {
  collected, has_album, has_card, numbers, on_dials, open_still, open_with, progress,
  save_elsewhere, saved_in,
}

with test_tabs

const cheer = "Congratulations! You've found all 43, and your album is complete."

fn said(tab: BrowserTab) -> Text { tab.texts(css("#search-report")).join("") }

// How many settings the page says that it tried, and how many were new.
fn counts(tab: BrowserTab) -> (Int, Int) {
  [tried, found] = said(tab).words().list().filter_map(it => it.to_int()) else panic("no report")
  (tried, found)
}

test "a search fills empty places from 200 settings, and changes nothing else" {
  set_time_limit(3m)
  tab = open_with(rarest())
  tab.set_frame_rate(4)
  tab.click(start_searching)
  expect becomes_true(30s, () => tab.is_visible(start_searching))

  album = saved_in(tab, :album)
  expect album.size > 15 and has_album(tab, album) and rarest().all(it => album.has(it))
  expect said(tab) == "Tried 200 settings: {album.size - 15} new for the album."
  expect has_card(tab, rarest()) and on_dials(tab) == starting_65() and not tab.is_visible(cheer)
}

test "a search ends at Stop, and keeps what it had found" {
  tab = open_still()
  tab.set_frame_rate(4)
  tab.click(start_searching)
  wait(1s)
  tab.click("Stop searching")
  (tried, found) = counts(tab)
  wait(1s)
  expect 0 < found <= tried < 200 and counts(tab) == (tried, found)
  expect progress(tab) == "{found} of 43" and tab.is_enabled(start_searching)
}

// A plain loop is the commonest knot, and its place is the first.
test "a search stops when the album is complete" {
  set_time_limit(120s)
  tab = open_with([], album: whole_album()[1..])
  tab.set_frame_rate(4)
  tab.click(start_searching)
  expect becomes_true(5s, () => progress(tab) == "43 of 43")
  expect tab.is_disabled(start_searching) and tab.is_visible(cheer)
  (tried, found) = counts(tab)
  wait(1s)
  expect tried < 200 and found == 1 and counts(tab) == (tried, found)
}

test "a search doesn't count or replace what another tab has found, even unheard" {
  set_time_limit(120s)
  tab = open_still()
  tab.set_frame_rate(4)
  save_elsewhere(tab, :album, whole_album(), is_heard: false)
  tab.click(start_searching)
  expect becomes_true(5s, () => tab.is_visible(cheer))
  expect counts(tab).1 == 0 and has_album(tab, whole_album())
}

test "two tabs that search while a third collects lose nothing, and count each find once" {
  set_time_limit(5m)
  (first, second, third) = (open_still(), open_still(), open_still())
  for it in [first, second, third] { it.set_frame_rate(4) }
  first.click(start_searching)
  second.click(start_searching)
  wait(1s)
  for it in [first, second] { it.click("Stop searching") }
  early = saved_in(first, :album)
  expect early.size == counts(first).1 + counts(second).1

  first.click(start_searching)
  third.click(start_collecting)
  wait(1s)
  first.click("Stop searching")
  third.click("Stop collecting")
  album = saved_in(first, :album)
  expect early.all(it => album.has(it))
  expect not collected(third).is_empty() and collected(third).all(it => numbers(album).has(it))
  for it in [first, second, third] { expect has_album(it, album) }
}
