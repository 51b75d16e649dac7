import json
import test_tabs { becomes_true, css }
import ./labels { hang_it, keep_it, start_collecting }
import ./samples {
  knot_1849, knot_25, near_miss, other_65, square_knot, starting_65, stevedore, three_twist,
}
import ./tabs {
  as_saved, collected, has_album, has_card, link_to, notices, open_still, open_with, open_with_text,
  place_text, progress, save_elsewhere, saved_in,
}
import ./waves { Setting }

with test_tabs

test "a card that's older than the album fills it without a save, and its knots outlast it" {
  tab = open_with([three_twist(), stevedore()])
  expect progress(tab) == "2 of 43"
  expect place_text(tab, 7) == "7 On your card" and place_text(tab, 9) == "9 On your card"
  expect tab.stored_keys(:local) == ["knots"]

  tab.click(each("Take all down", "Take down knot 7"))
  tab.reload()
  expect has_album(tab, [three_twist(), stevedore()])
}

test "a saved setting that was left off the card fills no place" {
  tab = open_with([near_miss(), stevedore(), square_knot()])
  tab.click("Take all down")
  expect has_album(tab, [stevedore()])
}

test "a knot that's hung fills an empty place, and leaves a filled one alone" {
  before: List<Setting> = each([], [other_65()])
  tab = open_with([], album: before)
  tab.click(hang_it)
  expect has_card(tab, [starting_65()]) and has_album(tab, [before.first() else starting_65()])
}

test "the knots that Collect hangs fill their places" {
  tab = open_still()
  tab.set_frame_rate(4)
  tab.click(start_collecting)
  expect becomes_true(5s, () => collected(tab).size >= 3)
  tab.click("Stop collecting")
  expect has_album(tab, saved_in(tab, :card))
}

test "a take-down loses nothing, even if the tab has missed saves of the card and the album" {
  tab = open_with([three_twist()])
  save_elsewhere(tab, :card, [three_twist(), stevedore(), starting_65()], is_heard: false)
  save_elsewhere(tab, :album, [other_65()], is_heard: false)
  tab.click("Take all down")
  expect has_card(tab, []) and has_album(tab, [three_twist(), stevedore(), other_65()])
}

test "a knot that Undo hangs is saved in the album again, if that has been cleared" {
  tab = open_with([three_twist()])
  tab.click("Take down knot 7")
  tab.store(:local, "album", none)
  tab.click("Undo")
  expect has_card(tab, [three_twist()]) and has_album(tab, [three_twist()])
}

test "what couldn't be saved stays in the album, and is saved once there's room" {
  tab = open_with([three_twist(), stevedore()])
  tab.set_storage_full(true)
  tab.click("Take down knot 7")
  tab.click(hang_it)
  tab.click("Take down knot 65")
  expect collected(tab) == ["9"] and progress(tab) == "3 of 43"

  tab.set_storage_full(false)
  tab.click("Take down knot 9")
  tab.reload()
  expect has_card(tab, []) and has_album(tab, [three_twist(), stevedore(), starting_65()])
}

test "what can't be read is told of until the album changes, and is then kept aside" {
  set_time_limit(120s)
  (text, words, aside) = each(
    (json.fill(`{"settings":["tinsel",7]}`), "2 album knots couldn't be read.", "album.replaced"),
    (`{"settings":[{"wid`, "Your album couldn't be read.", "album.unread"),
  )
  tab = open_with_text(card: as_saved([three_twist(), stevedore()]), album: text)
  tab.drag("Put knot 7 on the dials", "Take down knot 9")
  expect collected(tab) == ["9", "7"] and progress(tab) == "2 of 43"
  expect notices(tab) == [words] and tab.stored(:local, "album") == text

  tab.click(hang_it)
  expect notices(tab).is_empty() and tab.stored(:local, aside) == text
  expect has_album(tab, [three_twist(), stevedore(), starting_65()])
}

test "a change to the card alone doesn't end the album's notice" {
  text = json.fill(`{"settings":[?,"tinsel",?]}`, three_twist(), other_65())
  tab = open_with_text(card: as_saved([three_twist()]), album: text)
  for control in ["Take down knot 7", "Undo", hang_it] { tab.click(control) }
  expect notices(tab) == ["1 album knot couldn't be read."] and tab.stored(:local, "album") == text
}

test "opening a link shows neither the album nor its notice, and fills no place" {
  text = json.fill(`{"settings":[?,"tinsel"]}`, three_twist())
  tab = open_with_text(card: as_saved([]), album: text)
  tab.visit(link_to([starting_65(), knot_1849()]))
  expect tab.is_visible("A card for you") and not tab.screen().contains("album")
  tab.click("Make your own")
  expect progress(tab) == "1 of 43" and tab.stored(:local, "album") == text
}

test "the card's notice is above the album's, and each lasts until its own list is saved" {
  set_time_limit(120s)
  tab = open_with_text(
    card: json.fill(`{"settings":[?,?,"tinsel"]}`, three_twist(), stevedore()),
    album: json.fill(`{"settings":[?,?,?,"tinsel",7]}`, three_twist(), stevedore(), knot_25()),
  )
  both: List<Text> = ["1 saved knot couldn't be read.", "2 album knots couldn't be read."]
  expect notices(tab) == both and progress(tab) == "3 of 43"
  tops = both.map(it => tab.bounding_box(css(".alert", text: it)).y)
  expect tops[0] < tops[1]

  tab.click("Berry")
  expect notices(tab) == both
  tab.click(keep_it)
  expect notices(tab) == both[..1] and progress(tab) == "4 of 43"
  tab.click("Take down knot 7")
  expect notices(tab).is_empty()
}
