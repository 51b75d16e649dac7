import json
import test_tabs { BrowserTab, css, wait }
import ./labels { keep_instead, keep_it }
import ./samples {
  knot_1849, knot_25, near_miss, other_65, rarest, setting_of, starting_65, stevedore, three_twist,
}
import ./tabs {
  dial, figures, has_album, has_card, link_to, messages, notices, open_still, open_with,
  open_with_text, place_text, progress, save_elsewhere,
}
import ./waves { Setting }

with test_tabs

fn reason(tab: BrowserTab) -> Text { tab.texts(css("#keep-reason")).join("") }

fn third_65() -> Setting { setting_of((3, 4, 7), (0, 30, 160)) }

test "a knot can be kept while the card is full, and the card stays as it was" {
  set_time_limit(120s)
  tab = open_with(rarest())
  expect reason(tab) == "Your album has no 65 yet."
  tab.click(keep_it)
  expect has_album(tab, rarest() + [starting_65()]) and has_card(tab, rarest())
  expect tab.is_disabled(keep_it) and reason(tab) == "This one is in your album."
  expect messages(tab).is_empty()
}

test "a knot that isn't clear can't be kept, and the page says why" {
  tab = open_still()
  dial(tab, setting_of((3, 4, 7), (0, 30, 120)))
  expect tab.is_disabled(keep_it)
  expect reason(tab) == "A string that touches itself can't go in the album."

  dial(tab, setting_of((7, 8, 9), (0, 4, 98)))
  expect figures(tab) == ["259,233", "97", "19 mm"] and tab.is_disabled(keep_it)
  expect reason(tab) == "It nearly touches itself. The album needs a gap of 20 mm."
}

test "a knot that isn't clear can't replace one that is" {
  tab = open_with([setting_of((5, 6, 7), (3, 18, 96))])
  dial(tab, near_miss())
  expect tab.is_disabled(keep_instead)
  expect reason(tab) == "It nearly touches itself. The album needs a gap of 20 mm."
}

test "another setting can be kept instead, with Undo, and neither changes the card" {
  set_time_limit(120s)
  card = [three_twist(), starting_65(), stevedore()]
  tab = open_with(card, album: if each(true, false) { card.list() } else { [] })
  expect tab.is_disabled(keep_it)
  dial(tab, other_65())
  expect reason(tab) == "Your album's 65 has another setting."
  tab.click(keep_instead)
  expect messages(tab) == ["Replaced the album's 65. Undo ×"]
  expect has_album(tab, [three_twist(), other_65(), stevedore()]) and has_card(tab, card)

  tab.click("Undo")
  expect has_album(tab, card) and has_card(tab, card)
  expect place_text(tab, 65) == "65 On your card" and messages(tab).is_empty()
}

test "Undo is offered for ten seconds" {
  tab = open_with([], album: [other_65()])
  tab.set_frame_rate(4)
  tab.click(keep_instead)
  tab.hover(css("h1"))
  wait(9s)
  expect tab.is_visible("Undo")
  wait(2s)
  expect messages(tab).is_empty() and has_album(tab, [starting_65()])
}

test "Undo puts the old setting back whatever is there by then, and keeps the other places" {
  tab = open_with([], album: [other_65()])
  tab.click(keep_instead)
  save_elsewhere(tab, :album, [third_65(), three_twist()], is_heard: each(true, false))
  tab.click("Undo")
  expect has_album(tab, [other_65(), three_twist()])
}

test "Undo brings back the setting that was really replaced, even if the tab hadn't heard of it" {
  tab = open_with([], album: [other_65()])
  save_elsewhere(tab, :album, [third_65(), three_twist()], is_heard: false)
  tab.click(keep_instead)
  expect has_album(tab, [starting_65(), three_twist()])
  tab.click("Undo")
  expect has_album(tab, [third_65(), three_twist()])
}

test "no Undo is offered if another tab had kept that very setting" {
  tab = open_with([], album: [other_65()])
  save_elsewhere(tab, :album, [starting_65()], is_heard: false)
  tab.click(keep_instead)
  expect has_album(tab, [starting_65()]) and messages(tab).is_empty()
}

test "a plain Keep never replaces a knot that the tab hadn't heard of" {
  tab = open_still()
  if each(true, false) {
    save_elsewhere(tab, :album, [other_65()], is_heard: false)
  } else {
    save_elsewhere(tab, :card, [other_65()], is_heard: false)
  }

  tab.click(keep_it)
  expect progress(tab) == "1 of 43" and tab.is_enabled(keep_instead)
}

test "a saved album is judged afresh, and takes a change from a tab that missed a save" {
  set_time_limit(120s)
  text = json.fill(
    `{"settings":[?,"tinsel",?,?,?]}`,
    three_twist(),
    other_65(),
    starting_65(),
    near_miss(),
  )
  tab = open_with_text(album: text)
  expect tab.texts(css(".filled .number")) == ["7", "65"] and progress(tab) == "2 of 43"
  expect notices(tab) == ["1 album knot couldn't be read."] and tab.is_enabled(keep_instead)
  expect tab.stored(:local, "album") == text

  save_elsewhere(tab, :album, [three_twist(), other_65(), stevedore()], is_heard: false)
  dial(tab, knot_25())
  tab.click(keep_it)
  tab.reload()
  kept = [three_twist(), stevedore(), knot_25(), other_65()]
  expect has_album(tab, kept) and notices(tab).is_empty()

  tab.visit(link_to([starting_65(), knot_1849()]))
  expect tab.is_visible("A card for you")
  tab.back()
  expect has_album(tab, kept)
}
